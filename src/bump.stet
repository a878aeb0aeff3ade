// Finds a place for blocks that have been displaced and can't be reattached.

import ./geometry { Length, Point, Rect }

// Slides `bounds` to the right or downward, whichever is shorter, until it's `gap` clear of every
// obstacle, and returns how far it went. It never goes left or up, where an editor may have no
// canvas. If there's no room within `range`, it's only nudged, since a block that's sent far is as
// good as lost.
pub fn set_aside(bounds: Rect, obstacles: [Rect], gap: Length, range: Length) -> Point {
  claim 0 <= result.x <= range and 0 <= result.y <= range

  rightward = slide_right(bounds, obstacles, gap)
  downward = slide_right(transposed(bounds), obstacles.map(transposed), gap)

  if min(rightward, downward) > range {
    Point { x: min(gap, range), y: min(gap, range) }
  } else if rightward <= downward {
    Point { x: rightward, y: 0 }
  } else {
    Point { x: 0, y: downward }
  }
}

// Returns the least distance that takes `bounds` clear of the obstacles.
fn slide_right(bounds: Rect, obstacles: [Rect], gap: Length) -> Int {
  claim result >= 0

  var in_line = obstacles.filter(obstacle => {
    obstacle.y - gap < bounds.bottom() and bounds.y < obstacle.bottom() + gap
  })

  in_line.sort_by_int(obstacle => obstacle.x)

  var x = bounds.x
  for obstacle in in_line {
    if obstacle.x - gap >= x + bounds.width { break }
    x = max(x, obstacle.right() + gap)
  }

  x - bounds.x
}

fn transposed(rect: Rect) -> Rect {
  Rect { x: rect.y, y: rect.x, width: rect.height, height: rect.width }
}
