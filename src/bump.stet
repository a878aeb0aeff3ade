// Finds a place for blocks that have been displaced and can't be reattached.

import ./geometry { Length, Point, Rect }

// How far a stack is moved. It's crowded if no slide was clear.
pub data Slide { offset: Point, is_crowded: Bool }

// Slides `bounds` to the right or downward, whichever is shorter, until it's `gap` clear of every
// obstacle, and returns how far it went. It never goes left or up, where an editor may have no
// canvas. If there's no room within `range`, it's only nudged, since a block that's sent far is as
// good as lost.
pub fn set_aside(bounds: Rect, obstacles: [Rect], gap: Length, range: Length) -> Slide {
  claim 0 <= result.offset.x <= range and 0 <= result.offset.y <= range
  claim is_best_slide(result.offset.x, result.offset.y, bounds, obstacles, gap, range)
  claim result.is_crowded == not has_clear_slide(bounds, obstacles, gap, range)
  claim result.is_crowded or is_clear(result.offset.x, result.offset.y, bounds, obstacles, gap)

  rightward = slide_right(bounds, obstacles, gap)
  downward = slide_right(transposed(bounds), obstacles.map(transposed), gap)

  // Turning everything on its side makes a slide to the right into one downward.
  prove is_clear(0, downward, bounds, obstacles, gap)

  is_crowded = min(rightward, downward) > range
  offset = if is_crowded {
    Point { x: min(gap, range), y: min(gap, range) }
  } else if rightward <= downward {
    Point { x: rightward, y: 0 }
  } else {
    Point { x: 0, y: downward }
  }

  Slide { offset, is_crowded }
}

pub spec fn has_clear_slide(bounds: Rect, obstacles: [Rect], gap: Int, range: Int) -> Bool {
  any distance in 0..=range {
    is_clear(distance, 0, bounds, obstacles, gap) or is_clear(0, distance, bounds, obstacles, gap)
  }
}

// If any slide within `range` is clear, then (x, y) is clear too, and is the shortest.
pub spec fn is_best_slide(
  x: Int,
  y: Int,
  bounds: Rect,
  obstacles: [Rect],
  gap: Int,
  range: Int,
) -> Bool {
  every distance in 0..=range {
    if is_clear(distance, 0, bounds, obstacles, gap)
        or is_clear(0, distance, bounds, obstacles, gap) {
      is_clear(x, y, bounds, obstacles, gap) and min(x, y) == 0 and x + y <= distance
    }
  }
}

// Says whether `bounds`, moved by (x, y), is at least `gap` from every obstacle.
spec fn is_clear(x: Int, y: Int, bounds: Rect, obstacles: [Rect], gap: Int) -> Bool {
  left = bounds.x + x
  top = bounds.y + y
  every other in obstacles {
    left + bounds.width + gap <= other.x
      or other.x + other.width + gap <= left
      or top + bounds.height + gap <= other.y
      or other.y + other.height + gap <= top
  }
}

// Returns the least distance that takes `bounds` clear of the obstacles.
fn slide_right(bounds: Rect, obstacles: [Rect], gap: Length) -> Int {
  claim result >= 0 and is_clear(result, 0, bounds, obstacles, gap)
  claim every distance in 0..result { not is_clear(distance, 0, bounds, obstacles, gap) }

  var in_line = obstacles.filter(obstacle => {
    obstacle.y - gap < bounds.bottom() and bounds.y < obstacle.bottom() + gap
  })

  in_line.sort_by_int(obstacle => obstacle.x)

  var x = bounds.x
  for done, obstacle in in_line {
    invariant every passed in in_line[..done] { passed.x + passed.width + gap <= x }

    if obstacle.x - gap >= x + bounds.width { break }
    x = max(x, obstacle.right() + gap)
  }

  x - bounds.x
}

fn transposed(rect: Rect) -> Rect {
  Rect { x: rect.y, y: rect.x, width: rect.height, height: rect.width }
}
