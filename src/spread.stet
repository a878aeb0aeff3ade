// Moves apart the points of targets that line up at the same spot, since the pointer couldn't say
// which of them is meant.

import ./geometry { Length, Point }
import ./snap { is_within }
import ./target { Target }

// Gives the targets their points in turn. One that's within `margin` of a point already given moves
// right, but no farther than `reach`. If that finds no room, it stays where it was.
pub fn spread(edit targets: List<Target>, reach: Length, margin: Length) {
  var given = Given { margin, cells: Map(), skips: Map() }
  for i in turns_of(targets) {
    point = given.find_room(targets[i].point, reach) else continue
    given.add(point)
    targets[i].point = point
    targets[i].has_room = true
  }
}

// Returns the positions of the targets: those that don't wrap before those that do, then the front
// stack first, then in drawing order.
fn turns_of(targets: [Target]) -> List<Size> {
  var turns = List.filled_by(targets.size, i => Size(i))
  turns.sort_by_int(i => -targets[i].stack)
  turns.sort_by_int(i => Int(targets[i].connection is :around(_, _)))
  turns
}

// The points that have been given so far.
type Given {
  margin: Length,

  // The points, by the square of a grid that they're in. Each square is one stride wide.
  cells: Map<Point, List<Point>>,

  // For a point that was found to be crowded, the next x that's worth trying. Without this, a pile
  // of targets with a long reach would each try every point that the others had taken.
  skips: Map<Point, Int>,
}

// How far a point moves at a time.
fn Given.stride(self) -> Int { 2 * @margin + 1 }

fn Given.cell_of(self, x: Int, y: Int) -> Point {
  Point { x: x.floor_div(@stride()), y: y.floor_div(@stride()) }
}

fn Given.add(edit self, point: Point) {
  @cells.get_or_insert(@cell_of(point.x, point.y), []).push(point)
}

// Says whether a point has been given within the margin of this one.
fn Given.crowds(self, point: Point) -> Bool {
  first = @cell_of(point.x - @margin, point.y - @margin)
  last = @cell_of(point.x + @margin, point.y + @margin)
  for x in first.x..=last.x {
    for y in first.y..=last.y {
      others = @cells.get(Point { x, y }) else continue
      if others.any(other => is_within(other, point, @margin)) { return true }
    }
  }

  false
}

// Returns the first point that isn't crowded, going right from `start` by at most `reach`.
fn Given.find_room(edit self, start: Point, reach: Length) -> Point? {
  var point = start, passed = List<Point>()
  while point.x - start.x <= reach and @crowds(point) {
    passed.push(point)
    point.x = @skips.get(point) else (point.x + @stride())
  }

  for crowded in passed { @skips[crowded] = point.x }
  if point.x - start.x <= reach { point } else { none }
}
