// Moves apart the points of targets that line up at the same spot, since the pointer couldn't say
// which of them is meant.

part proofs/spread

import ./geometry { Length, Point, is_within, squared_distance }
import ./target { Target }

// Says whether the targets that found room are all more than `margin` from one another.
pub spec fn are_apart(targets: [Target], margin: Int) -> Bool {
  every i, a in targets {
    every j, b in targets {
      if i != j and a.room is :found and b.room is :found {
        squared_distance(a.point, b.point) > margin * margin
      }
    }
  }
}

// Says whether only the point has changed, by whole strides to the right, and at most `reach`.
spec fn has_only_shifted(target: Target, before: Target, reach: Int, margin: Length) -> Bool {
  target == Target { ..before, point: target.point, room: target.room }
    and is_in_step(target.point, before.point, margin)
    and target.point.x - before.point.x <= if target.room is :found { reach } else { 0 }
}

// Says whether `point` is a whole number of strides to the right of `start`.
spec fn is_in_step(point: Point, start: Point, margin: Length) -> Bool {
  point.y == start.y and point.x >= start.x and lane(point.x, margin) == lane(start.x, margin)
}

// How far `x` is past a multiple of the stride, which is twice the margin plus one. A target only
// moves by whole strides, so it stays in its lane.
spec fn lane(x: Int, margin: Length) -> Int { x.floor_mod(2 * margin + 1) }

// Says whether a target that began at `start` passed over this point, or gave up having tried it.
spec fn was_passed(point: Point, target: Target, start: Point, reach: Int, margin: Length) -> Bool {
  is_in_step(point, start, margin)
    and if target.room is :found { point.x < target.point.x } else { point.x <= start.x + reach }
}

// Gives the targets their points in turn. One that's within `margin` of a point already given moves
// right, but no farther than `reach`. If that finds no room, it stays where it was.
pub fn spread(edit targets: List<Target>, reach: Length, margin: Length) {
  proved require every target in targets { target.room is :not_sought }
  claim every target in targets { target.room is :found | :not_found }
  claim are_apart(targets, margin)
  claim targets.size == (old targets).size
    and every i, target in targets { has_only_shifted(target, (old targets)[i], reach, margin) }

  // None moves farther than it has to, or gives up while there's room.
  claim every i, target in targets {
    every point: Point {
      if was_passed(point, target, (old targets)[i].point, reach, margin) {
        any other in targets {
          other.room is :found and squared_distance(other.point, point) <= margin * margin
        }
      }
    }
  }

  var given = Given { margin, cells: Map(), skips: Map() }
  turns = turns_of(targets)
  for done, i in turns {
    invariant given.margin == margin and are_apart(targets, margin)
    invariant targets.size == (old targets).size
      and every j, target in targets { has_only_shifted(target, (old targets)[j], reach, margin) }
    invariant every j, target in targets {
      if target.room is :found { given.has(target.point) and turns[..done].has(j) }
    }

    invariant every j in turns[..done] { targets[j].room is not :not_sought }

    invariant every point: Point {
      if given.has(point) {
        any target in targets { target.room is :found and target.point == point }
      }
    }

    invariant every j in turns[..done] {
      every point: Point {
        if was_passed(point, targets[j], (old targets)[j].point, reach, margin) {
          given.is_near(point)
        }
      }
    }

    point = given.find_room(targets[i].point, reach) else {
      targets[i].room = :not_found
      continue
    }

    spec before = targets
    prove before[i].room is not :found

    given.add(point)
    targets[i].point = point
    targets[i].room = :found
    prove every j, target in before {
      if target.room is :found { targets[j] == target }
    }
  }
}

// Returns the positions of the targets: those that don't wrap before those that do, then the front
// stack first, then in drawing order.
fn turns_of(targets: [Target]) -> List<Size> {
  claim every i in result { i < targets.size }
  claim every i in 0..targets.size { result.count_of(i) == 1 }

  // The targets are already in drawing order, and each sort keeps the order of its ties.
  var turns = List.filled_by(targets.size, i => Size(i))
  turns.sort_by_int(i => -targets[i].stack)
  turns.sort_by_int(i => Int(targets[i].connection is :around(_, _)))
  turns
}

// The points that have been given so far.
type Given {
  margin: Length,

  // The points, by the square of a grid that they're in. Each square is one stride wide.
  cells: Map<Point, List<Point>>,

  // For a point that was found to be crowded, the next x that's worth trying. Without this, a pile
  // of targets with a long reach would each try every point that the others had taken.
  skips: Map<Point, Int>,
}
  claim every cell, points in @cells {
    every point in points { cell == cell_at(point, @margin) }
  }
  claim every start, x in @skips { x > start.x and @is_full(start, x) }

// How far a point moves at a time.
fn Given.stride(self) -> Int { 2 * @margin + 1 }

fn Given.cell_of(self, x: Int, y: Int) -> Point {
  Point { x: x.floor_div(@stride()), y: y.floor_div(@stride()) }
}

fn Given.add(edit self, point: Point) {
  claim @margin == old @margin
  claim every other: Point { @has(other) == (other == point or (old self).has(other)) }

  @cells.get_or_insert(@cell_of(point.x, point.y), []).push(point)
}

// Says whether a point has been given within the margin of this one.
fn Given.crowds(self, point: Point) -> Bool {
  claim result == @is_near(point)

  first = @cell_of(point.x - @margin, point.y - @margin)
  last = @cell_of(point.x + @margin, point.y + @margin)
  prove every other: Point {
    if squared_distance(other, point) <= @margin * @margin {
      first.x <= cell_at(other, @margin).x <= last.x
        and first.y <= cell_at(other, @margin).y <= last.y
    }
  } by {
    near_is_in_cells(other, point, @margin)
  }

  for x in first.x..last.x + 1 {
    invariant every other: Point {
      if @has(other) and cell_at(other, @margin).x < x {
        squared_distance(other, point) > @margin * @margin
      }
    }

    for y in first.y..last.y + 1 {
      invariant every other: Point {
        if @has(other) and cell_at(other, @margin).x == x and cell_at(other, @margin).y < y {
          squared_distance(other, point) > @margin * @margin
        }
      }

      others = @cells.get(Point { x, y }) else continue
      if others.any(other => is_within(other, point, @margin)) { return true }
    }
  }

  false
}

// Returns the first point that isn't crowded, going right from `start` by at most `reach`.
fn Given.find_room(edit self, start: Point, reach: Length) -> Point? {
  claim @margin == old @margin and identical(@cells, old @cells)
  claim if result is some(found) {
    found.y == start.y
      and found.x - start.x <= reach
      and @is_full(start, found.x)
      and not @is_near(found)
  } else {
    every point: Point {
      if is_in_step(point, start, @margin) and point.x <= start.x + reach { @is_near(point) }
    }
  }

  var point = start, passed = List<Point>()
  while point.x - start.x <= reach and @crowds(point) {
    invariant point.y == start.y and @is_full(start, point.x)
    invariant every each in passed { is_in_step(each, start, @margin) and each.x < point.x }

    proof stride_keeps_lane(point.x, @margin)
    passed.push(point)
    point.x = @skips.get(point) else (point.x + @stride())
  }

  for crowded in passed {
    invariant @margin == old @margin and identical(@cells, old @cells)

    @skips[crowded] = point.x
  }

  if point.x - start.x <= reach { point } else { none }
}
