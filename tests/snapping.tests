// Which connection is previewed as the held blocks move.

import snap_blocks { Extent }
import ./kit {
  at, dragging, grab, if_else, label, make, move, number, outlines, plus, preview, repeat, start,
  step, stop, truth, workspace_of,
}

test "commands snap below a block, above a stack and into a mouth" {
  resting = [step(1), repeat(2)]
  held = [step(8), step(9)]
  expect preview(resting, held, at(3, 44)) == :below(1)
  expect preview(resting, held, at(14, 82)) == :inside(2, 1)
  expect preview(resting, held, at(0, 152)) == :below(2)
  expect preview(resting, held, at(0, 153)) is none
  expect preview(resting, held, at(0, -80)) == :above(1)
  expect preview(resting, held, at(0, -40)) is none
}

test "nothing goes above a hat or below a cap" {
  expect preview([start(1)], [step(9)], at(0, -40)) is none
  expect preview([stop(1)], [step(9)], at(0, 40)) is none
  expect preview([step(1)], [start(9)], at(0, 40)) is none
  expect preview([step(1)], [stop(9)], at(0, -40)) is none
  expect preview([repeat(1)], [start(9)], at(16, 40)) is none
  expect preview([step(1)], [start(9)], at(0, -40)) == :above(1)
}

test "a value passes over a socket of the wrong type for one that fits" {
  resting = [if_else(1).holding(2, [move(2)])]
  expect preview(resting, [truth(9)], at(50, 28)) == :inside(1, 1)
  expect preview(resting, [number(9)], at(50, 28)) == :inside(2, 1)
  expect preview(resting, [number(9)], at(34, 8)) is none
  expect preview([step(1)], [number(9)], at(0, 40)) is none
}

test "a type only matches by its exact name" {
  var space = dragging([make(9, :value("Number"), [label(20)])], [([move(1)], at(0, 0))])
  expect space.drag_to(at(54, 8)) is none
  expect space.drop().connection is none
  expect outlines(space) == ["1()", "9"] and space.stacks[1].at == at(54, 8)
}

test "held blocks can't snap to themselves" {
  var space = workspace_of([[repeat(1).holding(1, [step(2)]), step(3)]])
  grab(edit space, 1)
  expect space.drag_to(each(at(16, 40), at(16, 80), at(0, 136))) is none
}

test "a shaking hand between two connections doesn't change the preview" {
  var space = dragging([step(9)], [([step(1), step(2)], at(0, 0))])
  for y in [55, 61, 59, 63, 57] { expect space.drag_to(at(0, y)) == :below(1) }
  for y in [64, 59, 61, 57, 63] { expect space.drag_to(at(0, y)) == :below(2) }
  expect space.drag_to(at(0, 56)) == :below(1)
}

test "a tall value lines up by its middle, and a small move doesn't take it out of its socket" {
  tall = make(9, :value("number"), [:label("", Extent { width: 20, height: 192 })])
  expect preview([move(1)], [tall], at(54, -80)) == :inside(1, 1)

  var space = workspace_of([[move(1).holding(1, [plus(2).holding(0, [tall])])]])
  grab(edit space, 9)
  expect space.drag_to(at(63, 9)) == :inside(2, 0)
}

test "a tall value that keeps its socket's preview can go back to where it was" {
  tall = make(9, :value("number"), [:label("", Extent { width: 20, height: 124 })])
  var space = workspace_of([[move(1).holding(1, [tall])]])
  grab(edit space, 9)  // It's at y = 4, and lines up with the empty socket at y = -46.
  for y in [-20, -46, -70, -20, 4, 36] { expect space.drag_to(at(54, y)) == :inside(1, 1) }
  for y in [37, 4] { expect space.drag_to(at(54, y)) is none }
}

test "once a tall value has left its socket, it lines up with the sockets where they're drawn" {
  tall = make(9, :value("number"), [:label("", Extent { width: 20, height: 168 })])
  var space = workspace_of([[move(1).holding(1, [tall]), move(2), move(3)]])
  grab(edit space, 9)  // Its corner is at (54, 4), and its middle is 84 below that.
  expect space.drag_to(at(500, 500)) is none

  // The blocks have closed up, so their sockets' middles are at 20, 60 and 100.
  (middle, holder) = each((20, 1), (88, 3))
  expect space.drag_to(at(54, middle - 84)) == :inside(holder, 1)
}
