// Where dropped blocks join, and where those that they displace are reattached.

import snap_blocks { Displaced }
import ./kit {
  after_drop, at, corner_of, corners, forever, grab, number, outlines, plus, repeat, say, start,
  step, truth, workspace_of,
}

test "a stack joins the end of another, and displaces nothing" {
  (space, displaced) = after_drop([start(1)], [step(8), step(9)], at(5, 45))
  expect outlines(space) == ["1 8 9"] and displaced is none
  expect corner_of(space, 8) == at(0, 40)
}

test "what follows an insertion is reattached below it" {
  (space, displaced) = after_drop([start(1), step(2), step(3)], [step(8), step(9)], at(0, 40))
  expect outlines(space) == ["1 8 9 2 3"]
  expect displaced == Displaced { block: 2, fate: :reattached(:below(9)) }

  (nested, _) = after_drop([repeat(1).holding(1, [step(2)]), step(3)], [step(9)], at(16, 40))
  expect outlines(nested) == ["1(9 2) 3"]
}

test "a stack stays still when blocks go on top of it" {
  (space, _) = after_drop([step(1)], [start(8), step(9)], at(7, -85))
  expect outlines(space) == ["8 9 1"] and corner_of(space, 1) == at(0, 0)
}

test "a replaced value moves into the first empty socket that takes it" {
  resting = [say(1).holding(1, [number(2)])]
  (space, displaced) = after_drop(resting, [plus(9)], at(54, 4))
  expect outlines(space) == ["1(9(2|))"]
  expect displaced == Displaced { block: 2, fate: :reattached(:inside(9, 0)) }

  (nested, _) =
    after_drop(resting, [plus(9).holding(0, [plus(8).holding(0, [number(7)])])], at(54, 0))
  expect outlines(nested) == ["1(9(8(7|2)|))"]

  (later, _) = after_drop(resting, [plus(9).holding(0, [number(8)])], at(54, 4))
  expect outlines(later) == ["1(9(8|2))"]
}

test "a replaced value isn't rehomed in a socket of the wrong type" {
  (space, _) = after_drop([say(1).holding(1, [truth(2)])], [plus(9)], at(54, 4))
  expect outlines(space) == ["1(9(|))", "2"]
}

test "a cap with an empty mouth takes in what was below it" {
  resting = [start(1), step(2), step(3)]
  (space, _) = after_drop(resting, [step(8), forever(9)], at(0, 40))
  expect outlines(space) == ["1 8 9(2 3)"]

  (full, _) = after_drop(resting, [forever(9).holding(1, [repeat(8)])], at(0, 40))
  expect outlines(full) == ["1 9(8())", "2 3"]
}

test "a drop moves neither the stack that it joins nor any other, and keeps the others in order" {
  var space = workspace_of([[step(1)], [step(2), step(9)]])
  space.add([step(3)], at(300, 500))
  space.add([step(4)], at(-700, 200))

  grab(edit space, 9)
  space.drag_to(at(305, 545))
  space.drop()
  expect outlines(space) == ["1", "2", "4", "3 9"]
  expect corners(space) == [at(0, 0), at(1000, 0), at(-700, 200), at(300, 500)]
}
