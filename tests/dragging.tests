// Lifting, moving and canceling, and the calls that are refused around a drag.

import ./kit {
  at, corner_of, grab, move, number, outlines, repeat, start, step, stop, workspace_of,
}

test "a block is lifted with everything below it, and keeps its distance from the pointer" {
  var space = workspace_of([[start(1), move(2).holding(1, [number(3)]), step(4)], [step(5)]])
  space.start_drag(2, at(10, 50))
  space.drag_to(at(310, 210))

  expect space.scene().blocks.map(block => (block.id, block.role))
    == [(1, :resting), (5, :resting), (2, :held), (3, :held), (4, :held)]
  expect corner_of(space, 2) == at(300, 200) and corner_of(space, 4) == at(300, 240)

  space.drop()
  expect outlines(space) == ["1", "5", "2(3) 4"] and space.stacks[2].at == at(300, 200)
}

test "a mouth closes up when its blocks are dragged away, and keeps what's below it" {
  var space = workspace_of([[repeat(1).holding(1, [step(2), step(3)]), step(4)]])
  grab(edit space, 2)
  expect corner_of(space, 4) == at(0, 136)  // The marker holds their place.

  space.drag_to(at(500, 0))
  expect corner_of(space, 4) == at(0, 80)

  space.drop()
  expect outlines(space) == ["1() 4", "2 3"]
}

test "the trees don't change during a drag, or when it's canceled" {
  var space = workspace_of([[start(1), step(2)], [step(3)]])
  before = space

  grab(edit space, each(1, 2))
  space.drag_to(at(1000, 40))
  expect space.is_dragging() and space.stacks == before.stacks

  space.cancel_drag()
  expect not space.is_dragging() and space.stacks == before.stacks
  expect space.scene() == before.scene()
}

test "a copy that's made during a drag goes on by itself" {
  var space = workspace_of([[step(1)]])
  space.add([step(9)], at(300, 0))
  grab(edit space, 9)
  space.drag_to(at(0, 40))

  var other = copy space
  space.drop()
  expect outlines(space) == ["1 9"] and other.is_dragging()

  other.drag_to(at(0, -40))
  other.drop()
  expect outlines(other) == ["9 1"] and other.stacks[0].at == at(0, -40)
  expect outlines(space) == ["1 9"] and space.stacks[0].at == at(0, 0)
}

test "canceling with no drag does nothing, and canceled blocks can be thrown away" {
  var space = workspace_of([[step(1), step(2), step(3)]])
  before = space
  space.cancel_drag()
  expect space.stacks == before.stacks and space.scene() == before.scene()

  grab(edit space, 2)
  space.drag_to(at(300, 0))
  space.cancel_drag()
  space.cancel_drag()
  expect space.remove(2) == [step(2), step(3)] and outlines(space) == ["1"]
  expect space.drop() fails problem and "{problem}" == "nothing is being dragged"
}

test "calls that come out of order are refused" {
  var space = workspace_of([[step(1)], [step(2)]])
  expect space.drag_to(at(0, 0)) fails :no_drag
  expect space.drop() fails :no_drag
  expect space.start_drag(3, at(0, 0)) fails :no_such_block(3)
  expect space.start_drag(1, at(Int.max_value(), 0)) fails :out_of_range(_)

  grab(edit space, 1)
  expect space.start_drag(2, at(0, 0)) fails :drag_in_progress
  expect space.add([step(3)], at(0, 0)) fails :drag_in_progress
  expect space.remove(2) fails :drag_in_progress
  expect space.drag_to(at(0, Int.min_value())) fails :out_of_range(_)
  expect space.is_dragging() and corner_of(space, 1) == at(0, 0)
}

test "a drop that would put a stack out of range is refused, and the drag goes on" {
  edge = 1_000_000_000
  var space = workspace_of([[step(8)], [stop(9)]])
  space.add([step(1)], at(0, -edge))
  space.add([start(2), step(3)], at(0, edge - 40))
  before = space.stacks

  // The stack would be set down loose, gain a top, or be bumped.
  (held, pointer, outside) = each(
    (8, at(-edge, 30), at(-edge - 5, 0)),
    (8, at(5, -edge), at(0, -edge - 40)),
    (9, at(5, edge), at(0, edge + 56)),
  )

  space.start_drag(held, corner_of(space, held).plus(at(5, 30)))
  space.drag_to(pointer)
  expect space.drop() fails :out_of_range(corner) and corner == outside
  expect space.is_dragging() and space.stacks == before

  space.drag_to(at(500, 500))
  expect space.drop().connection is none
}

test "the longest drag along each axis doesn't overflow" {
  near = each(at(-1_000_000_000, 0), at(0, -1_000_000_000))
  far = at(-near.x, -near.y)
  var space = workspace_of([])
  space.add([step(1)], near)
  space.add([step(2)], far)

  space.start_drag(2, near)
  expect space.drag_to(at(far.x, max(far.y, 40))) is none
  expect corner_of(space, 2) == at(3 * far.x, max(3 * far.y, 40))
  expect space.drop() fails :out_of_range(_)
}
