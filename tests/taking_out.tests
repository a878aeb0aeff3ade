// Taking out one block, and closing the gap.

import snap_blocks { Block, BlockId, Bumped, TakenOut, Workspace }
import ./kit {
  at, choice, corner_of, corners, forever, grab, if_else, make, move, number, outline, outlines,
  plus, rect, repeat, socket, start, step, stop, truth, variable, workspace_of,
}

// Move 1, whose default is number 2.
fn move_holding(value: Block) -> Block { move(1).with_default(1, number(2)).holding(1, [value]) }

fn sum(id: BlockId, left: Block, right: Block) -> Block {
  plus(id).holding(0, [left]).holding(2, [right])
}

fn alone(block: Block) -> TakenOut { TakenOut { block, bumped: [] } }

fn bumped_to(block: BlockId, x: Int, y: Int) -> Bumped { Bumped { block, at: at(x, y) } }

test "the blocks below a step move up, and its id becomes free" {
  var space = workspace_of([[step(1), step(2), step(3)]])
  expect space.take_out(2) == alone(step(2))
  expect outlines(space) == ["1 3"] and corner_of(space, 3) == at(0, 40)

  space.take_out(1)
  expect outlines(space) == ["3"] and corner_of(space, 3) == at(0, 0)

  space.take_out(3)
  expect space.stacks.is_empty()
  space.add([step(2)], at(0, 0))
}

test "a command goes with its values and defaults, whose ids become free" {
  var space = workspace_of([[move_holding(variable(3)), step(4)]])
  expect space.take_out(1) == alone(move_holding(variable(3)))
  expect outlines(space) == ["4"] and corners(space) == [at(0, 0)]

  space.add([step(2), step(3)], at(0, 0))
  expect space.add([step(4)], at(0, 0)) fails :duplicate_id(4)
}

test "the commands in a loop take its place" {
  inner = repeat(2).holding(1, [step(3), step(4)])
  var space = workspace_of([[repeat(1, 40).holding(1, [inner, step(5)])]])
  expect space.take_out(2) == alone(repeat(2))
  expect outlines(space) == ["1(3 4 5)"] and space.scene().block(1)?.bounds == rect(0, 0, 72, 176)
  expect [3, 4, 5].map(id => corner_of(space, id)) == [at(16, 40), at(16, 80), at(16, 120)]

  space.take_out(1)
  expect outlines(space) == ["3 4 5"] and corners(space) == [at(0, 0)]
}

test "an else branch is bumped to the front, and the stack keeps its place in the order" {
  var space = workspace_of([[choice(1, [step(2)], [step(3)]), step(4), step(5), step(6)]])
  space.add([step(7)], at(300, 0))

  expect space.take_out(1) == TakenOut { block: choice(1, [], []), bumped: [bumped_to(3, 72, 120)] }
  expect outlines(space) == ["2 4 5 6", "7", "3"]
  expect corners(space) == [at(0, 0), at(300, 0), at(72, 120)]
}

test "an else branch takes the place if the first mouth is empty" {
  var space = workspace_of([[choice(1, [], [step(3)]), step(4), step(5), step(6)]])
  expect space.take_out(1) == alone(choice(1, [], []))
  expect outlines(space) == ["3 4 5 6"] and corners(space) == [at(0, 0)]
}

test "a value gives its place to its first operand, and the second is bumped" {
  var space = workspace_of([[move_holding(sum(3, variable(4), variable(5)))]])
  expect space.take_out(3) == TakenOut { block: plus(3), bumped: [bumped_to(5, 140, 8)] }
  expect outlines(space) == ["1(4[2])", "5"] and corners(space) == [at(0, 0), at(140, 8)]
  expect corner_of(space, 4) == at(54, 8)
  expect space.scene().block(2) is none and space.scene().block(1)?.bounds.width == 118
}

test "a value goes with its defaults, and one with no operand uncovers its socket's default" {
  filled_in = plus(3).with_default(0, number(4)).with_default(2, number(5))
  var space = workspace_of([[move_holding(filled_in.holding(2, [variable(6)]))]])
  expect space.take_out(3) == alone(filled_in)
  expect outlines(space) == ["1(6[2])"] and corner_of(space, 6) == at(54, 8)

  space.take_out(6)
  expect outlines(space) == ["1([2])"] and corner_of(space, 2) == at(54, 8)
  expect space.scene().block(1)?.bounds.width == 98
  expect space.take_out(2) fails :is_default(2)
}

test "taking out is refused for a default, for an unknown id and during a drag" {
  var space = workspace_of([[move_holding(variable(3))]])
  before = space.stacks
  expect space.take_out(2) fails :is_default(2)
  expect space.take_out(9) fails :no_such_block(9)

  grab(edit space, 3)
  shown = space.scene()
  expect space.take_out(1) fails :drag_in_progress
  expect space.stacks == before and space.scene() == shown
}

test "a hat or a cap gives its place to the commands in its mouth, and goes with its values" {
  hat = make(1, :hat, [socket("number"), :mouth]).holding(0, [number(2)]).holding(1, [step(3)])
  var space = workspace_of([[hat, forever(4).holding(1, [step(5), stop(6)])]])
  expect outline([space.take_out(1).block]) == "1(2|)" and outlines(space) == ["3 4(5 6)"]
  expect space.take_out(4) == alone(forever(4)) and outlines(space) == ["3 5 6"]
  expect space.take_out(6) == alone(stop(6)) and outlines(space) == ["3 5"]
}

test "the blocks below are bumped last if the commands that take the place end in a cap" {
  var space = workspace_of([[start(1), choice(2, [stop(3)], [step(4)]), step(5), step(6)]])
  expect space.take_out(2).bumped == [bumped_to(4, 16, 160), bumped_to(5, 0, 216)]
  expect outlines(space) == ["1 3", "4", "5 6"]
}

test "blocks that are bumped don't go in a cap's empty mouth" {
  var space = workspace_of([[repeat(1).holding(1, [forever(2)]), step(3)]])
  expect space.take_out(1).bumped == [bumped_to(3, 0, 136)] and outlines(space) == ["2()", "3"]
}

test "a loose value's first operand gets its corner, whatever its type" {
  compare =
    make(1, :value("boolean"), [socket("number")]).holding(0, [sum(2, number(3), number(4))])
  var space = workspace_of([[compare], [step(5)]])
  expect space.take_out(1).bumped.is_empty()
  expect outlines(space) == ["2(3|4)", "5"] and corners(space) == [at(0, 0), at(1000, 0)]
}

test "an operand of the wrong type for the socket is bumped, and so are those after it" {
  parts = [socket("number"), socket("boolean")]
  mixed = make(2, :value("boolean"), parts).holding(0, [number(3)]).holding(1, [truth(4)])
  var space = workspace_of([[if_else(1).with_default(1, truth(5)).holding(1, [mixed])]])
  expect space.take_out(2).bumped.map(each => each.block) == [3, 4]
  expect outlines(space) == ["1([5]||)", "3", "4"]
}

test "the commands in a value's mouth are bumped, and never get its place" {
  script = make(1, :value("script"), [:mouth, socket("number")]).holding(0, [step(2), step(3)])
  var space = workspace_of([[script], [step(4)]])
  expect space.take_out(1).bumped == [bumped_to(2, 16, 16)] and outlines(space) == ["4", "2 3"]

  space = workspace_of([[script.holding(1, [number(5)])], [step(4)]])
  expect space.take_out(1).bumped == [bumped_to(2, 16, 40)] and outlines(space) == ["5", "4", "2 3"]
}

test "a value that goes with a command keeps the commands in its own mouth" {
  script = make(3, :value("number"), [:mouth]).holding(0, [step(4)])
  var space = workspace_of([[move_holding(script)]])
  expect space.take_out(1) == alone(move_holding(script)) and space.stacks.is_empty()
}

test "taking out is refused only if a leftover would land where it couldn't be loaded again" {
  blocks = [choice(1, [step(2)], [step(3)]), step(4), step(5), step(6)]
  last_corner = at(1_000_000_000 - 72, 1_000_000_000 - 120)
  var space = Workspace()
  space.add(blocks, last_corner)
  expect space.take_out(1).bumped == [bumped_to(3, 1_000_000_000, 1_000_000_000)]

  space = Workspace()
  space.add(blocks, last_corner.plus(each(at(1, 0), at(0, 1))))
  before = space.stacks
  expect space.take_out(1) fails :out_of_range(_)
  expect space.stacks == before
  expect space.add([step(1)], at(0, 0)) fails :duplicate_id(1)

  // With no else branch, there's nothing to bump.
  space.take_out(3)
  space.take_out(1)
  expect outlines(space) == ["2 4 5 6"]
}
