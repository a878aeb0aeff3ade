// Sockets that come filled in.

import snap_blocks { Block, BlockId, Displaced, Dropped, Rect, Role, Workspace }
import ./kit {
  after_drop, at, grab, label, make, move, number, outline, outlines, plus, rect, step, variable,
  workspace_of,
}

// A move whose default, 2, is showing.
fn plain() -> Block { move(1).with_default(1, number(2)) }

// The same, with the default hidden by 3.
fn covered() -> Block { plain().holding(1, [variable(3)]) }

fn bounds(space: Workspace, id: BlockId) -> Rect? { space.scene().block(id)?.bounds }

fn defaults_shown(space: Workspace) -> List<(BlockId, Role)> {
  space.scene().blocks.filter(block => block.is_default).map(block => (block.id, block.role))
}

test "a default's id has to be unused, and stays in use while it's hidden" {
  var space = workspace_of([[each(plain(), covered())]])
  expect space.add([step(2)], at(0, 0)) fails :duplicate_id(2)
  expect space.add([move(4).with_default(1, number(each(1, 2, 4)))], at(0, 0)) fails :duplicate_id(
    _
  )

  twins = plus(4).with_default(0, number(5)).with_default(2, number(5))
  expect space.add([twins], at(0, 0)) fails :duplicate_id(5)
  expect space.stacks.size == 1
}

test "a removed block takes its defaults with it, and frees their ids" {
  var space = workspace_of([[covered(), move(4).with_default(1, number(5))]])
  expect outline(space.remove(1)) == "1(3[2]) 4([5])"

  space.add([step(2), step(5)], at(0, 0))
  expect outlines(space) == ["2 5"]
}

test "a default is laid out as a value would be, and takes no room while it's covered" {
  space = workspace_of([[plain()]])
  expect bounds(space, 1) == rect(0, 0, 98, 40) and bounds(space, 2) == rect(54, 8, 36, 24)
  expect defaults_shown(space) == [(2, :resting)]

  without_default = move(1).holding(1, [variable(3)])
  expect workspace_of([[covered()]]).scene() == workspace_of([[without_default]]).scene()
}

test "a value covers a default without displacing it, and uncovers it when it's dragged away" {
  var space = workspace_of([[plain()], [variable(3)]])
  grab(edit space, 3)
  expect space.drag_to(at(54, 8)) == :inside(1, 1)
  expect space.scene().marker is some(marker) and marker.displaced is none
  expect space.drop() == Dropped { connection: :inside(1, 1), displaced: none }
  expect outlines(space) == ["1(3[2])"]
  expect bounds(space, 1)?.width == 118 and bounds(space, 2) is none

  grab(edit space, 3)
  expect bounds(space, 2) is none  // The drag starts by previewing that socket.
  space.drag_to(at(300, 300))
  expect bounds(space, 1)?.width == 98 and bounds(space, 2) == rect(54, 8, 36, 24)

  space.cancel_drag()
  expect bounds(space, 2) is none
}

test "a value that was covering a default is displaced, and the default stays hidden" {
  (space, displaced) = after_drop([covered()], [variable(4)], at(54, 8))
  expect displaced == Displaced { block: 3, fate: :bumped(at(54, 56)) }
  expect outlines(space) == ["1(4[2])", "3"] and bounds(space, 2) is none
}

test "distances are measured with an uncovered default showing" {
  wide = make(5, :value("number"), [label(100)])
  var space = workspace_of([[plus(4).with_default(0, wide).holding(0, [variable(3)])]])
  expect space.scene().blocks[0].parts[2].corner() == at(86, 4)

  grab(edit space, 3)
  expect space.drag_to(at(86, 4)) is none and defaults_shown(space) == [(5, :resting)]
  expect space.scene().blocks[0].parts[2].corner() == at(146, 4)
  expect space.drag_to(at(146, 4)) == :inside(4, 2)
}

test "a default is marked as one whether it's resting, held or in the marker" {
  var space = workspace_of([[plain()], [move(4).with_default(1, number(5))]])
  grab(edit space, 4)
  space.drag_to(at(0, 40))
  expect defaults_shown(space) == [(2, :resting), (5, :marker), (5, :held)]
}
