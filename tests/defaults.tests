// Sockets that come filled in.

import snap_blocks { Block, BlockId, Displaced, Dropped, Extent, Part, Rect, Role, Workspace }
import ./kit {
  after_drop, at, grab, label, make, move, number, outline, outlines, plus, rect, repeat, socket,
  step, truth, variable, workspace_of,
}

// A move whose default, 2, is showing.
fn plain() -> Block { move(1).with_default(1, number(2)) }

// The same, with the default hidden by 3.
fn covered() -> Block { plain().holding(1, [variable(3)]) }

fn bounds(space: Workspace, id: BlockId) -> Rect? { space.scene().block(id)?.bounds }

fn defaults_shown(space: Workspace) -> List<(BlockId, Role)> {
  space.scene().blocks.filter(block => block.is_default).map(block => (block.id, block.role))
}

test "a default's id has to be unused, and stays in use while it's hidden" {
  var space = workspace_of([[each(plain(), covered())]])
  expect space.add([step(2)], at(0, 0)) fails :duplicate_id(2)
  expect space.add([move(4).with_default(1, number(each(1, 2, 4)))], at(0, 0)) fails :duplicate_id(
    _
  )

  twins = plus(4).with_default(0, number(5)).with_default(2, number(5))
  expect space.add([twins], at(0, 0)) fails :duplicate_id(5)
  expect space.stacks.size == 1
}

test "a removed block takes its defaults with it, and frees their ids" {
  var space = workspace_of([[covered(), move(4).with_default(1, number(5))]])
  expect outline(space.remove(1)) == "1(3[2]) 4([5])"

  space.add([step(2), step(5)], at(0, 0))
  expect outlines(space) == ["2 5"]
}

test "a default is laid out as a value would be, and takes no room while it's covered" {
  space = workspace_of([[plain()]])
  expect bounds(space, 1) == rect(0, 0, 98, 40) and bounds(space, 2) == rect(54, 8, 36, 24)
  expect defaults_shown(space) == [(2, :resting)]

  without_default = move(1).holding(1, [variable(3)])
  expect workspace_of([[covered()]]).scene() == workspace_of([[without_default]]).scene()
}

test "a value covers a default without displacing it, and uncovers it when it's dragged away" {
  var space = workspace_of([[plain()], [variable(3)]])
  grab(edit space, 3)
  expect space.drag_to(at(54, 8)) == :inside(1, 1)
  expect space.scene().marker is some(marker) and marker.displaced is none
  expect space.drop() == Dropped { connection: :inside(1, 1), displaced: none }
  expect outlines(space) == ["1(3[2])"]
  expect bounds(space, 1)?.width == 118 and bounds(space, 2) is none

  grab(edit space, 3)
  expect bounds(space, 2) is none  // The drag starts by previewing that socket.
  space.drag_to(at(300, 300))
  expect bounds(space, 1)?.width == 98 and bounds(space, 2) == rect(54, 8, 36, 24)

  space.cancel_drag()
  expect bounds(space, 2) is none
}

test "a value that was covering a default is displaced, and the default stays hidden" {
  (space, displaced) = after_drop([covered()], [variable(4)], at(54, 8))
  expect displaced == Displaced { block: 3, fate: :bumped(at(54, 56)) }
  expect outlines(space) == ["1(4[2])", "3"] and bounds(space, 2) is none
}

test "distances are measured with an uncovered default showing" {
  wide = make(5, :value("number"), [label(100)])
  var space = workspace_of([[plus(4).with_default(0, wide).holding(0, [variable(3)])]])
  expect space.scene().blocks[0].parts[2].corner() == at(86, 4)

  grab(edit space, 3)
  expect space.drag_to(at(86, 4)) is none and defaults_shown(space) == [(5, :resting)]
  expect space.scene().blocks[0].parts[2].corner() == at(146, 4)
  expect space.drag_to(at(146, 4)) == :inside(4, 2)
}

test "a default is marked as one whether it's resting, held or in the marker" {
  var space = workspace_of([[plain()], [move(4).with_default(1, number(5))]])
  grab(edit space, 4)
  space.drag_to(at(0, 40))
  expect defaults_shown(space) == [(2, :resting), (5, :marker), (5, :held)]
}

test "pressing on a default drags the block that owns it" {
  var space = workspace_of([[plain()]])
  expect space.scene().block_at(at(60, 15)) == 2

  space.start_drag(2, at(60, 15))
  space.drag_to(at(260, 115))
  expect space.scene().blocks.map(block => (block.id, block.role)) == [(1, :held), (2, :held)]
  expect defaults_shown(space) == [(2, :held)]

  space.drop()
  expect outlines(space) == ["1([2])"]
  expect bounds(space, 1)?.corner() == at(200, 100) and bounds(space, 2)?.corner() == at(254, 108)
}

test "a drag from a nested default is just like one from its owner" {
  sum = plus(3).with_default(0, number(4)).with_default(2, number(5))
  inside = [step(7), plain().holding(1, [sum]), move(8).with_default(1, number(9)), step(10)]
  var by_default = workspace_of([[step(11)], [repeat(6).holding(1, inside)]])
  var by_owner = copy by_default

  (default, owner) = each((4, 3), (5, 3), (9, 8))
  by_default.start_drag(default, at(5, 5))
  by_owner.start_drag(owner, at(5, 5))
  expect by_default.scene() == by_owner.scene()
  expect by_default.drag_to(at(500, 500)) == by_owner.drag_to(at(500, 500))
  expect by_default.drop() == by_owner.drop() and by_default.stacks == by_owner.stacks
}

test "a hidden default can't be dragged, and no default can be removed" {
  var space = workspace_of([[covered(), move(4).with_default(1, number(5))]])
  before = space.stacks
  expect space.start_drag(2, at(60, 15)) fails :hidden_default(2)
  expect space.remove(2) fails :is_default(2)
  expect space.remove(5) fails :is_default(5)
  expect space.stacks == before and not space.is_dragging()
}

test "a hidden default keeps a new label through saving, and shows it when it's uncovered" {
  var space = workspace_of([[covered()]])
  before = space.scene()
  wide = Extent { width: 50, height: 16 }
  space.set_label(2, 0, "1000", wide)
  expect space.scene() == before

  var loaded = Workspace()
  for stack in space.stacks { loaded.add(stack.blocks, stack.at) }
  expect loaded.stacks == space.stacks
  expect loaded.remove(3) == [variable(3)]

  expect loaded.scene().block(2)?.shape.parts[0] == Part.label("1000", wide)
  expect bounds(loaded, 2) == rect(54, 8, 66, 24) and bounds(loaded, 1)?.width == 128
}

test "typing in a showing default changes its label, and not its owner's" {
  var space = workspace_of([[plus(1).with_default(0, number(2)).with_default(2, number(3))]])
  wide = Extent { width: 50, height: 16 }
  space.set_label(3, 0, "1000", wide)
  expect space.scene().blocks.map(block => block.bounds.width) == [140, 36, 66]
  expect space.set_label(3, 1, "", wide) fails :no_such_label(3, 1)
}

test "a displaced value covers the first default, if every socket has one" {
  sum = plus(4).with_default(0, number(5)).with_default(2, number(6))
  (space, displaced) = after_drop([covered()], [sum], at(54, 4))
  expect displaced == Displaced { block: 3, fate: :reattached(:inside(4, 0)) }
  expect outlines(space) == ["1(4(3[5]|[6])[2])"] and defaults_shown(space) == [(6, :resting)]
  expect bounds(space, 3)?.corner() == at(62, 8) and bounds(space, 6)?.corner() == at(140, 8)
  expect bounds(space, 1)?.width == 192
}

test "a displaced value goes in an empty socket before it covers a default" {
  (space, displaced) = after_drop([covered()], [plus(4).with_default(0, number(5))], at(54, 4))
  expect displaced == Displaced { block: 3, fate: :reattached(:inside(4, 2)) }
  expect outlines(space) == ["1(4([5]|3)[2])"] and defaults_shown(space) == [(5, :resting)]
  expect bounds(space, 3)?.corner() == at(120, 8) and bounds(space, 5)?.corner() == at(62, 8)
  expect bounds(space, 1)?.width == 192
}

test "a displaced value looks through the whole expression for an empty socket, then a default" {
  filled = plus(7).with_default(0, number(8)).with_default(2, number(9))
  test_then_number =
    make(4, :value("number"), [socket("boolean"), socket("number")]).with_default(0, truth(5))

  (held, expected) = each(
    (plus(4).holding(0, [filled]), "4(7([8]|[9])|3)"),
    (plus(4).with_default(0, number(5)).holding(2, [plus(7)]), "4([5]|7(3|))"),
    (plus(4).holding(0, [filled]).with_default(2, number(6)), "4(7(3[8]|[9])|[6])"),
    (plus(4).with_default(0, number(5)).holding(2, [filled]), "4(3[5]|7([8]|[9]))"),
    (test_then_number.with_default(1, number(6)), "4([5]|3[6])"),
  )

  (space, _) = after_drop([covered()], [held], at(54, 0))
  expect outlines(space) == ["1({expected}[2])"]
}

test "a displaced value is bumped if each default is hidden, or its socket takes another type" {
  held = make(4, :value("number"), [socket("boolean"), socket("number")])
    .with_default(0, truth(5))
    .with_default(1, number(6))
    .holding(1, [number(7)])
  (space, _) = after_drop([covered()], [held], at(54, 4))
  expect outlines(space) == ["1(4([5]|7[6])[2])", "3"]
}

test "a default can be replaced by one with the same id, and cleared" {
  var space = workspace_of([[plain()]])
  wide = make(2, :value("number"), [label(50)])
  expect space.set_default(1, 1, wide) == number(2)
  expect bounds(space, 1)?.width == 128
  expect space.add([step(2)], at(0, 0)) fails :duplicate_id(2)

  expect space.set_default(1, 1, none) == wide
  expect space.stacks[0].blocks == [move(1)] and bounds(space, 1)?.width == 94
  expect space.set_default(1, 1, none) is none
  space.add([step(2)], at(0, 0))
}

test "setting a default keeps the value in its socket, takes the new id and frees the old one" {
  var space = workspace_of([[step(9)], [repeat(8).holding(1, [move(1).holding(1, [variable(3)])])]])
  expect space.set_default(1, 1, number(2)) is none
  expect space.stacks[1].blocks == [repeat(8).holding(1, [covered()])]

  expect space.set_default(1, 1, number(4)) == number(2)
  expect space.add([step(4)], at(0, 0)) fails :duplicate_id(4)
  space.add([number(2)], at(0, 0))
  expect outlines(space) == ["9", "8(1(3[4]))", "2"]
}

test "a call that's refused leaves a covered default as it was" {
  var space = workspace_of([[covered()]])
  before = space.stacks
  text = make(4, :value("text"), [label(20)])

  expect space.add([number(2)], at(0, 0)) fails :duplicate_id(2)
  expect space.start_drag(2, at(60, 15)) fails :hidden_default(2)
  expect space.remove(2) fails :is_default(2)
  expect space.set_default(1, 0, number(4)) fails :no_such_socket(1, 0)
  expect space.set_default(1, 1, text) fails :does_not_fit(4)
  expect space.set_default(1, 1, plus(4)) fails :cannot_be_default(4)
  expect space.set_default(1, 1, number(3)) fails :duplicate_id(3)
  expect space.stacks == before and not space.is_dragging()

  expect space.remove(1) == [covered()]
  space.add([number(2)], at(0, 0))
}

test "a default is only set or cleared in a socket that's there, and never during a drag" {
  var space = workspace_of([[plus(1).with_default(0, number(2)).with_default(2, number(3))]])
  before = space.stacks
  expect space.set_default(1, 0, number(each(1, 3))) fails :duplicate_id(_)

  default: Block? = each(number(4), none)
  expect space.set_default(9, 0, default) fails :no_such_block(9)
  expect space.set_default(1, each(-1, 3), default) fails :no_such_part(1, _)
  expect space.set_default(1, 1, default) fails :no_such_socket(1, 1)
  expect space.set_default(2, 0, default) fails :is_default(2)

  grab(edit space, 1)
  expect space.set_default(1, 0, default) fails :drag_in_progress
  expect space.stacks == before
}
