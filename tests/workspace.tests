// Adding and removing stacks, changing labels, and finding the block at a point.

import snap_blocks { Extent, Problem }
import ./kit {
  at, corners, grab, if_else, move, number, outline, outlines, plus, repeat, start, step, stop,
  workspace_of,
}
import ./model { model_of }

test "a stack that's refused adds nothing" {
  var space = workspace_of([[start(1), move(2).holding(1, [number(3)])]])
  expect space.add([], at(0, 0)) fails :empty_stack
  expect space.add([stop(4), step(5)], at(0, 0)) fails :does_not_fit(5)
  expect space.add([step(4), step(3)], at(0, 0)) fails :duplicate_id(3)
  expect space.add([repeat(4).holding(1, [step(4)])], at(0, 0)) fails :duplicate_id(4)

  far = each(at(1_000_000_001, 0), at(0, Int.min_value()))
  expect space.add([step(4)], far) fails :out_of_range(_)

  space.add([step(4), step(5)], at(1_000_000_000, -1_000_000_000))
  expect outlines(space) == ["1 2(3)", "4 5"]
}

test "a block is removed with everything inside and below it, and can be added again" {
  inside = [step(3), move(4).holding(1, [number(5)]), step(6)]
  var space = workspace_of([[start(1), repeat(2).holding(1, inside), step(7)], [step(8)]])

  removed = space.remove(4)
  expect outline(removed) == "4(5) 6" and outlines(space) == ["1 2(3) 7", "8"]
  expect space.remove(5) fails :no_such_block(5)

  space.add(removed, at(0, 0))
  expect outline(space.remove(1)) == "1 2(3) 7" and outlines(space) == ["8", "4(5) 6"]
}

test "the block at a point is the frontmost and innermost" {
  var space = workspace_of([[move(1).holding(1, [number(2)]), repeat(3)]])
  space.add([step(4, 60)], at(-70, 0))

  scene = space.scene()
  expect scene.block_at(at(5, 20)) == 4 and scene.block_at(at(6, 20)) == 1
  expect scene.block_at(at(60, 20)) == 2
  expect scene.block_at(at(5, 90)) == 3 and scene.block_at(at(20, 90)) is none
  expect scene.block(3)?.bounds.y == 40 and scene.block(9) is none
}

test "a block's left and top edges are part of it, and its right and bottom edges aren't" {
  scene = workspace_of([[step(1, 60)]]).scene()
  for inside in [at(0, 0), at(75, 39)] { expect scene.block_at(inside) == 1 }
  for outside in [at(-1, 0), at(0, -1), at(76, 39), at(75, 40)] {
    expect scene.block_at(outside) is none
  }
}

test "a label can be changed, and the blocks around it grow" {
  var space = workspace_of([[move(1).holding(1, [number(2)]), move(3).holding(1, [number(4)])]])
  wide = Extent { width: 120, height: 16 }
  space.set_label(2, 0, "1000000", wide)

  scene = space.scene()
  expect scene.blocks.map(block => block.bounds.width) == [198, 136, 98, 36]
  expect scene.blocks[1].shape.parts == [:label("1000000", wide)]

  expect space.set_label(1, each(-1, 1, 2), "", wide) fails :no_such_label(1, _)
  expect space.set_label(5, 0, "", wide) fails :no_such_block(5)
  expect space.scene() == scene

  grab(edit space, 3)
  expect space.set_label(2, 0, "", wide) fails :drag_in_progress
}

test "changing a label changes nothing else, wherever it is" (text: Text, extent: Extent) {
  inside = [step(4), move(5).holding(1, [plus(6)])]
  var space = workspace_of([[step(1)], [start(2), if_else(3).holding(4, inside)], [plus(7)]])
  var model = model_of(space.stacks)

  id = each(1..=7)
  part = each(0..=5)
  if model.shapes[id].parts.get(part) is some(:label(_, _)) {
    space.set_label(id, part, text, extent)
    model.shapes[id].parts[part] = :label(text, extent)
  } else {
    expect space.set_label(id, part, text, extent) fails :no_such_label(_, _)
  }

  expect model_of(space.stacks) == model
  expect corners(space) == [at(0, 0), at(1000, 0), at(2000, 0)]
}

test "a problem says what went wrong" {
  expect "{Problem.no_such_block(9)}" == "there's no block 9"
  expect "{Problem.occupied(9, 1)}" == "part 1 of block 9 is already filled"
}
