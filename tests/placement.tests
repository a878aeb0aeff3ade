// Plain checks of where a drop leaves each stack. In each, `rest` is the workspace as it was
// without the held blocks, and `after` is the workspace once they've been dropped.

import snap_blocks { Block, BlockId, Dropped, Workspace }
import ./kit { corner_of }

fn contains(blocks: [Block], id: BlockId) -> Bool {
  blocks.any(block => block.id == id or block.contents.any(inside => contains(inside, id)))
}

// The stacks that weren't joined keep their blocks, places and order. Then comes the one with the
// held block, and then any that was bumped.
pub fn check_stacks(rest: Workspace, after: Workspace, held: BlockId, dropped: Dropped) {
  var untouched = copy rest.stacks
  if dropped.connection is some(connection) {
    index = untouched.find_where(stack => contains(stack.blocks, connection.block()))
    joined = untouched.remove(index else panic("the connection is on a resting block"))

    // However a stack is joined, the block that started it stays still.
    expect corner_of(after, joined.blocks[0].id) == joined.at
  }

  is_bumped = dropped.displaced?.fate is some(:bumped(_))
  expect after.stacks.size == untouched.size + 1 + Int(is_bumped)
  expect after.stacks[..untouched.size] == untouched
  expect contains(after.stacks[untouched.size].blocks, held)
}
