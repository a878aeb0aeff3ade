// The ways that held blocks can join those on the workspace.

import ./block { Block, BlockId, Step }

pub type Connection =
  | below(BlockId)         // Between this block and whatever follows it.
  | above(BlockId)         // On top of the stack that this block starts.
  | inside(BlockId, Size)  // In a socket, or at the start of a mouth. The number is the part's.

// Returns the connection that holds the block at a site, or none if it starts the stack.
pub fn connection_at(blocks: [Block], path: [Step], index: Size) -> Connection? {
  [step, ..] = path else return if index > 0 { :below(blocks[index - 1].id) } else { none }
  holder = blocks[step.block]
  connection_at(holder.contents[step.part], path[1..], index) else :inside(holder.id, step.part)
}
