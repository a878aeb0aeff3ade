// The ways that held blocks can join those on the workspace.

import ./block { Block, BlockId, Site, Step }

pub type Connection =
  | below(BlockId)         // Between this block and whatever follows it.
  | above(BlockId)         // On top of the stack that this block starts.
  | inside(BlockId, Size)  // In a socket, or at the start of a mouth. The number is the part's.

  // In this block's place, with it and all below it in this mouth of the first held block.
  | around(BlockId, Size)

// The block that's joined.
pub fn Connection.block(self) -> BlockId {
  match self {
    :below(id) | :above(id) | :inside(id, _) | :around(id, _) => id
  }
}

// Returns where the first joining block goes, given the site of the block that's joined.
internal fn Connection.entry(self, take site: Site) -> Site {
  match self {
    :below(_) => Site { path: site.path, index: site.index + 1 }
    :inside(_, part) => Site { path: site.path + [Step { block: site.index, part }], index: 0 }
    :above(_) | :around(_, _) => site
  }
}

// Returns the connection that holds the block at a site, or none if it starts the stack.
pub fn connection_at(blocks: [Block], path: [Step], index: Size) -> Connection? {
  [step, ..] = path else return if index > 0 { :below(blocks[index - 1].id) } else { none }
  holder = blocks[step.block]
  connection_at(holder.contents[step.part], path[1..], index) else :inside(holder.id, step.part)
}
