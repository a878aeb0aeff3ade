// The ways that held blocks can join those on the workspace.

import ./block { Block, BlockId, Drawn, Site, Step, drawn, may_hold }
import ./shape { Shape }
import ./stack { Stack }

pub type Connection =
  | below(BlockId)         // Between this block and whatever follows it.
  | above(BlockId)         // On top of the stack that this block starts.
  | inside(BlockId, Size)  // In a socket, or at the start of a mouth. The number is the part's.

  // In this block's place, with it and all below it in this mouth of the first held block.
  | around(BlockId, Size)

// The block that's joined.
pub fn Connection.block(self) -> BlockId {
  match self {
    :below(id) | :above(id) | :inside(id, _) | :around(id, _) => id
  }
}

// Says whether the connection is on a block in these stacks, and the held blocks fit it.
internal spec fn Connection.is_open(self, stacks: [Stack], held: [Block]) -> Bool {
  opaque

  any stack in stacks { @is_open_among(drawn(stack.blocks, false), held) }
}

// The same, for the blocks of one stack in drawing order.
internal spec fn Connection.is_open_among(self, blocks: [Drawn], held: [Block]) -> Bool {
  any i, each in blocks {
    each.block.id == @block() and @fits(each.block.shape, starts_stack: i == 0, held: held)
  }
}

// The rule for what joins a block of this shape. It shares no code with the search for targets.
internal spec fn Connection.fits(self, shape: Shape, starts_stack: Bool, held: [Block]) -> Bool {
  first = held.first() else return false
  last = held[held.size - 1]

  match self {
    :below(_) => shape.form is :hat | :command and first.shape.form is :command | :cap
    :above(_) =>
      starts_stack and last.shape.form is :hat | :command and shape.form is :command | :cap
    :inside(_, part) => part < shape.parts.size and may_hold(shape.parts[part], held)
    :around(_, mouth) => shape.form is :command | :cap
      and first.shape.parts.get(mouth) is some(:mouth)
      and first.contents[mouth].is_empty()
      and (first.shape.form is :command | :cap or (starts_stack and first.shape.form is :hat))
  }
}

// Returns where the first joining block goes, given the site of the block that's joined.
internal fn Connection.entry(self, take site: Site) -> Site {
  match self {
    :below(_) => Site { path: site.path, index: site.index + 1 }
    :inside(_, part) => Site { path: site.path + [Step { block: site.index, part }], index: 0 }
    :above(_) | :around(_, _) => site
  }
}

// Returns the connection that holds the block at a site, or none if it starts the stack.
pub fn connection_at(blocks: [Block], path: [Step], index: Size) -> Connection? {
  [step, ..] = path else return if index > 0 { :below(blocks[index - 1].id) } else { none }
  holder = blocks[step.block]
  connection_at(holder.contents[step.part], path[1..], index) else :inside(holder.id, step.part)
}
