// What an editor draws.

import ./block { BlockId }
import ./geometry { Point }
import ./layout { Placed, lay_out }
import ./outline { Style }
import ./stack { Stack }

// The blocks are in the order to draw them, from back to front.
pub data Scene { blocks: List<Placed> }

pub fn lay_out_stacks(stacks: [Stack], style: Style) -> List<Placed> {
  stacks.flat_map(stack => lay_out(stack.blocks, stack.at, style))
}

pub fn Scene.block(self, id: BlockId) -> read Placed? {
  @blocks.first_where(block => block.id == id)
}

// Returns the frontmost block at a point. The gap of an empty mouth isn't part of its block.
pub fn Scene.block_at(self, point: Point) -> BlockId? {
  @blocks.last_where(block => block.body.any(strip => strip.has(point)))?.id
}
