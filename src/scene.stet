// What an editor draws.

import ./block { BlockId, Drawn, drawn }
import ./connection { Connection }
import ./geometry { Point, Rect }
import ./join { Displaced }
import ./layout { Placed, lay_out, shows }
import ./outline { Style }
import ./stack { Stack }

// While there's a marker, the resting blocks are where they'd be after the drop.
pub data Scene {
  // In the order to draw them, from back to front.
  blocks: List<Placed>,
  marker: Marker? = none,
}

// What dropping the held blocks would do. `bounds` surrounds the place where they'd land.
pub data Marker { connection: Connection, bounds: Rect, displaced: Displaced? }

pub spec fn drawn_on(stacks: [Stack]) -> [Drawn] {
  stacks.flat_map(stack => drawn(stack.blocks, false))
}

pub fn lay_out_stacks(stacks: [Stack], style: Style) -> List<Placed> {
  claim shows(result, drawn_on(stacks))

  stacks.flat_map(stack => lay_out(stack.blocks, stack.at, style))
}

// Finds the block itself, and not its copy in the marker.
pub fn Scene.block(self, id: BlockId) -> read Placed? {
  @blocks.first_where(block => block.id == id and block.role is not :marker)
}

// Returns the frontmost block at a point. The gap of an empty mouth isn't part of its block.
pub fn Scene.block_at(self, point: Point) -> BlockId? {
  @blocks.last_where(
    block => block.role is not :marker and block.body.any(strip => strip.has(point))
  )?.id
}
