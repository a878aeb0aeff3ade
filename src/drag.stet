// A drag in progress. It works on its own copy of the stacks, so that giving it up undoes nothing.

import ./block { Block, BlockId }
import ./geometry { Point }
import ./layout { Placed, lay_out }
import ./options { Options }
import ./problem { Problem }
import ./scene { Scene, lay_out_stacks }
import ./stack { Stack, lift, locate }

pub type Drag {
  // The blocks that were lifted, and those that were left.
  held: List<Block>,
  rest: List<Stack>,

  // Where the top left corner of the held blocks is, and how far that is from the pointer.
  corner: Point,
  grip: Point,
}

pub fn Drag.new(stacks: [Stack], id: BlockId, pointer: Point, options: Options) -> Drag
    fails Problem {
  location = locate(stacks, id)
  corner = stacks[location.stack].corner_of(id, options.style)

  var rest = copy stacks
  held = lift(edit rest, location)
  Drag { held, rest, corner, grip: corner.minus(pointer) }
}

pub fn Drag.move_to(edit self, pointer: Point) { @corner = pointer.plus(@grip) }

// Returns the stacks as they'd be if the held blocks were dropped now.
pub fn Drag.outcome(self) -> List<Stack> { @rest + [Stack(@corner, @held)] }

pub fn Drag.scene(self, options: Options) -> Scene {
  var blocks = lay_out_stacks(@rest, options.style)
  for block in lay_out(@held, @corner, options.style) {
    blocks.push(Placed { ..block, role: :held })
  }

  Scene { blocks }
}
