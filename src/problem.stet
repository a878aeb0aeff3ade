// Why a call was refused. A call that fails changes nothing.

import ./block { BlockId }
import ./geometry { Point, max_coordinate }

pub type Problem =
  | no_such_block(BlockId)
  | no_such_part(BlockId, Int)
  | no_such_label(BlockId, Int)
  | no_such_socket(BlockId, Int)
  | occupied(BlockId, Int)
  | does_not_fit(BlockId)
  | cannot_be_default(BlockId)
  | is_default(BlockId)
  | hidden_default(BlockId)
  | duplicate_id(BlockId)
  | empty_stack
  | out_of_range(Point)
  | drag_in_progress
  | no_drag

Problem is Shown {
  fn text(self) -> Text {
    match self {
      :no_such_block(id) => "there's no block {id}"
      :no_such_part(id, part) => "block {id} has no part {part}"
      :no_such_label(id, part) => "part {part} of block {id} isn't a label"
      :no_such_socket(id, part) => "part {part} of block {id} isn't a socket"
      :occupied(id, part) => "part {part} of block {id} is already filled"
      :does_not_fit(id) => "block {id} doesn't fit there"
      :cannot_be_default(id) => "block {id} has a socket or a mouth, so it can't be a default"
      :is_default(id) => "block {id} is a default, so it belongs to its socket"
      :hidden_default(id) => "block {id} is a default that's covered by a value"
      :duplicate_id(id) => "two blocks would have the id {id}"
      :empty_stack => "a stack needs at least one block"
      :out_of_range(point) => "({point.x}, {point.y}) has a coordinate beyond ±{max_coordinate}"
      :drag_in_progress => "a drag is in progress, and has to be dropped or canceled first"
      :no_drag => "nothing is being dragged"
    }
  }
}
