// Why a call was refused. A call that fails changes nothing.

import ./block { BlockId }

pub type Problem = no_such_part(BlockId, Int) | occupied(BlockId, Int) | does_not_fit(BlockId)

Problem is Shown {
  fn text(self) -> Text {
    match self {
      :no_such_part(id, part) => "block {id} has no part {part}"
      :occupied(id, part) => "part {part} of block {id} is already filled"
      :does_not_fit(id) => "block {id} doesn't fit there"
    }
  }
}
