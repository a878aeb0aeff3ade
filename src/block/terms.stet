// The terms in which claims list, count and draw the blocks of a tree. None of this ever runs.

part of block

// These blocks and all those inside them, each before the ones inside it. Defaults aren't listed.
pub spec fn all_blocks(blocks: [Block]) -> [Block] { blocks.flat_map(block => all_in(block)) }

pub spec fn all_in(block: Block) -> [Block] {
  [block] + block.contents.flat_map(inside => inside.flat_map(inner => all_in(inner)))
}

// Which blocks to count. A shape includes the text and the size of each label.
pub type Pattern =
  | with_id(BlockId)                           // A block or a default.
  | with_id_and_shape(BlockId, Frozen<Shape>)  // A block that isn't a default.
  | with_default(BlockId, Size, Block)         // A block with just this default in this part.

// How many matches there are in a block and its own defaults, leaving out its contents.
pub spec fn Pattern.matches(self, block: Block) -> Int {
  claim result >= 0

  match self {
    :with_id(id) => Int(block.id == id) + block.defaults.count(default => default?.id == id)
    :with_id_and_shape(id, shape) => Int(block.id == id and block.shape == shape)
    :with_default(id, part, default) => Int(block.id == id and block.default_in(part) == default)
  }
}

// Says whether the id is this block's, or that of one of its defaults.
pub spec fn Block.owns(self, id: BlockId) -> Bool { Pattern.with_id(id).matches(self) > 0 }

// How many blocks match, among these and all those inside them.
pub spec fn copies(blocks: [Block], pattern: Pattern) -> Int {
  claim result >= 0

  blocks.sum(block => copies_in(block, pattern))
}

pub spec fn copies_in(block: Block, pattern: Pattern) -> Int {
  claim result >= 0

  pattern.matches(block)
    + block.contents.sum(inside => inside.sum(inner => copies_in(inner, pattern)))
}

// Says whether `tail` is one of these blocks, at any depth, with everything inside and below it.
pub spec fn has_tail(blocks: [Block], tail: [Block]) -> Bool {
  any i, block in blocks {
    blocks[i..] == tail or any inside in block.contents { has_tail(inside, tail) }
  }
}

pub spec data Drawn { block: Block, is_default: Bool }

// What's drawn for these blocks, each before what's inside it.
pub spec fn drawn(blocks: [Block], is_default: Bool) -> [Drawn] {
  blocks.flat_map(block => drawn_for(block, is_default))
}

spec fn drawn_for(block: Block, is_default: Bool) -> [Drawn] {
  [Drawn { block, is_default }] + drawn_inside(block, block.contents.size)
}

// What's drawn in a block's first `count` parts. Each shows what it holds, or else its default, and
// never both.
pub spec fn drawn_inside(block: Block, count: Int) -> [Drawn] {
  if not 0 < count <= block.contents.size { return [] }

  part = count - 1
  if block.contents[part].is_empty() and block.default_in(part) is some(default) {
    drawn_inside(block, part) + [Drawn { block: default, is_default: true }]
  } else {
    drawn_inside(block, part) + block.contents[part].flat_map(inner => drawn_for(inner, false))
  }
}
