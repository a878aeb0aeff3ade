// Trees of blocks. A block owns the blocks inside it, and a list owns the blocks of a stack. There
// are no links, so a cycle can't be written down.
//
// This file has the block, what it may hold, and the calls that build or change one. Its parts
// work on whole trees, and are in this module because they use a block's private fields.

part block/terms, block/finding, block/editing, proofs/block

import ./geometry { Extent }
import ./problem { Problem }
import ./shape { Form, Part, Shape }

// The caller chooses ids, so they can match the ones in its own documents.
pub type BlockId = Int

// contents[i] is what's in part i of the shape: the value in a socket, or the commands in a mouth.
pub type Block {
  pub readonly id: BlockId,
  pub readonly shape: Frozen<Shape>,
  pub readonly contents: List<List<Block>>,

  // Each part's default, whether it's showing or hidden. The list is empty if the block has none,
  // so that copying such a block allocates nothing for it. Read it with `default_in`.
  defaults: List<Block?>,
}
  claim @contents.size == @shape.parts.size
  claim every i in 0..@contents.size { may_hold(@shape.parts[i], @contents[i]) }
  claim @defaults.size == if @defaults.any(each => each is not none) { @contents.size } else { 0 }
  claim every i, each in @defaults {
    if each is some(default) { may_default_to(@shape.parts[i], default) }
  }

Block is Equal

// What may be in each kind of part. It's written out here, and shares no code with Part.admits.
pub spec fn may_hold(part: Part, blocks: [Block]) -> Bool {
  if blocks.size == 0 { return true }

  match part {
    :socket(accepts) => blocks.size == 1
      and blocks[0].shape.form is :value(name)
      and match accepts {
        :any_type => true
        :one_of(types) => types.has(name)
      }
    :mouth => blocks[0].shape.form is :command | :cap and is_chain(blocks)
    :label(_, _) | :line_break => false
  }
}

pub spec fn may_default_to(part: Part, default: Block) -> Bool {
  part is :socket(_) and may_hold(part, [default]) and is_leaf(default)
}

// It's a value with no socket or mouth.
pub spec fn is_leaf(block: Block) -> Bool {
  block.shape.form is :value(_)
    and every part in block.shape.parts { part is :label(_, _) | :line_break }
}

pub spec fn may_set_default(block: Block, part: Int, default: Block?) -> Bool {
  block.shape.parts.get(part) is some(:socket(_))
    and if default is some(value) { may_default_to(block.shape.parts[part], value) }
}

// Says whether `block` is `before` with this default in one part, and no other change.
pub spec fn has_new_default(block: Block, before: Block, part: Int, default: Block?) -> Bool {
  block.id == before.id
    and block.shape == before.shape
    and block.contents == before.contents
    and every i in 0..block.contents.size {
      block.default_in(i) == if i == part { default } else { before.default_in(i) }
    }
}

// Each block interlocks with the one above it.
pub spec fn is_chain(blocks: [Block]) -> Bool {
  every i in 1..blocks.size {
    blocks[i - 1].shape.form is :hat | :command and blocks[i].shape.form is :command | :cap
  }
}

// Returns a block whose sockets and mouths are empty.
pub fn Block.new(id: BlockId, take shape: Shape) -> Block {
  contents = List.filled(shape.parts.size, List<Block>())
  Block { id, shape: Frozen.of(shape), contents, defaults: [] }
}

// Returns this block with `blocks` in the socket or mouth at position `part` of its shape.
pub fn Block.holding(take self, part: Int, take blocks: List<Block>) -> Block fails Problem {
  if not 0 <= part < @contents.size { fail :no_such_part(@id, part) }
  if not @contents[part].is_empty() { fail :occupied(@id, part) }
  if blocks.first() is some(first) and not @shape.parts[part].admits(first.shape.form) {
    fail :does_not_fit(first.id)
  }

  check_chain(blocks)
  @contents[part] = blocks
  self
}

// Returns this block with a default for the socket at position `part` of its shape.
pub fn Block.with_default(take self, part: Int, take default: Block) -> Block fails Problem {
  claim succeeds
    == ((old self).default_in(part) is none and may_set_default(old self, part, old default))
  claim if succeeds { has_new_default(result, old self, part, old default) }

  if @default_in(part) is not none { fail :occupied(@id, part) }
  @check_default(part, default)
  _ = @replace_default(part, default)
  self
}

// Returns the default of the socket at position `part`, whether it's showing or hidden.
pub fn Block.default_in(self, part: Int) -> read Block? {
  if 0 <= part < @defaults.size and @defaults[part] is some(default) { default } else { none }
}

// Empties one part, and returns what was in it. A socket keeps its default.
internal fn Block.empty_part(edit self, part: Size) -> List<Block> {
  claim result == (old @contents)[part]
  claim @id == old @id and @shape == old @shape
  claim every i in 0..@contents.size {
    @contents[i] == (if i == part { [] } else { (old @contents)[i] })
      and @default_in(i) == (old self).default_in(i)
  }

  claim every pattern: Pattern {
    copies_in(self, pattern) + copies(result, pattern) == copies_in(old self, pattern)
  }

  replace(edit @contents[part], [])
}

// Returns the position of the socket whose default has this id.
internal fn Block.socket_with_default(self, id: BlockId) -> Size? {
  claim if Pattern.with_id(id).matches(self) <= 1 and result is some(socket) {
    @id != id
      and every part in 0..@contents.size { (@default_in(part)?.id == id) == (part == socket) }
  }

  @defaults.find_where(default => default?.id == id)
}

// Fails unless the part is a socket, and may have this default if one is given.
internal fn Block.check_default(self, part: Int, default: read Block?) fails Problem {
  claim succeeds == may_set_default(self, part, default)

  socket = @shape.parts.get(part) else fail :no_such_part(@id, part)
  if socket is not :socket(_) { fail :no_such_socket(@id, part) }

  value = default else return
  if not socket.admits(value.shape.form) { fail :does_not_fit(value.id) }
  if value.shape.parts.any(own => own is :socket(_) | :mouth) { fail :cannot_be_default(value.id) }
}

fn Block.replace_default(edit self, part: Size, take default: Block?) -> Block? {
  proved require may_set_default(self, part, default)
  claim result == (old self).default_in(part)
  claim has_new_default(self, old self, part, old default)
  claim every id: BlockId {
    Pattern.with_id(id).matches(self) + Int(result?.id == id)
      == Pattern.with_id(id).matches(old self) + Int((old default)?.id == id)
  }

  @defaults.grow_to(@contents.size, none)
  previous = replace(edit @defaults[part], default)
  if @defaults[part] is none and @defaults.all(each => each is none) { @defaults.clear() }
  previous
}

fn Block.replace_label(edit self, part: Int, text: Str, extent: Extent) fails Problem {
  if @shape.parts.get(part) is not some(:label(_, _)) { fail :no_such_label(@id, part) }
  @shape.edit_value(shape => shape.parts[part] = :label(text, extent))
}

pub fn check_chain(blocks: [Block]) fails Problem {
  claim succeeds == is_chain(blocks)

  for i in 1..blocks.size {
    interlocks = blocks[i - 1].shape.form.joins_below() and blocks[i].shape.form.joins_above()
    if not interlocks { fail :does_not_fit(blocks[i].id) }
  }
}
