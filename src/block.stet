// Trees of blocks. A block owns the blocks inside it, and a list owns the blocks of a stack. There
// are no links, so a cycle can't be written down.

part proofs/block

import ./geometry { Extent }
import ./problem { Problem }
import ./shape { Form, Part, Shape }

// The caller chooses ids, so they can match the ones in its own documents.
pub type BlockId = Int

// contents[i] is what's in part i of the shape: the value in a socket, or the commands in a mouth.
pub type Block {
  pub readonly id: BlockId,
  pub readonly shape: Frozen<Shape>,
  pub readonly contents: List<List<Block>>,

  // Each part's default, whether it's showing or hidden. The list is empty if the block has none,
  // so that copying such a block allocates nothing for it. Read it with `default_in`.
  defaults: List<Block?>,
}
  claim @contents.size == @shape.parts.size
  claim every i in 0..@contents.size { may_hold(@shape.parts[i], @contents[i]) }
  claim @defaults.size == if @defaults.any(each => each is not none) { @contents.size } else { 0 }
  claim every i, each in @defaults {
    if each is some(default) { may_default_to(@shape.parts[i], default) }
  }

Block is Equal

// What may be in each kind of part. It's written out here, and shares no code with Part.admits.
pub spec fn may_hold(part: Part, blocks: [Block]) -> Bool {
  if blocks.size == 0 { return true }

  match part {
    :socket(accepts) => blocks.size == 1
      and blocks[0].shape.form is :value(name)
      and match accepts {
        :any_type => true
        :one_of(types) => types.has(name)
      }
    :mouth => blocks[0].shape.form is :command | :cap and is_chain(blocks)
    :label(_, _) | :line_break => false
  }
}

pub spec fn may_default_to(part: Part, default: Block) -> Bool {
  part is :socket(_) and may_hold(part, [default]) and is_leaf(default)
}

// It's a value with no socket or mouth.
pub spec fn is_leaf(block: Block) -> Bool {
  block.shape.form is :value(_)
    and every part in block.shape.parts { part is :label(_, _) | :line_break }
}

pub spec fn may_set_default(block: Block, part: Int, default: Block?) -> Bool {
  block.shape.parts.get(part) is some(:socket(_))
    and if default is some(value) { may_default_to(block.shape.parts[part], value) }
}

// Says whether `block` is `before` with this default in one part, and no other change.
pub spec fn has_new_default(block: Block, before: Block, part: Int, default: Block?) -> Bool {
  block.id == before.id
    and block.shape == before.shape
    and block.contents == before.contents
    and every i in 0..block.contents.size {
      block.default_in(i) == if i == part { default } else { before.default_in(i) }
    }
}

// Each block interlocks with the one above it.
pub spec fn is_chain(blocks: [Block]) -> Bool {
  every i in 1..blocks.size {
    blocks[i - 1].shape.form is :hat | :command and blocks[i].shape.form is :command | :cap
  }
}

// These blocks and all those inside them, each before the ones inside it. Defaults aren't listed.
pub spec fn all_blocks(blocks: [Block]) -> [Block] { blocks.flat_map(block => all_in(block)) }

pub spec fn all_in(block: Block) -> [Block] {
  [block] + block.contents.flat_map(inside => inside.flat_map(inner => all_in(inner)))
}

pub spec data Drawn { block: Block, is_default: Bool }

// What's drawn for these blocks, each before what's inside it.
pub spec fn drawn(blocks: [Block], is_default: Bool) -> [Drawn] {
  blocks.flat_map(block => drawn_for(block, is_default))
}

spec fn drawn_for(block: Block, is_default: Bool) -> [Drawn] {
  [Drawn { block, is_default }] + drawn_inside(block, block.contents.size)
}

// What's drawn in a block's first `count` parts. Each shows what it holds, or else its default, and
// never both.
pub spec fn drawn_inside(block: Block, count: Int) -> [Drawn] {
  if not 0 < count <= block.contents.size { return [] }

  part = count - 1
  if block.contents[part].is_empty() and block.default_in(part) is some(default) {
    drawn_inside(block, part) + [Drawn { block: default, is_default: true }]
  } else {
    drawn_inside(block, part) + block.contents[part].flat_map(inner => drawn_for(inner, false))
  }
}

// Which blocks to count. A shape includes the text and the size of each label.
pub type Pattern =
  | with_id(BlockId)                           // A block or a default.
  | with_id_and_shape(BlockId, Frozen<Shape>)  // A block that isn't a default.
  | with_default(BlockId, Size, Block)         // A block with just this default in this part.

// How many matches there are in a block and its own defaults, leaving out its contents.
pub spec fn Pattern.matches(self, block: Block) -> Int {
  claim result >= 0

  match self {
    :with_id(id) => Int(block.id == id) + block.defaults.count(default => default?.id == id)
    :with_id_and_shape(id, shape) => Int(block.id == id and block.shape == shape)
    :with_default(id, part, default) => Int(block.id == id and block.default_in(part) == default)
  }
}

// How many blocks match, among these and all those inside them.
pub spec fn copies(blocks: [Block], pattern: Pattern) -> Int {
  claim result >= 0

  blocks.sum(block => copies_in(block, pattern))
}

pub spec fn copies_in(block: Block, pattern: Pattern) -> Int {
  claim result >= 0

  pattern.matches(block)
    + block.contents.sum(inside => inside.sum(inner => copies_in(inner, pattern)))
}

// Says whether `tail` is one of these blocks, at any depth, with everything inside and below it.
pub spec fn has_tail(blocks: [Block], tail: [Block]) -> Bool {
  any i, block in blocks {
    blocks[i..] == tail or any inside in block.contents { has_tail(inside, tail) }
  }
}

// Says whether the two lists start with the same form of block, so that one fits wherever the other
// does.
spec fn starts_alike(a: [Block], b: [Block]) -> Bool {
  a.size > 0 and b.size > 0 and a[0].shape.form == b[0].shape.form
}

// Returns a block whose sockets and mouths are empty.
pub fn Block.new(id: BlockId, take shape: Shape) -> Block {
  contents = List.filled(shape.parts.size, List<Block>())
  Block { id, shape: Frozen.of(shape), contents, defaults: [] }
}

// Returns this block with `blocks` in the socket or mouth at position `part` of its shape.
pub fn Block.holding(take self, part: Int, take blocks: List<Block>) -> Block fails Problem {
  if not 0 <= part < @contents.size { fail :no_such_part(@id, part) }
  if not @contents[part].is_empty() { fail :occupied(@id, part) }
  if blocks.first() is some(first) and not @shape.parts[part].admits(first.shape.form) {
    fail :does_not_fit(first.id)
  }

  check_chain(blocks)
  @contents[part] = blocks
  self
}

// Returns this block with a default for the socket at position `part` of its shape.
pub fn Block.with_default(take self, part: Int, take default: Block) -> Block fails Problem {
  claim succeeds
    == ((old self).default_in(part) is none and may_set_default(old self, part, old default))
  claim if succeeds { has_new_default(result, old self, part, old default) }

  if @default_in(part) is not none { fail :occupied(@id, part) }
  @check_default(part, default)
  _ = @replace_default(part, default)
  self
}

// Returns the default of the socket at position `part`, whether it's showing or hidden.
pub fn Block.default_in(self, part: Int) -> read Block? {
  if 0 <= part < @defaults.size and @defaults[part] is some(default) { default } else { none }
}

// Empties one part, and returns what was in it. A socket keeps its default.
internal fn Block.empty_part(edit self, part: Size) -> List<Block> {
  claim result == (old @contents)[part]
  claim @id == old @id and @shape == old @shape
  claim every i in 0..@contents.size {
    @contents[i] == (if i == part { [] } else { (old @contents)[i] })
      and @default_in(i) == (old self).default_in(i)
  }

  claim every pattern: Pattern {
    copies_in(self, pattern) + copies(result, pattern) == copies_in(old self, pattern)
  }

  replace(edit @contents[part], [])
}

// Returns the position of the socket whose default has this id.
internal fn Block.socket_with_default(self, id: BlockId) -> Size? {
  claim if Pattern.with_id(id).matches(self) <= 1 and result is some(socket) {
    @id != id
      and every part in 0..@contents.size { (@default_in(part)?.id == id) == (part == socket) }
  }

  @defaults.find_where(default => default?.id == id)
}

// Fails unless the part is a socket, and may have this default if one is given.
internal fn Block.check_default(self, part: Int, default: read Block?) fails Problem {
  claim succeeds == may_set_default(self, part, default)

  socket = @shape.parts.get(part) else fail :no_such_part(@id, part)
  if socket is not :socket(_) { fail :no_such_socket(@id, part) }

  value = default else return
  if not socket.admits(value.shape.form) { fail :does_not_fit(value.id) }
  if value.shape.parts.any(own => own is :socket(_) | :mouth) { fail :cannot_be_default(value.id) }
}

fn Block.replace_default(edit self, part: Size, take default: Block?) -> Block? {
  proved require may_set_default(self, part, default)
  claim result == (old self).default_in(part)
  claim has_new_default(self, old self, part, old default)
  claim every id: BlockId {
    Pattern.with_id(id).matches(self) + Int(result?.id == id)
      == Pattern.with_id(id).matches(old self) + Int((old default)?.id == id)
  }

  @defaults.grow_to(@contents.size, none)
  previous = replace(edit @defaults[part], default)
  if @defaults[part] is none and @defaults.all(each => each is none) { @defaults.clear() }
  previous
}

pub fn check_chain(blocks: [Block]) fails Problem {
  claim succeeds == is_chain(blocks)

  for i in 1..blocks.size {
    interlocks = blocks[i - 1].shape.form.joins_below() and blocks[i].shape.form.joins_above()
    if not interlocks { fail :does_not_fit(blocks[i].id) }
  }
}

// Leads from a list of blocks into one part of one of them.
pub data Step { block: Size, part: Size }

// A position in the list of blocks that `path` leads to.
pub data Site { path: List<Step>, index: Size }

// The list that `path` leads to, which is empty if it leads nowhere.
pub spec fn list_at(blocks: [Block], path: [Step]) -> [Block] {
  [step, ..] = path else return blocks
  if step.block >= blocks.size or step.part >= blocks[step.block].contents.size { return [] }
  list_at(blocks[step.block].contents[step.part], path[1..])
}

pub spec fn block_at(blocks: [Block], site: Site) -> Block? {
  list_at(blocks, site.path).get(site.index)
}

// Says whether a block of this form may follow the first `index` blocks of the list that `path`
// leads to. `holder` is the part that `blocks` are in, if any.
pub spec fn may_go_at(
  blocks: [Block],
  path: [Step],
  index: Int,
  form: Form,
  holder: Part?,
) -> Bool {
  if path is [step, ..] {
    block = blocks.get(step.block) else return false
    return step.part < block.contents.size
      and may_go_at(block.contents[step.part], path[1..], index, form, block.shape.parts[step.part])
  }

  if index == 0 { return holder?.admits(form) else true }
  0 < index <= blocks.size and blocks[index - 1].shape.form.joins_below() and form.joins_above()
}

// Returns the block at `index`, in the list that `path` leads to.
pub fn follow(blocks: [Block], path: [Step], index: Size) -> read Block {
  claim list_at(blocks, path).get(index) == result

  [step, ..] = path else return blocks[index]
  follow(blocks[step.block].contents[step.part], path[1..], index)
}

// Says whether the id is this block's, or that of one of its defaults.
pub spec fn Block.owns(self, id: BlockId) -> Bool { Pattern.with_id(id).matches(self) > 0 }

// A default has no site of its own, so its id leads to the block that owns its socket.
pub fn find(blocks: [Block], id: BlockId) -> Site? {
  claim (result is none) == (copies(blocks, :with_id(id)) == 0)
  claim if result is some(site) { block_at(blocks, site) is some(block) and block.owns(id) }

  var path = List<Step>()
  index = try search(blocks, id, edit path)
  path.reverse()
  Site { path, index }
}

// Returns the block's index in its own list, and adds the steps to that list, innermost first.
fn search(blocks: [Block], id: BlockId, edit path: List<Step>) -> Size? {
  proved require path.is_empty()
  claim (result is none) == (copies(blocks, :with_id(id)) == 0)
  claim if result is some(found) {
    list_at(blocks, path.reversed()).get(found) is some(block) and block.owns(id)
  } else {
    path.is_empty()
  }

  for index, block in blocks {
    invariant path.is_empty() and copies(blocks[..index], :with_id(id)) == 0

    if block.id == id or block.socket_with_default(id) is not none { return index }

    for part, inside in block.contents {
      invariant path.is_empty()
      invariant block.contents[..part].sum(list => copies(list, :with_id(id))) == 0

      found = search(inside, id, edit path) else continue
      path.push(Step { block: index, part })
      return found
    }
  }

  none
}

// Lists the ids of these blocks and of all those inside them, including every default.
pub fn ids_of(blocks: [Block]) -> List<BlockId> {
  claim every id: BlockId {
    result.count(each => each == id) == copies(blocks, :with_id(id))
  }

  var ids = List<BlockId>()
  collect_ids(blocks, edit ids)
  ids
}

fn collect_ids(blocks: [Block], edit ids: List<BlockId>) {
  claim every id: BlockId {
    ids.count(each => each == id)
      == (old ids).count(each => each == id) + copies(blocks, :with_id(id))
  }

  for at, block in blocks {
    invariant every id: BlockId {
      ids.count(each => each == id)
        == (old ids).count(each => each == id) + copies(blocks[..at], :with_id(id))
    }

    ids.push(block.id)
    spec before_defaults = ids
    for part, slot in block.defaults {
      invariant every id: BlockId {
        ids.count(each => each == id)
          == before_defaults.count(each => each == id)
            + block.defaults[..part].count(default => default?.id == id)
      }

      if slot is some(default) { ids.push(default.id) }
    }

    spec before = ids
    for part, inside in block.contents {
      invariant every id: BlockId {
        ids.count(each => each == id)
          == before.count(each => each == id)
            + block.contents[..part].sum(list => copies(list, :with_id(id)))
      }

      collect_ids(inside, edit ids)
    }
  }
}

// Removes and returns the blocks from `index` on, in the list that `path` leads to.
pub fn cut(edit blocks: List<Block>, path: [Step], index: Size) -> List<Block> {
  claim every pattern: Pattern {
    copies(blocks, pattern) + copies(result, pattern) == copies(old blocks, pattern)
  }

  claim result == list_at(old blocks, path)[index..]
  claim list_at(blocks, path) == list_at(old blocks, path)[..index]
  claim every form: Form {
    every holder: Part? {
      if may_go_at(old blocks, path, index, form, holder) {
        may_go_at(blocks, path, index, form, holder)
      }
    }
  }

  claim result.is_empty() or has_tail(old blocks, result)
  claim if is_chain(old blocks) { is_chain(blocks) and is_chain(result) }
  claim blocks.size <= (old blocks).size
  claim blocks.is_empty() or starts_alike(blocks, old blocks)

  [step, ..] = path else return blocks.split_off(index)
  cut(edit blocks[step.block].contents[step.part], path[1..], index)
}

// Adds `tail` to the end of the list that `path` leads to. `holder` is the part that `blocks` are
// in, if any. Callers prove that the tail fits. The check here is for builds that skip the proofs.
pub fn graft(
  edit blocks: List<Block>,
  path: [Step],
  take tail: List<Block>,
  holder: read Part? = none,
) {
  require not tail.is_empty()
  proved require is_chain(blocks) and is_chain(tail)
  proved require may_go_at(blocks, path, list_at(blocks, path).size, tail[0].shape.form, holder)
  claim never panics except ["deep recursion"]
  claim every pattern: Pattern {
    copies(blocks, pattern) == copies(old blocks, pattern) + copies(old tail, pattern)
  }

  claim not blocks.is_empty() and is_chain(blocks)
  claim if holder is some(part) and may_hold(part, old blocks) { may_hold(part, blocks) }
  claim (old blocks).is_empty() or starts_alike(blocks, old blocks)

  if path is [step, ..] {
    edit block = blocks[step.block]
    return graft(edit block.contents[step.part], path[1..], tail, block.shape.parts[step.part])
  }

  if not fits_after(blocks, tail[0].shape.form, holder) {
    panic("blocks are only joined where they fit")
  }

  blocks.append(tail)
}

// Says whether a block of this form can be added to the end of the list that `path` leads to.
pub fn fits_at_end(blocks: [Block], path: [Step], form: Form, holder: read Part? = none) -> Bool {
  claim result == may_go_at(blocks, path, list_at(blocks, path).size, form, holder)

  [step, ..] = path else return fits_after(blocks, form, holder)
  block = blocks[step.block]
  fits_at_end(block.contents[step.part], path[1..], form, block.shape.parts[step.part])
}

fn fits_after(blocks: [Block], form: Form, holder: read Part?) -> Bool {
  last = blocks.last() else return holder?.admits(form) else true
  last.shape.form.joins_below() and form.joins_above()
}

// Replaces a label of the block with this id. That's either the one at `index`, in the list that
// `path` leads to, or one of its defaults.
pub fn set_label(
  edit blocks: List<Block>,
  path: [Step],
  index: Size,
  id: BlockId,
  part: Int,
  text: Str,
  extent: Extent,
) fails Problem {
  claim every each: BlockId {
    copies(blocks, :with_id(each)) == copies(old blocks, :with_id(each))
  }

  claim if fails { identical(blocks, old blocks) }
  claim blocks.size == (old blocks).size
  claim every i in 0..blocks.size { blocks[i].shape.form == (old blocks)[i].shape.form }

  if path is [step, ..] {
    return set_label(
      edit blocks[step.block].contents[step.part],
      path[1..],
      index,
      id,
      part,
      text,
      extent,
    )
  }

  edit block = blocks[index]
  if block.socket_with_default(id) is some(socket)
      and edit block.defaults[socket] is some(default) {
    default.replace_label(part, text, extent)
  } else {
    block.replace_label(part, text, extent)
  }
}

fn Block.replace_label(edit self, part: Int, text: Str, extent: Extent) fails Problem {
  if @shape.parts.get(part) is not some(:label(_, _)) { fail :no_such_label(@id, part) }
  @shape.edit_value(shape => shape.parts[part] = :label(text, extent))
}

// Replaces a default of the block at `index`, in the list that `path` leads to, and returns the old
// one.
pub fn set_default(
  edit blocks: List<Block>,
  path: [Step],
  index: Size,
  part: Size,
  take default: Block?,
) -> Block? {
  proved require list_at(blocks, path).get(index) is some(block)
    and may_set_default(block, part, default)
  claim list_at(old blocks, path).get(index) is some(before)
    and list_at(blocks, path).get(index) is some(after)
    and result == before.default_in(part)
    and has_new_default(after, before, part, old default)
    and every pattern: Pattern {
      copies(blocks, pattern) + pattern.matches(before)
        == copies(old blocks, pattern) + pattern.matches(after)
    }

  claim if result is some(previous) { copies(old blocks, :with_id(previous.id)) > 0 }
  claim every id: BlockId {
    copies(blocks, :with_id(id)) + Int(result?.id == id)
      == copies(old blocks, :with_id(id)) + Int((old default)?.id == id)
  }

  claim blocks.size == (old blocks).size
  claim every i in 0..blocks.size { blocks[i].shape.form == (old blocks)[i].shape.form }

  [step, ..] = path else return blocks[index].replace_default(part, default)
  set_default(edit blocks[step.block].contents[step.part], path[1..], index, part, default)
}
