// Changes a tree at the place that a path leads to.

part of block

// Says whether a block of this form may follow the first `index` blocks of the list that `path`
// leads to. `holder` is the part that `blocks` are in, if any.
pub spec fn may_go_at(
  blocks: [Block],
  path: [Step],
  index: Int,
  form: Form,
  holder: Part?,
) -> Bool {
  if path is [step, ..] {
    block = blocks.get(step.block) else return false
    return step.part < block.contents.size
      and may_go_at(block.contents[step.part], path[1..], index, form, block.shape.parts[step.part])
  }

  if index == 0 { return holder?.admits(form) else true }
  0 < index <= blocks.size and blocks[index - 1].shape.form.joins_below() and form.joins_above()
}

// Says whether the two lists start with the same form of block, so that one fits wherever the other
// does.
spec fn starts_alike(a: [Block], b: [Block]) -> Bool {
  a.size > 0 and b.size > 0 and a[0].shape.form == b[0].shape.form
}

// Removes and returns the blocks from `index` on, in the list that `path` leads to.
pub fn cut(edit blocks: List<Block>, path: [Step], index: Size) -> List<Block> {
  claim every pattern: Pattern {
    copies(blocks, pattern) + copies(result, pattern) == copies(old blocks, pattern)
  }

  claim result == list_at(old blocks, path)[index..]
  claim list_at(blocks, path) == list_at(old blocks, path)[..index]
  claim every form: Form {
    every holder: Part? {
      if may_go_at(old blocks, path, index, form, holder) {
        may_go_at(blocks, path, index, form, holder)
      }
    }
  }

  claim result.is_empty() or has_tail(old blocks, result)
  claim if is_chain(old blocks) { is_chain(blocks) and is_chain(result) }
  claim blocks.size <= (old blocks).size
  claim blocks.is_empty() or starts_alike(blocks, old blocks)

  [step, ..] = path else return blocks.split_off(index)
  cut(edit blocks[step.block].contents[step.part], path[1..], index)
}

// Adds `tail` to the end of the list that `path` leads to. `holder` is the part that `blocks` are
// in, if any. Callers prove that the tail fits. The check here is for builds that skip the proofs.
pub fn graft(
  edit blocks: List<Block>,
  path: [Step],
  take tail: List<Block>,
  holder: read Part? = none,
) {
  require not tail.is_empty()
  proved require is_chain(blocks) and is_chain(tail)
  proved require may_go_at(blocks, path, list_at(blocks, path).size, tail[0].shape.form, holder)
  claim never panics except ["deep recursion"]
  claim every pattern: Pattern {
    copies(blocks, pattern) == copies(old blocks, pattern) + copies(old tail, pattern)
  }

  claim not blocks.is_empty() and is_chain(blocks)
  claim if holder is some(part) and may_hold(part, old blocks) { may_hold(part, blocks) }
  claim (old blocks).is_empty() or starts_alike(blocks, old blocks)

  if path is [step, ..] {
    edit block = blocks[step.block]
    return graft(edit block.contents[step.part], path[1..], tail, block.shape.parts[step.part])
  }

  if not fits_after(blocks, tail[0].shape.form, holder) {
    panic("blocks are only joined where they fit")
  }

  blocks.append(tail)
}

// Says whether a block of this form can be added to the end of the list that `path` leads to.
pub fn fits_at_end(blocks: [Block], path: [Step], form: Form, holder: read Part? = none) -> Bool {
  claim result == may_go_at(blocks, path, list_at(blocks, path).size, form, holder)

  [step, ..] = path else return fits_after(blocks, form, holder)
  block = blocks[step.block]
  fits_at_end(block.contents[step.part], path[1..], form, block.shape.parts[step.part])
}

fn fits_after(blocks: [Block], form: Form, holder: read Part?) -> Bool {
  last = blocks.last() else return holder?.admits(form) else true
  last.shape.form.joins_below() and form.joins_above()
}

// Replaces a label of the block with this id. That's either the one at `index`, in the list that
// `path` leads to, or one of its defaults.
pub fn set_label(
  edit blocks: List<Block>,
  path: [Step],
  index: Size,
  id: BlockId,
  part: Int,
  text: Str,
  extent: Extent,
) fails Problem {
  claim every each: BlockId {
    copies(blocks, :with_id(each)) == copies(old blocks, :with_id(each))
  }

  claim if fails { identical(blocks, old blocks) }
  claim blocks.size == (old blocks).size
  claim every i in 0..blocks.size { blocks[i].shape.form == (old blocks)[i].shape.form }

  if path is [step, ..] {
    return set_label(
      edit blocks[step.block].contents[step.part],
      path[1..],
      index,
      id,
      part,
      text,
      extent,
    )
  }

  edit block = blocks[index]
  if block.socket_with_default(id) is some(socket)
      and edit block.defaults[socket] is some(default) {
    default.replace_label(part, text, extent)
  } else {
    block.replace_label(part, text, extent)
  }
}

// Replaces a default of the block at `index`, in the list that `path` leads to, and returns the old
// one.
pub fn set_default(
  edit blocks: List<Block>,
  path: [Step],
  index: Size,
  part: Size,
  take default: Block?,
) -> Block? {
  proved require list_at(blocks, path).get(index) is some(block)
    and may_set_default(block, part, default)
  claim list_at(old blocks, path).get(index) is some(before)
    and list_at(blocks, path).get(index) is some(after)
    and result == before.default_in(part)
    and has_new_default(after, before, part, old default)
    and every pattern: Pattern {
      copies(blocks, pattern) + pattern.matches(before)
        == copies(old blocks, pattern) + pattern.matches(after)
    }

  claim if result is some(previous) { copies(old blocks, :with_id(previous.id)) > 0 }
  claim every id: BlockId {
    copies(blocks, :with_id(id)) + Int(result?.id == id)
      == copies(old blocks, :with_id(id)) + Int((old default)?.id == id)
  }

  claim blocks.size == (old blocks).size
  claim every i in 0..blocks.size { blocks[i].shape.form == (old blocks)[i].shape.form }

  [step, ..] = path else return blocks[index].replace_default(part, default)
  set_default(edit blocks[step.block].contents[step.part], path[1..], index, part, default)
}
