// The stacks that lie on the workspace. A list of them runs from back to front.

part proofs/stack

import ./block {
  Block, BlockId, Pattern, Site, all_blocks, block_at, copies, copies_are_listed, cut, find, follow,
  found_is_counted, found_is_listed, has_one_owner, has_tail, is_chain, matching, may_set_default,
  set_default, set_label,
}
import ./geometry { Extent, Point }
import ./layout { corner_in, lay_out }
import ./outline { Style }
import ./problem { Problem }

// Blocks that aren't inside any other. A loose value is a stack of one.
pub type Stack { pub readonly at: Point, pub readonly blocks: List<Block> }
  claim not @blocks.is_empty() and is_chain(@blocks)

Stack is Equal

internal fn Stack.new(at: Point, take blocks: List<Block>) -> Stack {
  proved require not blocks.is_empty() and is_chain(blocks)

  Stack { at, blocks }
}

// How many blocks match, in all the stacks.
pub spec fn copies_on(stacks: [Stack], pattern: Pattern) -> Int {
  claim result >= 0

  stacks.sum(stack => copies(stack.blocks, pattern))
}

pub data Location { stack: Size, site: Site }

pub spec fn Location.block(self, stacks: [Stack]) -> Block? {
  if @stack < stacks.size { block_at(stacks[@stack].blocks, @site) } else { none }
}

pub fn Location.follow(self, stacks: [Stack]) -> read Block {
  claim @block(stacks) == result

  follow(stacks[@stack].blocks, @site.path, @site.index)
}

// The block that has this id, or whose default does.
pub spec fn owner_of(stacks: [Stack], id: BlockId) -> Block? {
  all_on(stacks).first_where(block => block.owns(id))
}

spec fn all_on(stacks: [Stack]) -> [Block] { stacks.flat_map(stack => all_blocks(stack.blocks)) }

// Says whether this is where the id's owner is. That block has the id just once, and the stack here
// has both that id and the block's own.
pub spec fn Location.finds(self, stacks: [Stack], id: BlockId) -> Bool {
  owner = @block(stacks) else return false
  owner == owner_of(stacks, id)
    and Pattern.with_id(id).matches(owner) == 1
    and copies(stacks[@stack].blocks, :with_id(id)) > 0
    and copies(stacks[@stack].blocks, :with_id(owner.id)) > 0
}

// Says whether `blocks` are the block with this id and everything inside and below it, just as they
// are in the stacks.
pub spec fn is_lifted_from(blocks: [Block], stacks: [Stack], id: BlockId) -> Bool {
  blocks.first()?.id == id and any stack in stacks { has_tail(stack.blocks, blocks) }
}

// Says whether `rest` is these stacks, in the same order and places, except that the one with this
// id may have other blocks, or be gone.
pub spec fn remains_of(rest: [Stack], stacks: [Stack], id: BlockId) -> Bool {
  any i, source in stacks {
    copies(source.blocks, :with_id(id)) > 0
      and (rest == stacks.without(i)
        or (rest.get(i)?.at == source.at and rest.without(i) == stacks.without(i)))
  }
}

// Finds the block that has this id, or whose default does.
pub fn locate(stacks: [Stack], id: BlockId) -> Location fails Problem {
  proved require copies_on(stacks, :with_id(id)) <= 1
  claim succeeds == (copies_on(stacks, :with_id(id)) > 0)
  claim if succeeds { result.finds(stacks, id) } else { owner_of(stacks, id) is none }

  proof owner_exists(stacks, id)
  for index, stack in stacks {
    if find(stack.blocks, id) is some(site) {
      proof found_is_owner(stacks, Location { stack: index, site }, id)
      return Location { stack: index, site }
    }
  }

  fail :no_such_block(id)
}

// Removes and returns a block with everything inside and below it.
pub fn lift(edit stacks: List<Stack>, from: Location) -> List<Block> {
  spec others = (old stacks).without(from.stack)

  claim stacks == others
    or (stacks.get(from.stack)?.at == (old stacks)[from.stack].at
      and stacks.without(from.stack) == others)
  claim is_chain(result)
  claim if from.block(old stacks) is some(block) { is_lifted_from(result, old stacks, block.id) }
  claim every pattern: Pattern {
    copies_on(stacks, pattern) + copies(result, pattern) == copies_on(old stacks, pattern)
  }

  Stack { at, blocks } = take stacks.remove(from.stack)
  var rest = blocks
  lifted = cut(edit rest, from.site.path, from.site.index)
  if not rest.is_empty() { stacks.insert(from.stack, Stack(at, rest)) }
  lifted
}

// Returns the top left corner of a block that's in this stack.
internal fn Stack.corner_of(self, id: BlockId, style: Style) -> Point {
  corner_in(lay_out(@blocks, @at, style), id)
}

// Only this module can edit a stack's blocks, so these two pass a call on. A proof that uses one
// sees the claims of the function that it calls.
internal fn Stack.set_label(
  edit self,
  site: Site,
  id: BlockId,
  part: Int,
  text: Str,
  extent: Extent,
) fails Problem {
  set_label(edit @blocks, site.path, site.index, id, part, text, extent)
}

internal fn Stack.set_default(edit self, site: Site, part: Size, take default: Block?) -> Block? {
  proved require block_at(@blocks, site) is some(block) and may_set_default(block, part, default)

  set_default(edit @blocks, site.path, site.index, part, default)
}
