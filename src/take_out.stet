// Takes one block out of a stack, closes the gap, and bumps whatever is left over.

import ./block {
  Block, BlockId, Pattern, Site, Step, block_at, copies, copies_in, cut, fits_at_end, graft,
  has_tail, is_chain, tails_around,
}
import ./bump { Bumped, are_obstacles_on, bump, is_bumped_from, obstacles_on }
import ./layout { corner_in, lay_out }
import ./options { Options }
import ./stack { Location, Stack, copies_on }

// The block that was taken out, with all that went with it, and the leftovers in reading order.
pub data TakenOut { block: Block, bumped: List<Bumped> }

// Says whether `block` is `before` with just its defaults and, unless it's a value, the values in
// its sockets.
pub spec fn is_handed_back(block: Block, before: Block) -> Bool {
  block.id == before.id and block.shape == before.shape and every i, part in block.shape.parts {
    block.default_in(i) == before.default_in(i)
      and if part is :socket(_) and before.shape.form is :hat | :command | :cap {
        block.contents[i] == before.contents[i]
      } else {
        block.contents[i].is_empty()
      }
  }
}

// Says whether `stack` was bumped as `report` says, with all that was inside and below its first
// block in `source`.
pub spec fn is_leftover_of(stack: Stack, source: Stack, report: Bumped, options: Options) -> Bool {
  is_bumped_from(stack, source, report, options) and has_tail(source.blocks, stack.blocks)
}

// Returns the stacks as they'd be if the block at `from` were taken out.
pub fn without_block(before: [Stack], from: Location, options: Options) -> (List<Stack>, TakenOut) {
  proved require from.block(before) is not none

  spec kept = result.0.size - result.1.bumped.size
  spec others = before.without(from.stack)

  claim from.block(before) is some(block) and is_handed_back(result.1.block, block)
  claim every pattern: Pattern {
    copies_on(result.0, pattern) + copies_in(result.1.block, pattern) == copies_on(before, pattern)
  }

  claim kept >= 0
  claim result.0[..kept] == others
    or (result.0[..kept].get(from.stack)?.at == before[from.stack].at
      and result.0[..kept].without(from.stack) == others)
  claim every i, report in result.1.bumped {
    is_leftover_of(result.0[kept + i], before[from.stack], report, options)
  }

  source = before[from.stack]
  var rest = copy source.blocks
  (block, leftovers) = close_gap(edit rest, from.site)

  var stacks = copy before[..from.stack]
  if not rest.is_empty() { stacks.push(Stack(source.at, rest)) }
  stacks.extend(before[from.stack + 1..])

  bumped = bump_leftovers(edit stacks, leftovers, source, options)
  (stacks, TakenOut { block, bumped })
}

// Takes out the block at `site`, and returns it with the leftovers in reading order.
fn close_gap(edit blocks: List<Block>, site: Site) -> (Block, List<List<Block>>) {
  proved require is_chain(blocks) and block_at(blocks, site) is not none
  claim is_chain(blocks)
  claim block_at(old blocks, site) is some(before) and is_handed_back(result.0, before)
  claim every loose in result.1 {
    not loose.is_empty() and is_chain(loose) and has_tail(old blocks, loose)
  }

  claim every pattern: Pattern {
    copies(blocks, pattern)
        + copies_in(result.0, pattern)
        + result.1.sum(loose => copies(loose, pattern))
      == copies(old blocks, pattern)
  }

  proof tails_around(blocks, site.path, site.index)
  var below = cut(edit blocks, site.path, site.index)
  var block = below.remove(0)
  heir = heir_of(block)
  var loose = unpack(edit block)

  if heir is some(part) { attach_if_fits(edit blocks, site.path, edit loose[part]) }
  attach_if_fits(edit blocks, site.path, edit below)

  loose.push(below)
  loose.retain(each => not each.is_empty())
  (block, loose)
}

// Returns the part whose contents are offered the block's place: a value's first filled socket, or
// any other block's first filled mouth.
fn heir_of(block: Block) -> Size? {
  block.contents.find_where(inside => inside is [first, ..] and is_value(first) == is_value(block))
}

fn is_value(block: Block) -> Bool { block.shape.form is :value(_) }

// Takes out of a block all that doesn't go with it, and returns that as a list for each part.
fn unpack(edit block: Block) -> List<List<Block>> {
  claim is_handed_back(block, old block)
  claim result.size == block.contents.size
  claim every i, inside in result { inside.is_empty() or inside == (old block).contents[i] }
  claim every pattern: Pattern {
    copies_in(block, pattern) + result.sum(inside => copies(inside, pattern))
      == copies_in(old block, pattern)
  }

  var loose = List<List<Block>>()
  for part in 0..block.contents.size {
    goes_along = not is_value(block) and block.shape.parts[part] is :socket(_)
    loose.push(if goes_along { [] } else { block.empty_part(part) })
  }

  loose
}

// Moves the loose blocks to the end of the list that `path` leads to, unless they don't fit there.
fn attach_if_fits(edit blocks: List<Block>, path: [Step], edit loose: List<Block>) {
  proved require is_chain(blocks) and is_chain(loose)
  claim is_chain(blocks)
  claim loose.is_empty() or loose == old loose
  claim every pattern: Pattern {
    copies(blocks, pattern) + copies(loose, pattern)
      == copies(old blocks, pattern) + copies(old loose, pattern)
  }

  first = loose.first() else return
  if fits_at_end(blocks, path, first.shape.form) {
    graft(edit blocks, path, replace(edit loose, []))
  }
}

// Sets down each leftover near where it was in `source`.
fn bump_leftovers(
  edit stacks: List<Stack>,
  take leftovers: List<List<Block>>,
  source: Stack,
  options: Options,
) -> List<Bumped> {
  proved require every loose in leftovers {
    not loose.is_empty() and is_chain(loose) and has_tail(source.blocks, loose)
  }

  spec start = (old stacks).size

  claim (old stacks).is_prefix_of(stacks) and stacks.size == start + result.size
  claim every i, report in result { is_leftover_of(stacks[start + i], source, report, options) }
  claim every pattern: Pattern {
    copies_on(stacks, pattern)
      == copies_on(old stacks, pattern) + (old leftovers).sum(loose => copies(loose, pattern))
  }

  if leftovers.is_empty() { return [] }

  placed = lay_out(source.blocks, source.at, options.style)
  var obstacles = obstacles_on(stacks, options.style), bumped = List<Bumped>()
  for loose in take leftovers {
    invariant are_obstacles_on(obstacles, stacks, options.style)

    origin = corner_in(placed, loose[0].id)
    bumped.push(bump(edit stacks, loose, origin, obstacles, options))
    obstacles.append(obstacles_on(stacks.last_items(1), options.style))
  }

  bumped
}
