// Takes one block out of a stack, closes the gap, and bumps whatever is left over.

import ./block { Block, BlockId, Site, Step, cut, fits_at_end, graft }
import ./geometry { Point }
import ./join { bump, obstacles_on }
import ./layout { corner_in, lay_out }
import ./options { Options }
import ./stack { Location, Stack }

// The block that was taken out, with all that went with it, and the leftovers in reading order.
pub data TakenOut { block: Block, bumped: List<Bumped> }

// A leftover, with everything inside and below it. It starts a new stack, whose corner is `at`.
pub data Bumped { block: BlockId, at: Point }

// Returns the stacks as they'd be if the block at `from` were taken out.
pub fn without_block(before: [Stack], from: Location, options: Options) -> (List<Stack>, TakenOut) {
  source = before[from.stack]
  var rest = copy source.blocks
  (block, leftovers) = close_gap(edit rest, from.site)

  var stacks = copy before[..from.stack]
  if not rest.is_empty() { stacks.push(Stack(source.at, rest)) }
  stacks.extend(before[from.stack + 1..])

  bumped = bump_leftovers(edit stacks, leftovers, source, options)
  (stacks, TakenOut { block, bumped })
}

// Takes out the block at `site`, and returns it with the leftovers in reading order.
fn close_gap(edit blocks: List<Block>, site: Site) -> (Block, List<List<Block>>) {
  var below = cut(edit blocks, site.path, site.index)
  var block = below.remove(0)
  heir = heir_of(block)
  var loose = unpack(edit block)

  if heir is some(part) { attach_if_fits(edit blocks, site.path, edit loose[part]) }
  attach_if_fits(edit blocks, site.path, edit below)

  loose.push(below)
  loose.retain(each => not each.is_empty())
  (block, loose)
}

// Returns the part whose contents are offered the block's place: a value's first filled socket, or
// any other block's first filled mouth.
fn heir_of(block: Block) -> Size? {
  block.contents.find_where(inside => inside is [first, ..] and is_value(first) == is_value(block))
}

fn is_value(block: Block) -> Bool { block.shape.form is :value(_) }

// Takes out of a block all that doesn't go with it, and returns that as a list for each part.
fn unpack(edit block: Block) -> List<List<Block>> {
  var loose = List<List<Block>>()
  for part in 0..block.contents.size {
    goes_along = not is_value(block) and block.shape.parts[part] is :socket(_)
    loose.push(if goes_along { [] } else { block.empty_part(part) })
  }

  loose
}

// Moves the loose blocks to the end of the list that `path` leads to, unless they don't fit there.
fn attach_if_fits(edit blocks: List<Block>, path: [Step], edit loose: List<Block>) {
  first = loose.first() else return
  if fits_at_end(blocks, path, first.shape.form) {
    graft(edit blocks, path, replace(edit loose, []))
  }
}

// Sets down each leftover near where it was in `source`.
fn bump_leftovers(
  edit stacks: List<Stack>,
  take leftovers: List<List<Block>>,
  source: Stack,
  options: Options,
) -> List<Bumped> {
  if leftovers.is_empty() { return [] }

  placed = lay_out(source.blocks, source.at, options.style)
  var obstacles = obstacles_on(stacks, options.style), bumped = List<Bumped>()
  for loose in take leftovers {
    id = loose[0].id
    at = bump(edit stacks, loose, corner_in(placed, id), obstacles, options)
    obstacles.append(obstacles_on(stacks.last_items(1), options.style))
    bumped.push(Bumped { block: id, at })
  }

  bumped
}
