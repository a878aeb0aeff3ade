// Joins held blocks to a stack, and decides what becomes of the blocks that were in their place.

part proofs/join

import ./block {
  Block, BlockId, Pattern, Site, Step, all_blocks, all_in, block_at, copies, copies_are_listed, cut,
  drawn, drawn_is_listed, find, first_is_drawn_first, found_at_top, found_is_counted,
  found_is_only_one, graft, is_chain, is_leaf, list_at, may_go_at, may_hold,
}
import ./bump { Bumped, bump, is_bumped_from, obstacles_on }
import ./connection { Connection }
import ./geometry { Point }
import ./options { Options }
import ./shape { Form, Part }
import ./stack { Location, Stack, copies_on, locate }
import ./target { Target }

pub type Fate =
  | reattached(Connection)  // It joined one of the blocks that were dropped.
  | bumped(Point)           // It starts a new stack, whose top left corner is here.

// The block that was in the way. Everything inside and below it shares its fate.
pub data Displaced {
  block: BlockId,
  fate: Fate,

  // It was bumped, and no slide within `bump_range` was clear, so it may lie on other blocks.
  is_crowded: Bool = false,
}

// Says whether only the stack with the connection has changed, and at most one has been added. The
// others keep their blocks, places and order, and that one keeps its corner unless it can gain a
// top.
pub spec fn only_joins(before: [Stack], after: [Stack], connection: Connection) -> Bool {
  before.size <= after.size <= before.size + 1 and any i, joined in before {
    copies(joined.blocks, :with_id(connection.block())) > 0
      and before.without(i).is_prefix_of(after)
      and (connection is :above(_) | :around(_, _) or after[before.size - 1].at == joined.at)
  }
}

// Says whether a stack has been added only if a block was bumped. If so, that block starts it, at
// the corner that's reported, and within `bump_range` of where it was.
pub spec fn bumps_nearby(
  before: [Stack],
  after: [Stack],
  displaced: Displaced?,
  options: Options,
) -> Bool {
  other = displaced else return after.size == before.size
  :bumped(corner) = other.fate else return after.size == before.size

  report = Bumped { block: other.block, at: corner, is_crowded: other.is_crowded }
  after.last() is some(front) and any source in before {
    copies(source.blocks, :with_id(other.block)) > 0
      and is_bumped_from(front, source, report, options)
  }
}

// The stack that's joined comes to the front, and one that's bumped goes in front of that.
pub fn join(
  edit stacks: List<Stack>,
  take held: List<Block>,
  target: Target,
  options: Options,
) -> Displaced? {
  proved require is_chain(held) and target.connection.is_open(stacks, held)
  proved require target.is_valid()
  proved require every id: BlockId {
    copies_on(stacks, :with_id(id)) + copies(held, :with_id(id)) <= 1
  }

  claim every pattern: Pattern {
    copies_on(stacks, pattern) == copies_on(old stacks, pattern) + copies(old held, pattern)
  }

  claim only_joins(old stacks, stacks, target.connection)
  claim bumps_nearby(old stacks, stacks, result, options)

  connection = target.connection
  location = locate(stacks, connection.block()) catch _ { panic("a target is on a resting block") }
  proof fits_at_target(stacks, held, connection, location)
  site = connection.entry(location.site)

  joined = stacks.remove(location.stack)
  var blocks = copy joined.blocks
  var loose = cut(edit blocks, site.path, site.index)
  reattached = reattach(edit held, edit loose, connection)
  graft(edit blocks, site.path, held)
  stacks.push(Stack(target.new_corner else joined.at, blocks))

  first = loose.first() else return reattached
  id = first.id
  proof found_is_counted(loose, [], 0, :with_id(id))
  origin = joined.corner_of(id, options.style)
  bumped = bump(edit stacks, loose, origin, obstacles_on(stacks, options.style), options)
  Displaced { block: bumped.block, fate: :bumped(bumped.at), is_crowded: bumped.is_crowded }
}

// Moves the loose blocks onto the held ones, if there's a place for them.
fn reattach(edit held: List<Block>, edit loose: List<Block>, connection: Connection) -> Displaced? {
  proved require not held.is_empty() and is_chain(held) and is_chain(loose)
  proved require every each: BlockId { copies(held, :with_id(each)) <= 1 }
  proved require if connection is :around(_, _) and loose.first() is some(wrapped) {
    connection.fits(wrapped.shape, true, held)
  }

  claim held.first()?.shape.form == (old held)[0].shape.form
  claim is_chain(held) and is_chain(loose)
  claim if result is some(other) {
    other.fate is :reattached(_) and loose.is_empty()
  } else {
    loose == old loose
  }

  claim every pattern: Pattern {
    copies(held, pattern) + copies(loose, pattern)
      == copies(old held, pattern) + copies(old loose, pattern)
  }

  first = try loose.first()
  id = first.id
  home = try new_home(held, first.shape.form, connection)

  site = find(held, home.block()) else panic("a new home is on a held block")
  proof fits_at_home(held, home, site, first.shape.form)
  graft(edit held, home.entry(site).path, replace(edit loose, []))
  Displaced { block: id, fate: :reattached(home) }
}

// Says whether a block of this form fits a connection on the held blocks, and nothing is there yet.
spec fn is_vacant(home: Connection, held: [Block], form: Form) -> Bool {
  if home is :below(id) {
    held.last() is some(last)
      and last.id == id
      and last.shape.form.joins_below()
      and form.joins_above()
  } else {
    any block in all_blocks(held) { is_vacant_in(home, block, form) }
  }
}

spec fn is_vacant_in(home: Connection, block: Block, form: Form) -> Bool {
  home is :inside(id, part)
    and id == block.id
    and part < block.contents.size
    and block.contents[part].is_empty()
    and block.shape.parts[part].admits(form)
}

// Returns where on the held blocks a displaced block of this form goes.
fn new_home(held: [Block], form: Form, connection: Connection) -> Connection? {
  proved require not held.is_empty()
  proved require if connection is :around(_, mouth) {
    is_vacant_in(:inside(held[0].id, mouth), held[0], form)
  }

  claim if result is some(home) { is_vacant(home, held, form) }

  if connection is :around(_, mouth) { return :inside(held[0].id, mouth) }

  last = try held.last()
  if last.shape.form.joins_below() and form.joins_above() { return :below(last.id) }
  first_vacancy(last, form, may_cover: false) else first_vacancy(last, form, may_cover: true)
}

// Finds the first empty socket or mouth that fits, in reading order. A value may go deep into an
// expression, but commands only go in the block's own mouths, where they still run next. A
// socket that's showing a default only counts if `may_cover` is true.
fn first_vacancy(block: Block, form: Form, may_cover: Bool) -> Connection? {
  claim if result is some(home) {
    any holder in all_in(block) { is_vacant_in(home, holder, form) }
  }

  for part, inside in block.contents {
    if inside.first() is some(inner) {
      if form is :value(_) and inner.shape.form is :value(_) {
        return first_vacancy(inner, form, may_cover) else continue
      }
    } else if block.shape.parts[part].admits(form)
        and (may_cover or block.default_in(part) is none) {
      return :inside(block.id, part)
    }
  }

  none
}
