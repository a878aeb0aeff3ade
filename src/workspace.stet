// The stacks of an editor, and the calls that change them.

import ./block {
  Block, BlockId, Pattern, check_chain, copies, copies_in, has_new_default, ids_of, is_chain,
  may_set_default,
}
import ./connection { Connection }
import ./drag { Drag, Dropped, lifted_by }
import ./geometry { Extent, Point, max_coordinate }
import ./join { bumps_nearby }
import ./layout { shows }
import ./options { Options }
import ./problem { Problem }
import ./scene { Scene, drawn_on, lay_out_stacks }
import ./stack {
  Location, Stack, copies_on, found_is_owner, is_lifted_from, lift, locate, owner_of, remains_of,
}
import ./take_out { TakenOut, is_leftover_of, is_handed_back, without_block }

pub type Workspace {
  pub readonly options: Options,

  // The block trees, from back to front. A drag doesn't change them until it's dropped, so they're
  // always complete, and safe to save.
  pub readonly stacks: List<Stack>,

  // The id of every block in the stacks, and of every default.
  ids: Set<BlockId>,

  drag: Drag?,
}
  // No block is there twice.
  claim every id: BlockId { copies_on(@stacks, :with_id(id)) == Int(@ids.has(id)) }
  // No stack is anywhere that `add` would refuse.
  claim every stack in @stacks { is_in_range(stack.at) }
  // A drag has just the blocks that the stacks do, with the same shapes, labels and defaults.
  claim if @drag is some(drag) {
    every pattern: Pattern { drag.copies(pattern) == copies_on(@stacks, pattern) }
  }
  // The pointer can tell apart the connections that found room.
  claim if @drag is some(drag) { drag.is_spread_by(@options.switch_margin) }
  // A call that fails changes nothing.
  claim every pub method {
    if fails { identical(self, old self) }
  }
  // The reach, the margin and the rest stay as the editor chose them.
  claim every pub method { @options == old @options }

pub fn Workspace.new(options: Options = Options {}) -> Workspace {
  claim result.options == options

  Workspace { options, stacks: [], ids: Set(), drag: none }
}

// Sets down a new stack in front of the others, with its top left corner at `at`. It doesn't snap.
pub fn Workspace.add(edit self, take blocks: List<Block>, at: Point) fails Problem {
  spec has_new_ids = every id: BlockId {
    copies_on(old @stacks, :with_id(id)) + copies(old blocks, :with_id(id)) <= 1
  }

  claim succeeds
    == (old @drag is none
      and is_in_range(at)
      and (old blocks).size > 0
      and is_chain(old blocks)
      and has_new_ids)
  claim if succeeds {
    @stacks.last() is some(front)
      and front.at == at
      and front.blocks == old blocks
      and @stacks[..@stacks.size - 1] == old @stacks
      and @drag is none
  }

  claim if succeeds {
    every pattern: Pattern {
      copies_on(@stacks, pattern) == copies_on(old @stacks, pattern) + copies(old blocks, pattern)
    }
  }

  @check_idle()
  check_range(at)
  if blocks.is_empty() { fail :empty_stack }
  check_chain(blocks)

  new_ids = check_unused(ids_of(blocks), @ids)
  @ids.add_all(new_ids)
  @stacks.push(Stack(at, blocks))
}

// Removes and returns a block with everything inside and below it. A default only goes with the
// block that owns it.
pub fn Workspace.remove(edit self, id: BlockId) -> List<Block> fails Problem {
  claim succeeds == (old @drag is none and owner_of(old @stacks, id)?.id == id)
  claim if succeeds {
    is_lifted_from(result, old @stacks, id) and remains_of(@stacks, old @stacks, id)
  }

  claim if succeeds {
    every pattern: Pattern {
      copies_on(@stacks, pattern) + copies(result, pattern) == copies_on(old @stacks, pattern)
    }
  }

  location = @locate_ordinary(id)
  removed = lift(edit @stacks, location)
  forget(edit @ids, ids_of(removed))
  removed
}

// Takes out one block and closes the gap. What neither goes with it nor gets a place is bumped.
// It's refused if that would put a stack's corner out of range, where it couldn't be loaded again.
pub fn Workspace.take_out(edit self, id: BlockId) -> ignorable TakenOut fails Problem {
  claim succeeds
    == (old @drag is none
      and owner_of(old @stacks, id)?.id == id
      and every stack in without_block(old @stacks, locate(old @stacks, id), @options).0 {
        is_in_range(stack.at)
      })

  claim if succeeds {
    owner_of(old @stacks, id) is some(before) and is_handed_back(result.block, before)
  }

  // Nothing is lost, repeated or changed.
  claim if succeeds {
    every pattern: Pattern {
      copies_on(@stacks, pattern) + copies_in(result.block, pattern)
        == copies_on(old @stacks, pattern)
    }
  }

  // The other stacks stay as they were, behind those that were bumped.
  claim if succeeds {
    kept = @stacks.size - result.bumped.size
    kept >= 0 and remains_of(@stacks[..kept], old @stacks, id) and any source in old @stacks {
      copies(source.blocks, :with_id(id)) > 0 and every i, report in result.bumped {
        is_leftover_of(@stacks[kept + i], source, report, @options)
      }
    }
  }

  location = @locate_ordinary(id)
  (stacks, taken) = without_block(@stacks, location, @options)
  for stack in stacks { check_range(stack.at) }

  @stacks = stacks
  forget(edit @ids, ids_of([taken.block]))
  taken
}

// Changes the label at position `part` of one block's shape, as when someone types a number in it.
// The block may be a default, showing or hidden.
pub fn Workspace.set_label(edit self, id: BlockId, part: Int, text: Str, extent: Extent)
    fails Problem {
  @check_idle()
  location = locate(@stacks, id)
  @stacks[location.stack].set_label(location.site, id, part, text, extent)
}

// Sets or replaces the default of the socket at position `part` of one block's shape, or clears it
// if `default` is none. Returns the old one, whose id is freed. A value in the socket stays.
pub fn Workspace.set_default(
  edit self,
  id: BlockId,
  part: Int,
  take default: Block?,
) -> ignorable Block? fails Problem {
  claim succeeds
    == (old @drag is none
      and owner_of(old @stacks, id) is some(before)
      and before.id == id
      and may_set_default(before, part, old default)
      and if old default is some(new) {
        copies_on(old @stacks, :with_id(new.id)) == 0 or before.default_in(part)?.id == new.id
      })

  // No other block or default is added, lost or changed.
  claim if succeeds {
    owner_of(old @stacks, id) is some(before)
      and owner_of(@stacks, id) is some(after)
      and result == before.default_in(part)
      and has_new_default(after, before, part, old default)
      and every pattern: Pattern {
        copies_on(@stacks, pattern) + pattern.matches(before)
          == copies_on(old @stacks, pattern) + pattern.matches(after)
      }
  }

  location = @locate_ordinary(id)
  owner = location.follow(@stacks)
  owner.check_default(part, default)

  old_id = owner.default_in(part)?.id
  new_id = default?.id
  if new_id is some(taken) and new_id != old_id and @ids.has(taken) { fail :duplicate_id(taken) }

  previous = @stacks[location.stack].set_default(location.site, part, default)
  prove every each: BlockId {
    copies_on(@stacks, :with_id(each)) + Int(old_id == each)
      == copies_on(old @stacks, :with_id(each)) + Int(new_id == each)
  }

  prove if old_id is some(freed) { @ids.has(freed) }

  if old_id is some(freed) { @ids.swap_remove(freed) }
  if new_id is some(taken) { @ids.add(taken) }
  proof found_is_owner(@stacks, location, id)
  previous
}

// Lifts a block with everything inside and below it. They keep their distance from the pointer.
// The id of a showing default lifts the block that owns its socket.
pub fn Workspace.start_drag(edit self, id: BlockId, pointer: Point) fails Problem {
  claim succeeds
    == (old @drag is none and lifted_by(@stacks, id) is not none and is_in_range(pointer))
  claim if succeeds {
    @drag is some(drag)
      and lifted_by(@stacks, id) is some(chosen)
      and is_lifted_from(drag.held, @stacks, chosen)
      and remains_of(drag.rest, @stacks, chosen)
  }

  claim identical(@stacks, old @stacks)

  @check_idle()
  check_range(pointer)
  @drag = Drag(@stacks, id, pointer, @options)
}

// Moves the held blocks, and returns the connection that they'd join if they were dropped now.
pub fn Workspace.drag_to(edit self, pointer: Point) -> ignorable Connection? fails Problem {
  claim succeeds == (old @drag is not none and is_in_range(pointer))
  claim identical(@stacks, old @stacks)
  claim if succeeds {
    @drag is some(now)
      and old @drag is some(before)
      and now.follows(before, pointer, @options)
      and now.previews_what_lines_up(before)
      and result == now.connection()
  }

  check_range(pointer)
  edit drag = @drag else fail :no_drag
  drag.move_to(pointer, @options)
  drag.connection()
}

// Lets go of the held blocks. They join the previewed connection, or else stay where they are. If
// that would put a stack's corner out of range, where it couldn't be loaded again, the drag goes
// on.
pub fn Workspace.drop(edit self) -> ignorable Dropped fails Problem {
  claim every pattern: Pattern {
    copies_on(@stacks, pattern) == copies_on(old @stacks, pattern)
  }

  claim succeeds
    == (old @drag is some(before)
      and every stack in before.outcome(@options).0 { is_in_range(stack.at) })
  claim if succeeds {
    @drag is none
      and old @drag is some(before)
      and result.connection == before.connection()
      and before.spares_others(@stacks)
      and (result.connection is none
        or bumps_nearby(before.rest, @stacks, result.displaced, @options))
  }

  drag = @drag else fail :no_drag
  (stacks, dropped) = drag.outcome(@options)
  for stack in stacks { check_range(stack.at) }

  @drag = none
  @stacks = stacks
  dropped
}

// Puts the held blocks back, if there are any.
pub fn Workspace.cancel_drag(edit self) {
  claim identical(self, Workspace { ..old self, drag: none })

  @drag = none
}

pub fn Workspace.is_dragging(self) -> Bool { @drag is not none }

// Returns every block's rectangles, and the insertion marker if a connection is previewed.
pub fn Workspace.scene(self) -> Scene {
  // Each socket shows its value, or else its default.
  claim if @drag is some(drag) {
    drag.is_shown_by(result.blocks, @options)
  } else {
    shows(result.blocks, drawn_on(@stacks))
  }

  if @drag is some(drag) { return drag.scene(@options) }
  Scene { blocks: lay_out_stacks(@stacks, @options.style) }
}

fn Workspace.check_idle(self) fails Problem {
  if @is_dragging() { fail :drag_in_progress }
}

// Finds the block that a call is about to change. It refuses a default, and any call during a drag.
fn Workspace.locate_ordinary(self, id: BlockId) -> Location fails Problem {
  @check_idle()
  location = locate(@stacks, id)
  if location.follow(@stacks).id != id { fail :is_default(id) }
  location
}

// Returns the ids as a set, if none is repeated or already used.
fn check_unused(ids: [BlockId], used: Set<BlockId>) -> Set<BlockId> fails Problem {
  claim succeeds == every id: BlockId { ids.count(each => each == id) + Int(used.has(id)) <= 1 }
  claim if succeeds {
    every id: BlockId {
      ids.count(each => each == id) == Int(result.has(id)) and not (result.has(id) and used.has(id))
    }
  }

  var unused = Set<BlockId>()
  for next in ids {
    if used.has(next) or unused.has(next) { fail :duplicate_id(next) }
    unused.add(next)
  }

  unused
}

fn forget(edit used: Set<BlockId>, ids: [BlockId]) {
  claim every id: BlockId {
    used.has(id) == ((old used).has(id) and ids.count(each => each == id) == 0)
  }

  for id in ids { used.swap_remove(id) }
}

fn is_in_range(point: Point) -> Bool {
  // This is the range that README.md promises.
  claim result
    == (max(point.x, -point.x) <= 1_000_000_000 and max(point.y, -point.y) <= 1_000_000_000)

  -max_coordinate <= point.x <= max_coordinate and -max_coordinate <= point.y <= max_coordinate
}

fn check_range(point: Point) fails Problem {
  if not is_in_range(point) { fail :out_of_range(point) }
}
