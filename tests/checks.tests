// What the random sessions check after a call: where it left each stack, and what's drawn. For a
// drop, `rest` is the workspace as it was without the held blocks, and `after` is the workspace
// once they've been dropped.

import snap_blocks { Block, BlockId, Bumped, Displaced, Dropped, Rect, Scene, Workspace }
import ./kit { at, corner_of, rect, split_off }
import ./model { Model }

fn contains(blocks: [Block], id: BlockId) -> Bool {
  blocks.any(block => block.id == id or block.contents.any(inside => contains(inside, id)))
}

// The stacks that weren't joined keep their blocks, places and order. Then comes the one with the
// held block, and then any that was bumped.
pub fn check_stacks(rest: Workspace, after: Workspace, held: BlockId, dropped: Dropped) {
  var untouched = copy rest.stacks
  if dropped.connection is some(connection) {
    index = untouched.find_where(stack => contains(stack.blocks, connection.block()))
    joined = untouched.remove(index else panic("the connection is on a resting block"))

    // However a stack is joined, the block that started it stays still.
    expect corner_of(after, joined.blocks[0].id) == joined.at
  }

  is_bumped = dropped.displaced?.fate is some(:bumped(_))
  expect after.stacks.size == untouched.size + 1 + Int(is_bumped)
  expect after.stacks[..untouched.size] == untouched
  expect contains(after.stacks[untouched.size].blocks, held)
}

// A displaced block is where its fate says.
pub fn check_fate(rest: Workspace, after: Workspace, model: Model, other: Displaced) {
  match other.fate {
    :reattached(home) => expect model.connection_of(other.block) == home and not other.is_crowded
    :bumped(point) => {
      expect corner_of(after, other.block) == point
      slide = point.minus(corner_of(rest, other.block))
      expect 0 <= slide.x <= after.options.bump_range and 0 <= slide.y <= after.options.bump_range
      check_bump(rest, after, other.block, other.is_crowded)
    }
  }
}

// Finds where the bumped stack belongs, and whether it's crowded, by trying every distance in turn.
fn check_bump(rest: Workspace, after: Workspace, bumped: BlockId, is_crowded: Bool) {
  expect is_crowded or is_front_stack_clear(after)

  origin = corner_of(rest, bumped)
  (others, alone) = split_off(after, bumped)

  var width = 0, height = 0
  for block in alone.blocks {
    width = max(width, block.bounds.right())
    height = max(height, block.bounds.bottom())
  }

  gap = after.options.bump_gap
  range = after.options.bump_range
  room = Rect {
    x: origin.x - gap,
    y: origin.y - gap,
    width: width + 2 * gap,
    height: height + 2 * gap,
  }

  strips = others.scene().blocks.flat_map(block => block.body)

  slides =
    List.filled_by(2 * (range + 1), i => if i % 2 == 0 { at(i / 2, 0) } else { at(0, i / 2) })
  clear = slides.first_where(slide => not strips.any(strip => strip.overlaps(room.moved_by(slide))))
  expect corner_of(after, bumped).minus(origin) == (clear else at(min(gap, range), min(gap, range)))
  expect is_crowded == (clear is none)
}

// Says whether each block of the front stack is drawn at least the gap away from every other block.
fn is_front_stack_clear(space: Workspace) -> Bool {
  gap = space.options.bump_gap
  blocks = space.scene().blocks
  front = space.stacks[space.stacks.size - 1].blocks[0].id
  first = blocks.find_where(block => block.id == front) else panic("every stack is drawn")

  behind = blocks[..first].flat_map(block => block.body)
  blocks[first..].flat_map(block => block.body).all(strip => {
    padded = rect(strip.x - gap, strip.y - gap, strip.width + 2 * gap, strip.height + 2 * gap)
    not behind.any(other => other.overlaps(padded))
  })
}

// Checks the stacks once a block has been taken out. The leftovers are in front, and each was
// bumped before the next was there. Behind them, only the block's own stack has changed or gone.
pub fn check_taken_out(before: Workspace, after: Workspace, id: BlockId, bumped: [Bumped]) {
  var closed = copy after
  for leftover in reverse bumped {
    expect closed.stacks.last() is some(front)
      and front.blocks[0].id == leftover.block
      and front.at == leftover.at
    check_bump(before, closed, leftover.block, leftover.is_crowded)
    _ = closed.remove(leftover.block)
  }

  index = before.stacks.find_where(stack => contains(stack.blocks, id)) else panic("it was there")
  var others = copy before.stacks, remaining = copy closed.stacks
  source = others.remove(index)
  if remaining.size > others.size { expect remaining.remove(index).at == source.at }
  expect remaining == others
}

// A drop does just what the scene before it showed.
pub fn check_as_shown(shown: Scene, after: Scene, dropped: Dropped) {
  expect shown.marker?.connection == dropped.connection
  expect shown.marker?.displaced == dropped.displaced

  promised = shown.blocks.filter(block => shown.marker is none or block.role is not :held)
  expect promised.map(block => (block.id, block.bounds, block.is_default))
    == after.blocks.map(block => (block.id, block.bounds, block.is_default))
}

// Everything is drawn once but the hidden defaults, and a showing default fills its socket.
pub fn check_defaults(scene: Scene, model: Model) {
  expect scene.blocks.map(block => block.id).sorted()
    == model.shapes.keys().filter(id => not model.is_hidden(id)).sorted()

  for block in scene.blocks {
    expect block.is_default == model.defaults.has(block.id)
    expect block.shape.parts == model.shapes[block.id].parts
    if model.defaults.get(block.id) is some(:in_part(owner, part)) {
      expect scene.block(owner)?.parts[part] == block.bounds
    }
  }
}
