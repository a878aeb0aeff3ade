// Drags and takes out blocks on very large workspaces, checks where they land, and prints how long
// each call took.

import snap_blocks { Block, BlockId, Connection, Extent, Options, Part, Point, Shape, Workspace }

const size = 100_000
const depth = 2_000
const item_count = 300
const held_id = -1

data WrongResult { workspace: Text }

fn command(id: BlockId) -> Block {
  label = Extent { width: 60, height: 16 }
  Block(id, Shape { name: "repeat", form: :command, parts: [:label("repeat", label), :mouth] })
}

fn one_long_stack() -> Workspace {
  var space = Workspace()
  space.add(List.filled_by(size, id => command(id)), Point { x: 0, y: 0 })
  space
}

fn many_stacks() -> Workspace {
  var space = Workspace()
  for id in 0..size {
    space.add([command(id)], Point { x: id % 300 * 100, y: id / 300 * 100 })
  }

  space
}

// Every stack is within a square this wide, and block 0 is in front, at the origin.
fn pile(width: Int, options: Options = Options {}) -> Workspace {
  var space = Workspace(options)
  for id in reverse 0..size {
    space.add([command(id)], Point { x: id % width, y: id / width % width })
  }

  space
}

fn deep_nest() -> Workspace {
  var block = command(0)
  for id in 1..depth { block = command(id).holding(1, [block]) }

  var space = Workspace()
  space.add([block], Point { x: 0, y: 0 })
  space
}

fn number(id: BlockId) -> Block {
  label = Extent { width: 20, height: 16 }
  Block(id, Shape { name: "number", form: :value("number"), parts: [:label("10", label)] })
}

// One long stack, in which block `id` has the default `size + id`.
fn filled_in() -> Workspace {
  move = Shape { name: "move", form: :command, parts: [:socket(:any_type)] }
  var blocks = List<Block>()
  for id in 0..size {
    blocks.push(Block(id, move).with_default(0, number(size + id)))
  }

  var space = Workspace()
  space.add(blocks, Point { x: 0, y: 0 })
  space
}

// Replaces the very last default, types in it, and drags its owner away by it.
fn edit_a_default(name: Str, take space: Workspace) {
  owner = size - 1
  id = 2 * size

  began = Clock.monotonic()
  previous = space.set_default(owner, 0, number(id))
  space.set_label(id, 0, "1000", Extent { width: 50, height: 16 })
  edited = Clock.monotonic()
  space.start_drag(id, Point { x: 0, y: 0 })
  space.drag_to(Point { x: 500, y: 0 })
  space.drop()
  ended = Clock.monotonic()

  is_right = previous?.id == size + owner
    and space.stacks.map(stack => stack.blocks[0].id) == [0, owner]
    and space.scene().block(id)?.bounds.width == 66
  if not is_right { fail WrongResult { workspace: name } }

  Console.print("{name}: set and type {edited - began}, drag {ended - edited}")
}

// Drops a cap below block 0, which bumps whatever follows that block.
fn drop_a_cap(name: Str, take space: Workspace) {
  origin = Point { x: -500, y: -500 }
  space.add([Block(held_id, Shape { name: "stop", form: :cap, parts: [] })], origin)
  before = space.scene()
  goal = before.block(0)?.bounds else fail WrongResult { workspace: name }

  began = Clock.monotonic()
  space.start_drag(held_id, origin)
  lifted = Clock.monotonic()
  for x in reverse 0..100 { space.drag_to(Point { x: goal.x - x, y: goal.bottom() }) }
  moved = Clock.monotonic()
  marker = space.scene().marker
  shown = Clock.monotonic()
  dropped = space.drop()
  ended = Clock.monotonic()

  is_right = dropped.connection == Connection.below(0)
    and marker?.connection == dropped.connection
    and space.scene().blocks.size == before.blocks.size
  if not is_right { fail WrongResult { workspace: name } }

  Console.print("{name}: lift {lifted - began}, move {(moved - lifted) / 100}")
  Console.print("  scene {shown - moved}, drop {ended - shown}")
}

// Takes out one block, which leaves nothing over.
fn take_out_one(name: Str, take space: Workspace, id: BlockId) {
  before = space.scene().blocks.count(block => not block.is_default)

  began = Clock.monotonic()
  taken = space.take_out(id)
  ended = Clock.monotonic()

  is_right = taken.block.id == id
    and taken.bumped.is_empty()
    and space.scene().blocks.count(block => not block.is_default) == before - 1
  if not is_right { fail WrongResult { workspace: name } }

  Console.print("{name}: take out {ended - began}")
}

// Takes out a list, which bumps every item but the first.
fn take_out_a_list(name: Str, take space: Workspace) {
  parts = List.filled(item_count, Part.socket(:any_type))
  var list = Block(held_id, Shape { name: "list", form: :value("list"), parts })
  for part in 0..item_count { list = list.holding(part, [number(size + part)]) }
  space.add([list], Point { x: 0, y: 0 })
  before = space.stacks.size

  began = Clock.monotonic()
  bumped = space.take_out(held_id).bumped
  ended = Clock.monotonic()

  is_right = bumped.map(each => each.block) == List.filled_by(item_count - 1, i => size + 1 + i)
    and space.stacks.size == before + bumped.size
  if not is_right { fail WrongResult { workspace: name } }

  Console.print("{name}: take out and bump {bumped.size} {ended - began}")
}

fn main() {
  drop_a_cap("one stack of {size}", one_long_stack())
  drop_a_cap("{size} stacks", many_stacks())
  drop_a_cap("{size} at one point", pile(1))
  drop_a_cap("{size} in a heap", pile(300))
  drop_a_cap("{size} at one point, with the longest reach", pile(1, Options { reach: 1_000_000 }))
  drop_a_cap("nested {depth} deep", deep_nest())
  drop_a_cap("{size} with defaults", filled_in())
  edit_a_default("{size} with defaults", filled_in())

  take_out_one("one stack of {size}", one_long_stack(), size / 2)
  take_out_one("{size} stacks", many_stacks(), size / 2)
  take_out_one("nested {depth} deep", deep_nest(), 1)
  take_out_one("{size} with defaults", filled_in(), 0)
  take_out_a_list("{size} stacks", many_stacks())
}
