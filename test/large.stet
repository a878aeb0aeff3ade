// Drags blocks on very large workspaces, checks where they land, and prints how long each call
// took.

import snap_blocks { Block, BlockId, Connection, Extent, Point, Shape, Workspace }

const size = 100_000
const depth = 2_000
const held_id = -1

data WrongDrop { workspace: Text }

fn command(id: BlockId) -> Block {
  label = Extent { width: 60, height: 16 }
  Block(id, Shape { name: "repeat", form: :command, parts: [:label("repeat", label), :mouth] })
}

fn one_long_stack() -> Workspace {
  var space = Workspace()
  space.add(List.filled_by(size, id => command(id)), Point { x: 0, y: 0 })
  space
}

fn many_stacks() -> Workspace {
  var space = Workspace()
  for id in 0..size {
    space.add([command(id)], Point { x: id % 300 * 100, y: id / 300 * 100 })
  }

  space
}

fn deep_nest() -> Workspace {
  var block = command(0)
  for id in 1..depth { block = command(id).holding(1, [block]) }

  var space = Workspace()
  space.add([block], Point { x: 0, y: 0 })
  space
}

fn number(id: BlockId) -> Block {
  label = Extent { width: 20, height: 16 }
  Block(id, Shape { name: "number", form: :value("number"), parts: [:label("10", label)] })
}

// One long stack, in which block `id` has the default `size + id`.
fn filled_in() -> Workspace {
  move = Shape { name: "move", form: :command, parts: [:socket(:any_type)] }
  var blocks = List<Block>()
  for id in 0..size {
    blocks.push(Block(id, move).with_default(0, number(size + id)))
  }

  var space = Workspace()
  space.add(blocks, Point { x: 0, y: 0 })
  space
}

// Replaces the very last default, types in it, and drags its owner away by it.
fn edit_a_default(name: Str, take space: Workspace) {
  owner = size - 1
  id = 2 * size

  began = Clock.monotonic()
  previous = space.set_default(owner, 0, number(id))
  space.set_label(id, 0, "1000", Extent { width: 50, height: 16 })
  edited = Clock.monotonic()
  space.start_drag(id, Point { x: 0, y: 0 })
  space.drag_to(Point { x: 500, y: 0 })
  space.drop()
  ended = Clock.monotonic()

  is_right = previous?.id == size + owner
    and space.stacks.map(stack => stack.blocks[0].id) == [0, owner]
    and space.scene().block(id)?.bounds.width == 66
  if not is_right { fail WrongDrop { workspace: name } }

  Console.print("{name}: set and type {edited - began}, drag {ended - edited}")
}

// Drops a cap below block 0, which bumps whatever follows that block.
fn drop_a_cap(name: Str, take space: Workspace) {
  origin = Point { x: -500, y: -500 }
  space.add([Block(held_id, Shape { name: "stop", form: :cap, parts: [] })], origin)
  before = space.scene()
  goal = before.block(0)?.bounds else fail WrongDrop { workspace: name }

  began = Clock.monotonic()
  space.start_drag(held_id, origin)
  lifted = Clock.monotonic()
  for x in reverse 0..100 { space.drag_to(Point { x: goal.x - x, y: goal.bottom() }) }
  moved = Clock.monotonic()
  marker = space.scene().marker
  shown = Clock.monotonic()
  dropped = space.drop()
  ended = Clock.monotonic()

  is_right = dropped.connection == Connection.below(0)
    and marker?.connection == dropped.connection
    and space.scene().blocks.size == before.blocks.size
  if not is_right { fail WrongDrop { workspace: name } }

  Console.print("{name}: lift {lifted - began}, move {(moved - lifted) / 100}")
  Console.print("  scene {shown - moved}, drop {ended - shown}")
}

fn main() {
  drop_a_cap("one stack of {size}", one_long_stack())
  drop_a_cap("{size} stacks", many_stacks())
  drop_a_cap("nested {depth} deep", deep_nest())
  drop_a_cap("{size} with defaults", filled_in())
  edit_a_default("{size} with defaults", filled_in())
}
