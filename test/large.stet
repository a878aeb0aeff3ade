// Drags blocks on very large workspaces, checks where they land, and prints how long each call
// took.

import snap_blocks { Block, BlockId, Connection, Extent, Point, Shape, Workspace }

const size = 100_000
const depth = 2_000
const held_id = -1

data WrongDrop { workspace: Text }

fn command(id: BlockId) -> Block {
  label = Extent { width: 60, height: 16 }
  Block(id, Shape { name: "repeat", form: :command, parts: [:label("repeat", label), :mouth] })
}

fn one_long_stack() -> Workspace {
  var space = Workspace()
  space.add(List.filled_by(size, id => command(id)), Point { x: 0, y: 0 })
  space
}

fn many_stacks() -> Workspace {
  var space = Workspace()
  for id in 0..size {
    space.add([command(id)], Point { x: id % 300 * 100, y: id / 300 * 100 })
  }

  space
}

fn deep_nest() -> Workspace {
  var block = command(0)
  for id in 1..depth { block = command(id).holding(1, [block]) }

  var space = Workspace()
  space.add([block], Point { x: 0, y: 0 })
  space
}

// Drops a cap below block 0, which bumps whatever follows that block.
fn drop_a_cap(name: Str, take space: Workspace) {
  origin = Point { x: -500, y: -500 }
  space.add([Block(held_id, Shape { name: "stop", form: :cap, parts: [] })], origin)
  before = space.scene()
  goal = before.block(0)?.bounds else fail WrongDrop { workspace: name }

  began = Clock.monotonic()
  space.start_drag(held_id, origin)
  lifted = Clock.monotonic()
  for x in reverse 0..100 { space.drag_to(Point { x: goal.x - x, y: goal.bottom() }) }
  moved = Clock.monotonic()
  marker = space.scene().marker
  shown = Clock.monotonic()
  dropped = space.drop()
  ended = Clock.monotonic()

  is_right = dropped.connection == Connection.below(0)
    and marker?.connection == dropped.connection
    and space.scene().blocks.size == before.blocks.size
  if not is_right { fail WrongDrop { workspace: name } }

  Console.print("{name}: lift {lifted - began}, move {(moved - lifted) / 100}")
  Console.print("  scene {shown - moved}, drop {ended - shown}")
}

fn main() {
  drop_a_cap("one stack of {size}", one_long_stack())
  drop_a_cap("{size} stacks", many_stacks())
  drop_a_cap("nested {depth} deep", deep_nest())
}
