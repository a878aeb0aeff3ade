// Lists the connections that the held blocks fit, and where each one is.

import ./block { Block }
import ./connection { Connection }
import ./geometry { Point, Rect }
import ./layout { Placed, bounds_of, lay_out }
import ./outline { Style }
import ./shape { Form }
import ./stack { Stack }

pub data Target {
  connection: Connection,

  // Where the held blocks' top left corner is when they line up with the connection exactly.
  point: Point,

  // Where the joined stack's corner moves to, if the held blocks go on top of it or around it. That
  // keeps the blocks that were already there still.
  new_corner: Point? = none,
}

// What matters about the held blocks when looking for connections.
data Plug {
  first: Form,
  last: Form,
  bounds: Rect,

  // The first block's empty mouths, relative to its corner.
  empty_mouths: List<(Size, Rect)>,
}

fn Plug.new(held: [Block], style: Style) -> Plug {
  require not held.is_empty()

  placed = lay_out(held, Point { x: 0, y: 0 }, style)
  var empty_mouths = List<(Size, Rect)>()
  for i, part in held[0].shape.parts {
    if part is :mouth and held[0].contents[i].is_empty() {
      empty_mouths.push((i, placed[0].parts[i]))
    }
  }

  Plug {
    first: held[0].shape.form,
    last: held[held.size - 1].shape.form,
    bounds: bounds_of(placed),
    empty_mouths,
  }
}

// The targets are in the order that their blocks are drawn. They're measured without the insertion
// marker, or else showing one could move its own target away.
pub fn find_targets(stacks: [Stack], held: [Block], style: Style) -> List<Target> {
  require not held.is_empty()

  plug = Plug(held, style)
  var targets = List<Target>()
  for stack in stacks {
    for i, block in lay_out(stack.blocks, stack.at, style) {
      add_targets(edit targets, block, starts_stack: i == 0, plug: plug)
    }
  }

  targets
}

fn add_targets(edit targets: List<Target>, block: Placed, starts_stack: Bool, plug: Plug) {
  Point { x, y } = block.bounds.corner()

  if starts_stack and plug.last.joins_below() and block.shape.form.joins_above() {
    point = Point { x, y: y - plug.bounds.height }
    targets.push(Target { connection: :above(block.id), point, new_corner: point })
  }

  // A hat can wrap a whole stack, but can't take the place of a block that hangs from another.
  can_take_place = plug.first.joins_above() or (starts_stack and plug.first is :hat)
  if can_take_place and block.shape.form.joins_above() {
    for (mouth, rect) in plug.empty_mouths {
      // The target is half a mouth lower than where the corners meet. Otherwise, wrapping a loop's
      // contents would be at the very same point as going above that loop, and hide it.
      corner = Point { x: x - rect.x, y: y - rect.y }
      targets.push(Target {
        connection: :around(block.id, mouth),
        point: Point { ..corner, y: corner.y + rect.height / 2 },
        new_corner: if starts_stack { corner } else { none },
      })
    }
  }

  for i, part in block.shape.parts {
    if not part.admits(plug.first) { continue }

    // A value lines up by the middle of its left edge, since it needn't be as tall as the socket.
    rect = block.parts[i]
    rise = if part is :socket(_) { plug.bounds.height / 2 - rect.height / 2 } else { 0 }
    targets.push(Target {
      connection: :inside(block.id, i),
      point: Point { x: rect.x, y: rect.y - rise },
    })
  }

  if block.shape.form.joins_below() and plug.first.joins_above() {
    targets.push(Target {
      connection: :below(block.id),
      point: Point { x, y: block.bounds.bottom() },
    })
  }
}
