// Lists the connections that the held blocks fit, and where each one is.

import ./block { Block, drawn, is_chain }
import ./connection { Connection }
import ./geometry { Point, Rect }
import ./layout { Placed, bounds_of, lay_out }
import ./outline { Style }
import ./shape { Form }
import ./stack { Stack }

pub data Target {
  connection: Connection,

  // The position of the connection's stack, from back to front.
  stack: Size,

  // Where the held blocks' top left corner is when they line up with the connection exactly.
  point: Point,

  room: Room = :not_sought,

  // Where the joined stack's corner moves to, if the held blocks go on top of it or around it. That
  // keeps the blocks that were already there still.
  new_corner: Point? = none,
}

// How `spread` got on when it looked for a point of the target's own.
pub type Room =
  | not_sought  // The target hasn't had its turn yet.
  | found       // No other target that found room is within the switch margin of its point.
  | not_found   // Every point in reach was crowded, so it kept the one where it lines up.

// Only blocks that go on top of a stack, or around it, may move its corner.
pub spec fn Target.is_valid(self) -> Bool {
  @new_corner is none or @connection is :above(_) | :around(_, _)
}

// What matters about the held blocks when looking for connections.
data Plug {
  first: Form,
  last: Form,
  bounds: Rect,

  // The first block's empty mouths, relative to its corner.
  empty_mouths: List<(Size, Rect)>,
}

spec fn Plug.describes(self, held: [Block]) -> Bool {
  first = held.first() else return false
  @first == first.shape.form and @last == held[held.size - 1].shape.form and every part: Size {
    @empty_mouths.any(mouth => mouth.0 == part)
      == (first.shape.parts.get(part) is some(:mouth) and first.contents[part].is_empty())
  }
}

fn Plug.new(held: [Block], style: Style) -> Plug {
  require not held.is_empty()
  claim result.describes(held)

  placed = lay_out(held, Point { x: 0, y: 0 }, style)
  var empty_mouths = List<(Size, Rect)>()
  for i, part in held[0].shape.parts {
    if part is :mouth and held[0].contents[i].is_empty() {
      empty_mouths.push((i, placed[0].parts[i]))
    }
  }

  Plug {
    first: held[0].shape.form,
    last: held[held.size - 1].shape.form,
    bounds: bounds_of(placed),
    empty_mouths,
  }
}

pub spec fn offers(targets: [Target], connection: Connection) -> Bool {
  targets.any(target => target.connection == connection)
}

// The targets are in the order that their blocks are drawn. They're measured without the insertion
// marker, or else showing one could move its own target away.
pub fn find_targets(stacks: [Stack], held: [Block], style: Style) -> List<Target> {
  require not held.is_empty()
  proved require is_chain(held)
  claim every target in result { target.is_valid() and target.room is :not_sought }

  // Every connection that fits is offered, and no other.
  claim every connection: Connection {
    offers(result, connection) == connection.is_open(stacks, held)
  }

  plug = Plug(held, style)
  var targets = List<Target>()
  for index, stack in stacks {
    spec earlier = targets
    for i, block in lay_out(stack.blocks, stack.at, style) {
      invariant every connection: Connection {
        offers(targets, connection)
          == (offers(earlier, connection)
            or connection.is_open_among(drawn(stack.blocks, false)[..i], held))
      }

      add_targets(edit targets, block, index, starts_stack: i == 0, plug: plug)
    }
  }

  targets
}

fn add_targets(
  edit targets: List<Target>,
  block: Placed,
  stack: Size,
  starts_stack: Bool,
  plug: Plug,
) {
  proved require every target in targets { target.is_valid() and target.room is :not_sought }
  claim every target in targets { target.is_valid() and target.room is :not_sought }
  claim every held: List<Block> {
    if plug.describes(held) and is_chain(held) {
      every connection: Connection {
        offers(targets, connection)
          == (offers(old targets, connection)
            or (connection.block() == block.id
              and connection.fits(block.shape, starts_stack, held)))
      }
    }
  }

  Point { x, y } = block.bounds.corner()

  if starts_stack and plug.last.joins_below() and block.shape.form.joins_above() {
    point = Point { x, y: y - plug.bounds.height }
    targets.push(Target { connection: :above(block.id), stack, point, new_corner: point })
  }

  // A hat can wrap a whole stack, but can't take the place of a block that hangs from another.
  can_take_place = plug.first.joins_above() or (starts_stack and plug.first is :hat)
  if can_take_place and block.shape.form.joins_above() {
    spec before_wraps = targets
    for done, (mouth, rect) in plug.empty_mouths {
      invariant every connection: Connection {
        offers(targets, connection)
          == (offers(before_wraps, connection)
            or plug.empty_mouths[..done].any(each => connection == :around(block.id, each.0)))
      }

      // The target is half a mouth lower than where the corners meet. Otherwise, wrapping a loop's
      // contents would be at the very same point as going above that loop, and hide it.
      corner = Point { x: x - rect.x, y: y - rect.y }
      targets.push(Target {
        connection: :around(block.id, mouth),
        stack,
        point: Point { ..corner, y: corner.y + rect.height / 2 },
        new_corner: if starts_stack { corner } else { none },
      })
    }
  }

  spec before_parts = targets
  for i, part in block.shape.parts {
    invariant every connection: Connection {
      offers(targets, connection)
        == (offers(before_parts, connection)
          or (connection is :inside(id, n)
            and id == block.id
            and n < i
            and block.shape.parts[n].admits(plug.first)))
    }

    if not part.admits(plug.first) { continue }

    // A value lines up by the middle of its left edge, since it needn't be as tall as the socket.
    rect = block.parts[i]
    rise = if part is :socket(_) { plug.bounds.height / 2 - rect.height / 2 } else { 0 }
    targets.push(Target {
      connection: :inside(block.id, i),
      stack,
      point: Point { x: rect.x, y: rect.y - rise },
    })
  }

  if block.shape.form.joins_below() and plug.first.joins_above() {
    targets.push(Target {
      connection: :below(block.id),
      stack,
      point: Point { x, y: block.bounds.bottom() },
    })
  }
}
