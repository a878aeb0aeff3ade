// Lists the connections that the held blocks fit, and where each one is.

import ./block { Block, drawn, is_chain }
import ./connection { Connection }
import ./geometry { Point, Rect }
import ./layout { Placed, bounds_of, lay_out }
import ./outline { Style }
import ./shape { Form }
import ./stack { Stack }

pub data Target {
  connection: Connection,

  // The position of the connection's stack, from back to front.
  stack: Size,

  // Where the held blocks' top left corner is when they line up with the connection exactly.
  // `spread` may move it to the right, away from other targets.
  point: Point,

  room: Room = :not_sought,

  // Where the joined stack's corner moves to, if the held blocks go on top of it or around it. That
  // keeps the blocks that were already there still.
  new_corner: Point? = none,
}

// How `spread` got on when it looked for a point of the target's own.
pub type Room =
  | not_sought  // The target hasn't had its turn yet.
  | found       // No other target that found room is within the switch margin of its point.
  | not_found   // Every point in reach was crowded, so it kept the one where it lines up.

// Only blocks that go on top of a stack, or around it, may move its corner.
pub spec fn Target.is_valid(self) -> Bool {
  @new_corner is none or @connection is :above(_) | :around(_, _)
}

// What matters about the held blocks when looking for connections.
data Plug {
  first: Form,
  last: Form,
  bounds: Rect,

  // The first block's empty mouths, relative to its corner.
  empty_mouths: List<(Size, Rect)>,
}

spec fn Plug.describes(self, held: [Block]) -> Bool {
  first = held.first() else return false
  @first == first.shape.form and @last == held[held.size - 1].shape.form and every part: Size {
    @empty_mouths.any(mouth => mouth.0 == part)
      == (first.shape.parts.get(part) is some(:mouth) and first.contents[part].is_empty())
  }
}

fn Plug.new(held: [Block], style: Style) -> Plug {
  require not held.is_empty()
  claim result.describes(held)

  placed = lay_out(held, Point { x: 0, y: 0 }, style)
  var empty_mouths = List<(Size, Rect)>()
  for i, part in held[0].shape.parts {
    if part is :mouth and held[0].contents[i].is_empty() {
      empty_mouths.push((i, placed[0].parts[i]))
    }
  }

  Plug {
    first: held[0].shape.form,
    last: held[held.size - 1].shape.form,
    bounds: bounds_of(placed),
    empty_mouths,
  }
}

pub spec fn offers(targets: [Target], connection: Connection) -> Bool {
  targets.any(target => target.connection == connection)
}

// The targets are in the order that their blocks are drawn. They're measured without the insertion
// marker, or else showing one could move its own target away.
pub fn find_targets(stacks: [Stack], held: [Block], style: Style) -> List<Target> {
  require not held.is_empty()
  proved require is_chain(held)
  claim every target in result { target.is_valid() and target.room is :not_sought }

  // Every connection that fits is offered, and no other.
  claim every connection: Connection {
    offers(result, connection) == connection.is_open(stacks, held)
  }

  plug = Plug(held, style)
  var targets = List<Target>()
  for index, stack in stacks {
    spec earlier = targets
    for i, block in lay_out(stack.blocks, stack.at, style) {
      invariant every connection: Connection {
        offers(targets, connection)
          == (offers(earlier, connection)
            or connection.is_open_among(drawn(stack.blocks, false)[..i], held))
      }

      add_targets(edit targets, block, index, starts_stack: i == 0, plug: plug)
    }
  }

  targets
}

// Adds the targets on one block. Their order decides ties, and which of them get their points
// first.
fn add_targets(
  edit targets: List<Target>,
  block: Placed,
  stack: Size,
  starts_stack: Bool,
  plug: Plug,
) {
  proved require every target in targets { target.is_valid() and target.room is :not_sought }
  claim every target in targets { target.is_valid() and target.room is :not_sought }
  claim every held: List<Block> {
    if plug.describes(held) and is_chain(held) {
      every connection: Connection {
        offers(targets, connection)
          == (offers(old targets, connection)
            or (connection.block() == block.id
              and connection.fits(block.shape, starts_stack, held)))
      }
    }
  }

  if starts_stack { add_above(edit targets, block, stack, plug) }
  add_around(edit targets, block, stack, starts_stack, plug)
  add_inside(edit targets, block, stack, plug)
  add_below(edit targets, block, stack, plug)
}

// The bottom of the held blocks lines up with the top of the stack that `block` starts.
fn add_above(edit targets: List<Target>, block: Placed, stack: Size, plug: Plug) {
  if not (plug.last.joins_below() and block.shape.form.joins_above()) { return }

  point = Point { x: block.bounds.x, y: block.bounds.y - plug.bounds.height }
  targets.push(Target { connection: :above(block.id), stack, point, new_corner: point })
}

// Each empty mouth lines up half its height below the block's corner. If the corners had to meet,
// wrapping a loop's contents would line up at the same spot as going above that loop, and `spread`
// would have to move it aside. This way the person chooses between them by moving up or down.
fn add_around(
  edit targets: List<Target>,
  block: Placed,
  stack: Size,
  starts_stack: Bool,
  plug: Plug,
) {
  // A hat can wrap a whole stack, but can't take the place of a block that hangs from another.
  can_take_place = plug.first.joins_above() or (starts_stack and plug.first is :hat)
  if not (can_take_place and block.shape.form.joins_above()) { return }

  for done, (mouth, rect) in plug.empty_mouths {
    invariant every connection: Connection {
      offers(targets, connection)
        == (offers(old targets, connection)
          or plug.empty_mouths[..done].any(each => connection == :around(block.id, each.0)))
    }

    corner = block.bounds.corner().minus(rect.corner())
    targets.push(Target {
      connection: :around(block.id, mouth),
      stack,
      point: Point { ..corner, y: corner.y + rect.height / 2 },
      new_corner: if starts_stack { corner } else { none },
    })
  }
}

// A command lines up with a mouth by its corner. A value lines up by the middle of its left edge,
// since it needn't be as tall as the socket.
fn add_inside(edit targets: List<Target>, block: Placed, stack: Size, plug: Plug) {
  for i, part in block.shape.parts {
    invariant every connection: Connection {
      offers(targets, connection)
        == (offers(old targets, connection)
          or (connection is :inside(id, n)
            and id == block.id
            and n < i
            and block.shape.parts[n].admits(plug.first)))
    }

    if not part.admits(plug.first) { continue }

    rect = block.parts[i]
    rise = if part is :socket(_) { plug.bounds.height / 2 - rect.height / 2 } else { 0 }
    point = Point { x: rect.x, y: rect.y - rise }
    targets.push(Target { connection: :inside(block.id, i), stack, point })
  }
}

// The top of the held blocks lines up with the bottom of `block`.
fn add_below(edit targets: List<Target>, block: Placed, stack: Size, plug: Plug) {
  if not (block.shape.form.joins_below() and plug.first.joins_above()) { return }

  point = Point { x: block.bounds.x, y: block.bounds.bottom() }
  targets.push(Target { connection: :below(block.id), stack, point })
}
