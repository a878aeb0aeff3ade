// Connections that would line up at the same spot get points of their own.

import random
import snap_blocks {
  Block, BlockId, Connection, Displaced, Dropped, Options, Point, Style, Workspace,
}
import ./generators { piled_scripts }
import ./kit {
  at, choice, corner_of, corners, dragging, far_away, grab, label, make, move, number, outlines,
  plus, preview_from_afar, repeat, socket, split_off, step, workspace_of,
}
import ./model { model_of }

// Each plus is in the first socket of the one before, and the last holds a number.
fn pluses(count: Int, id: BlockId, label_height: u8) -> Block {
  if count == 0 { return make(id, :value("number"), [label(20, label_height)]) }

  make(id, :value("number"), [socket("number"), label(10, label_height), socket("number")])
    .holding(0, [pluses(count - 1, id + 1, label_height)])
}

// Step 1 has loop 2 below it, which holds step 3. Block 9 is a "repeat until" with a condition.
fn until_over_a_loop(plus_count: Int, label_height: u8) -> Workspace {
  word = label(40, label_height)
  inner = make(2, :command, [word, :mouth]).holding(1, [make(3, :command, [word])])
  until = make(9, :command, [word, socket("number"), :mouth])
    .holding(1, [pluses(plus_count, 10, label_height)])
  dragging([until], [([make(1, :command, [word]), inner], at(0, 0))])
}

test "a loop with a tall condition can go above another loop, or around that one's step" {
  var space = until_over_a_loop(2, 20)
  expect preview_from_afar(edit space, at(13, 40)) == :around(3, 2)
  expect preview_from_afar(edit space, at(0, 40)) == :below(1)

  space.drop()
  expect space.stacks.map(stack => stack.blocks.map(block => block.id)) == [[1, 9, 2]]
}

test "lining up a loop's top inserts it, whichever way it came" {
  (plus_count, from, stride) = each((2, 140, -1), (3, -60, 1))
  var space = until_over_a_loop(plus_count, 16)
  for done in 0..100 { space.drag_to(at(0, from + done * stride)) }
  expect space.drag_to(at(0, 40)) == :below(1)
}

test "either mouth of a choice can wrap, and the blocks land as if its point hadn't moved" {
  script: List<Block> = [move(1).holding(1, [pluses(4, 10, 16)]), step(2)]
  var space = dragging([choice(9, [], [])], [(script, at(0, 0))])
  expect preview_from_afar(edit space, at(-16, -28)) == :around(1, 1)
  expect preview_from_afar(edit space, at(-3, -28)) == :around(2, 3)

  space.drop()
  expect corners(space) == [at(0, 0)] and corner_of(space, 9).x == 0
}

test "a value can replace an expression that starts with a socket, or just its operand" {
  script: List<Block> = [move(1).holding(1, [plus(3).holding(0, [number(2)])])]
  var space = dragging([number(9)], [(script, at(0, 0))], Options { style: Style { padding_x: 0 } })
  expect preview_from_afar(edit space, at(59, 8)) == :inside(3, 0)
  expect preview_from_afar(edit space, at(46, 8)) == :inside(1, 1)
  expect space.drop().displaced
    == Displaced { block: 3, fate: :bumped(at(94, 4)), is_crowded: false }
}

test "of two connections in the same place, the one in front is chosen" {
  var space = dragging([step(9)], [([step(1)], at(0, 0)), ([step(2)], at(0, 0))])
  expect space.drag_to(at(0, 40)) == :below(2)
}

test "a step that fits exactly between two stacks can join either" {
  var space = dragging([step(9)], [([step(1)], at(0, 0)), ([step(2)], at(0, 80))])
  expect preview_from_afar(edit space, at(0, 40)) == :above(2)
  expect preview_from_afar(edit space, at(13, 40)) == :below(1)

  space.drop()
  expect outlines(space) == ["2", "1 9"] and corner_of(space, 9) == at(0, 40)
}

test "a point moves if it's just the margin from another, and not if it's any farther" {
  (x, on_left, on_right) = each((6, 2, 1), (7, 1, 2))
  var space = dragging([step(9)], [([step(1)], at(0, 0)), ([step(2)], at(x, 0))])
  expect preview_from_afar(edit space, at(0, 40)) == :below(on_left)
  expect preview_from_afar(edit space, at(13, 40)) == :below(on_right)
}

// Steps 1 to `count` are added in that order at the origin, and step 9 is being dragged.
fn over_a_pile(count: Size, options: Options = Options {}) -> Workspace {
  dragging([step(9)], List.filled_by(count, i => ([step(i + 1)], at(0, 0))), options)
}

test "the front stacks get their points first, until there's no room within the reach" {
  var space = over_a_pile(4)
  (x, id) = each((0, 4), (13, 3), (26, 2), (39, 2))
  expect preview_from_afar(edit space, at(x, 40)) == :below(id)
}

test "a point moves as far as the reach, and no farther" {
  (reach, id) = each((26, 1), (25, 2))
  var space = over_a_pile(3, Options { reach })
  expect preview_from_afar(edit space, at(26, 40)) == :below(id)
}

test "with no margin, points are one unit apart" {
  var space = over_a_pile(3, Options { switch_margin: 0 })
  for x, id in [3, 2, 1] {
    expect preview_from_afar(edit space, at(x, 40)) == :below(id)
  }
}

test "a stack that grows may cover another, which stays where it is and can still be joined" {
  var space = dragging([step(6), step(7), step(8)], [([step(1)], at(0, 0)), ([step(2)], at(0, 80))])
  space.drag_to(at(0, 40))
  expect space.drop() == Dropped { connection: :below(1), displaced: none }
  expect corner_of(space, 2) == at(0, 80) and space.scene().block_at(at(5, 85)) == 7

  space.add([step(9)], far_away)
  grab(edit space, 9)
  expect preview_from_afar(edit space, at(0, 120)) == :below(7)
  expect preview_from_afar(edit space, at(13, 120)) == :below(2)
}

test "a block that has moved away can line up with another connection where it began" {
  var space = workspace_of([[step(1), step(9)]])
  space.add([step(2)], at(0, 80))
  grab(edit space, 9)
  expect space.drag_to(at(0, 40)) == :below(1)
  expect space.drag_to(at(20, 40)) == :below(1)
  expect space.drag_to(at(1, 40)) == :below(1)
  expect space.drag_to(at(0, 40)) == :above(2)
}

test "a block's own mouth wins a tie with wrapping that block" {
  var space = dragging([repeat(9)], [([repeat(1)], at(0, 0))], Options { reach: 50 })
  expect preview_from_afar(edit space, at(0, 5)) == :around(1, 1)
  expect preview_from_afar(edit space, at(0, 6)) == :inside(1, 1)
}

// Says whether moving to `aim` previews this connection, after coming from each of those points.
fn always_previews(
  edit space: Workspace,
  connection: Connection,
  aim: Point,
  from: [Point],
) -> Bool {
  for point in from {
    space.drag_to(point)
    if space.drag_to(aim) != connection { return false }
  }

  true
}

test "with reach to spare, each connection that fits has a point that previews it from any side" (
  seed: u64,
  switch_margin: u8,
) {
  var rng = random.new(seed)
  margin = switch_margin % 8
  var space = piled_scripts(edit rng, Options { reach: 2000, switch_margin: margin })
  var model = model_of(space.stacks)
  held = rng.choice(model.links.keys()) else panic("there are blocks")
  (rest, lifted) = split_off(space, held)
  model.lift(held)

  grab(edit space, held)
  for connection, point in model.offers(held, rest.scene(), lifted) {
    var is_reached = false
    for x in point.x..=point.x + space.options.reach {
      aim = at(x, point.y)
      from = [at(-5000, 0), at(-9, 0), at(9, 0), at(0, -9), at(0, 9)].map(side => aim.plus(side))
      is_reached = always_previews(edit space, connection, aim, from)
      if is_reached { break }
    }

    expect is_reached
  }
}
