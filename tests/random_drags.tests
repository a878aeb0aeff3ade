// Plays long sessions of drags and edits, and compares every answer with the model.

import random
import snap_blocks {
  Block, BlockId, Connection, Displaced, Dropped, Extent, Options, Part, Point, Scene, Style,
  Workspace,
}
import ./kit {
  at, corner_of, forever, grab, if_else, label, make, move, number, plus, repeat, say, socket,
  split_off, start, step, stop, truth,
}
import ./model { Model, ModelDrag, distance, model_of }
import ./placement { check_bump, check_stacks, check_taken_out }

const block_count = 20

fn random_block(id: BlockId, edit rng: random.Rng) -> Block {
  kinds = [
    start(id),
    step(id),
    stop(id),
    move(id),
    say(id),
    repeat(id),
    forever(id),
    if_else(id),
    number(id),
    truth(id),
    plus(id),
    make(id, :hat, [label(30), :mouth]),
    make(id, :value("boolean"), [socket("number"), :line_break, socket("boolean"), :mouth]),
  ]

  kinds[rng.below(kinds.size)]
}

fn scattered_blocks(edit rng: random.Rng, options: Options) -> Workspace {
  var space = Workspace(options)
  for id in 0..block_count {
    space.add([random_block(id, edit rng)], at(rng.below(400), rng.below(400)))
  }

  space
}

// Builds a stack that fits in `holder`, or a loose one. Most of its sockets and mouths are filled.
fn random_stack(holder: Part?, depth: Int, edit ids: Int, edit rng: random.Rng) -> List<Block> {
  var blocks = List<Block>()
  for _ in 0..6 {
    var block = random_block(ids, edit rng)
    ids += 1
    fits = if blocks.last() is some(last) {
      last.shape.form.joins_below() and block.shape.form.joins_above()
    } else {
      holder?.admits(block.shape.form) else true
    }

    if not fits { continue }
    for i, part in copy block.shape.parts {
      if depth > 0 {
        block = block.holding(i, random_stack(part, depth - 1, edit ids, edit rng))
      }

      if part.admits(:value("number")) and rng.chance(0.3) {
        block = block.with_default(i, number(ids))
        ids += 1
      }
    }

    blocks.push(block)
  }

  blocks
}

fn scattered_scripts(edit rng: random.Rng, options: Options) -> Workspace {
  var space = Workspace(options), ids = 0
  for _ in 0..4 {
    space.add(random_stack(none, 3, edit ids, edit rng), at(rng.below(400), rng.below(400)))
  }

  space
}

// Lays scripts over one another on a grid, so that many connections line up at or near one spot.
fn piled_scripts(edit rng: random.Rng, options: Options) -> Workspace {
  var space = Workspace(options), ids = 0
  for _ in 0..5 {
    corner = at(4 * rng.below(3), 40 * rng.below(3))
    space.add(random_stack(none, 1, edit ids, edit rng), corner)
  }

  space
}

// Drags one block past a few connections and drops it.
fn drag_at_random(edit space: Workspace, edit rng: random.Rng) -> Dropped {
  var model = model_of(space.stacks)
  pressed = random_showing(model, edit rng)
  held = model.owner(pressed)
  (rest, lifted) = split_off(space, held)

  var drag = model.start_drag(held, corner_of(space, held), rest, lifted)
  space.start_drag(pressed, drag.began)
  for _ in 0..rng.below(6) {
    drag.move_to(random_move(drag, edit rng))
    expect space.drag_to(drag.corner) == drag.previewed
  }

  drop_and_check(edit space, edit model, drag, rest)
}

// Chooses a block or a default that can be pressed.
fn random_showing(model: Model, edit rng: random.Rng) -> BlockId {
  rng.choice(model.shapes.keys().filter(id => not model.is_hidden(id)))
    else panic("there are blocks")
}

// Aims at a connection, at where the drag began or at where it is now, and usually misses a little.
fn random_move(drag: ModelDrag, edit rng: random.Rng) -> Point {
  aim = if rng.chance(0.5) {
    rng.choice(drag.points.values()) else drag.corner
  } else if rng.chance(0.3) {
    drag.began
  } else {
    drag.corner
  }

  miss = at(rng.between(-20, 20), rng.between(-20, 20))
  if rng.chance(0.2) { aim } else { aim.plus(miss) }
}

// Drops the held blocks on the workspace and in the model. `rest` is the workspace without them.
fn drop_and_check(
  edit space: Workspace,
  edit model: Model,
  drag: ModelDrag,
  rest: Workspace,
) -> Dropped {
  shown = space.scene()
  dropped = space.drop()
  displaced = if drag.previewed is some(joined) { model.join(drag.held, joined) } else { none }

  expect dropped.connection == drag.previewed and dropped.displaced?.block == displaced
  expect model_of(space.stacks) == model and model.everything_fits()
  expect drag.previewed is not none or corner_of(space, drag.held) == drag.corner
  check_as_shown(shown, space.scene(), dropped)
  check_stacks(rest, space, drag.held, dropped)
  check_defaults(space.scene(), model)
  if dropped.displaced is some(other) { check_fate(rest, space, model, other) }
  dropped
}

// A displaced block is where its fate says.
fn check_fate(rest: Workspace, after: Workspace, model: Model, other: Displaced) {
  match other.fate {
    :reattached(home) => expect model.connection_of(other.block) == home and not other.is_crowded
    :bumped(point) => {
      expect corner_of(after, other.block) == point
      slide = point.minus(corner_of(rest, other.block))
      expect 0 <= slide.x <= after.options.bump_range and 0 <= slide.y <= after.options.bump_range
      check_bump(rest, after, other.block, other.is_crowded)
    }
  }
}

fn check_as_shown(shown: Scene, after: Scene, dropped: Dropped) {
  expect shown.marker?.connection == dropped.connection
  expect shown.marker?.displaced == dropped.displaced

  promised = shown.blocks.filter(block => shown.marker is none or block.role is not :held)
  expect promised.map(block => (block.id, block.bounds, block.is_default))
    == after.blocks.map(block => (block.id, block.bounds, block.is_default))
}

// Everything is drawn once but the hidden defaults, and a showing default fills its socket.
fn check_defaults(scene: Scene, model: Model) {
  expect scene.blocks.map(block => block.id).sorted()
    == model.shapes.keys().filter(id => not model.is_hidden(id)).sorted()

  for block in scene.blocks {
    expect block.is_default == model.defaults.has(block.id)
    expect block.shape.parts == model.shapes[block.id].parts
    if model.defaults.get(block.id) is some(:in_part(owner, part)) {
      expect scene.block(owner)?.parts[part] == block.bounds
    }
  }
}

// Tries to set or clear a default, which is often refused, and then types in one.
fn edit_at_random(edit space: Workspace, edit rng: random.Rng) {
  var model = model_of(space.stacks)
  places = space.stacks.map(stack => (stack.blocks[0].id, stack.at))
  owner = rng.below(block_count + 2)
  part = rng.below(3)
  previous = model.default_of(:in_part(owner, part))
  id = if rng.chance(0.3) { previous else 0 } else { rng.below(3 * block_count) }
  kinds: List<Block?> = [number(id), number(id), truth(id), plus(id), none]
  default = kinds[rng.below(kinds.size)]

  if model.set_default(owner, part, default) {
    expect space.set_default(owner, part, default)?.id == previous
  } else {
    expect space.set_default(owner, part, default) fails _
  }

  if rng.choice(model.defaults.keys()) is some(typed) {
    extent = Extent { width: rng.below(120), height: rng.below(120) }
    space.set_label(typed, 0, "typed", extent)
    model.shapes[typed].parts[0] = :label("typed", extent)

    expect space.remove(typed) fails :is_default(_)
    if model.is_hidden(typed) {
      expect space.start_drag(typed, at(0, 0)) fails :hidden_default(_)
    }
  }

  expect model_of(space.stacks) == model
  expect space.stacks.map(stack => (stack.blocks[0].id, stack.at)) == places
  check_defaults(space.scene(), model)
}

// Takes out a block and adds it again somewhere else. Returns what became of the blocks around it.
fn take_out_at_random(edit space: Workspace, edit rng: random.Rng) -> Text {
  before = copy space
  var model = model_of(space.stacks)
  if rng.choice(model.defaults.keys()) is some(default) {
    expect space.take_out(default) fails :is_default(_)
  }

  id = rng.choice(model.links.keys()) else panic("there are blocks")
  links = copy model.links
  (gone, leftovers) = model.take_out(id)
  taken = space.take_out(id)

  expect model_of(space.stacks) == model and model.everything_fits()
  expect taken.bumped.map(each => each.block) == leftovers
  check_taken_out(before, space, id, taken.bumped)
  check_defaults(space.scene(), model)

  space.add([taken.block], at(rng.below(400), rng.below(400)))
  expect model_of(space.stacks.last_items(1)) == gone

  has_heir = model.links.any((each, link) => {
    links[each] is :in_part(holder, _)
      and holder == id
      and link == links[id]
      and not leftovers.has(each)
  })

  form = if taken.block.shape.form is :value(_) { "value" } else { "command" }
  bumps = if leftovers.any(each => links[each] == :under(id)) {
    "those below"
  } else {
    ["nothing", "one", "several"][min(leftovers.size, 2)]
  }

  "{form} {if has_heir { "with" } else { "without" }} an heir bumps {bumps}"
}

test "random drags agree with the model" (
  seed: u64,
  reach: u8,
  switch_margin: u8,
  bump_gap: u8,
  bump_range: u8,
) {
  var rng = random.new(seed)
  var space =
    scattered_blocks(edit rng, Options { reach, switch_margin, bump_gap: bump_gap / 4, bump_range })
  for _ in 0..25 { _ = drag_at_random(edit space, edit rng) }
}

test "random drags agree with the model in any style" (seed: u64, style: Style) {
  var rng = random.new(seed)
  var space = scattered_blocks(edit rng, Options { style })
  for _ in 0..25 { _ = drag_at_random(edit space, edit rng) }
}

test "random drags among piled scripts agree with the model" (
  seed: u64,
  reach: u8,
  switch_margin: u8,
) {
  var rng = random.new(seed)
  var space = piled_scripts(edit rng, Options { reach, switch_margin: switch_margin % 24 })
  for _ in 0..10 { _ = drag_at_random(edit space, edit rng) }
}

test "random drags and changes of default agree with the model" (seed: u64, style: Style) {
  var rng = random.new(seed)
  var space =
    scattered_blocks(edit rng, if rng.chance(0.5) { Options { style } } else { Options {} })
  for _ in 0..40 { edit_at_random(edit space, edit rng) }
  for _ in 0..15 {
    _ = drag_at_random(edit space, edit rng)
    edit_at_random(edit space, edit rng)
  }
}

test "long sessions with defaults agree with the model, and give a value every kind of fate" {
  var seen = Set<Text>()
  for seed in 0..10 {
    var rng = random.new(u64(seed))
    var space = scattered_blocks(edit rng, Options {})
    for _ in 0..200 {
      edit_at_random(edit space, edit rng)
      dropped = drag_at_random(edit space, edit rng)
      other = dropped.displaced else continue

      model = model_of(space.stacks)
      if model.shapes[other.block].form is not :value(_) { continue }
      is_covering = model.default_of(model.links[other.block]) is not none
      seen.add(if is_covering { "covering" } else { kind_of(dropped) })
    }
  }

  expect seen.keys().sorted() == ["covering", "inside, bumped", "inside, inside"]
}

test "long sessions agree with the model, and meet every kind of connection and fate" {
  var seen = Set<Text>()
  for seed in 0..10 {
    var rng = random.new(u64(seed))
    var space = scattered_blocks(edit rng, Options {})
    for _ in 0..200 { seen.add(kind_of(drag_at_random(edit space, edit rng))) }
  }

  expect seen.keys().sorted() == [
    "above, below", "around, inside", "below", "below, below", "below, bumped", "below, inside",
    "inside", "inside, below", "inside, bumped", "inside, inside", "loose",
  ]
}

test "taking out random blocks between drags agrees with the model" (
  seed: u64,
  style: Style,
  bump_gap: u8,
  bump_range: u8,
) {
  var rng = random.new(seed)
  options = if rng.chance(0.5) { Options { style, bump_gap, bump_range } } else { Options {} }
  var space = scattered_scripts(edit rng, options)
  for _ in 0..3 {
    for _ in 0..3 { _ = take_out_at_random(edit space, edit rng) }
    _ = drag_at_random(edit space, edit rng)
  }
}

test "taking scripts apart agrees with the model, and meets every kind of heir and leftover" {
  var seen = Set<Text>()
  for seed in 0..100 {
    var rng = random.new(u64(seed))
    var space = scattered_scripts(edit rng, Options {})
    for _ in 0..20 { seen.add(take_out_at_random(edit space, edit rng)) }
  }

  expect seen.keys().sorted() == [
    "command with an heir bumps nothing",
    "command with an heir bumps one",
    "command with an heir bumps those below",
    "command without an heir bumps nothing",
    "value with an heir bumps nothing",
    "value with an heir bumps one",
    "value with an heir bumps several",
    "value without an heir bumps nothing",
    "value without an heir bumps one",
    "value without an heir bumps several",
  ]
}

test "a click on any block changes no connection, however the hand shakes" (
  seed: u64,
  reach: u8,
  switch_margin: u8,
) {
  var rng = random.new(seed)
  var space = scattered_scripts(edit rng, Options { reach, switch_margin })
  before = model_of(space.stacks)
  margin = Int(switch_margin)

  for _ in 0..20 {
    pressed = random_showing(before, edit rng)
    pointer = at(rng.below(400), rng.below(400))
    space.start_drag(pressed, pointer)
    for _ in 0..rng.below(5) {
      shake = at(rng.between(-margin, margin), rng.between(-margin, margin))
      if distance(shake, at(0, 0)) <= F64(margin) { space.drag_to(pointer.plus(shake)) }
    }

    space.drop()
    expect model_of(space.stacks) == before
  }
}

// Says whether moving to `aim` previews this connection, after coming from each of those points.
fn always_previews(
  edit space: Workspace,
  connection: Connection,
  aim: Point,
  from: [Point],
) -> Bool {
  for point in from {
    space.drag_to(point)
    if space.drag_to(aim) != connection { return false }
  }

  true
}

test "with reach to spare, each connection that fits has a point that previews it from any side" (
  seed: u64,
  switch_margin: u8,
) {
  var rng = random.new(seed)
  margin = switch_margin % 8
  var space = piled_scripts(edit rng, Options { reach: 2000, switch_margin: margin })
  var model = model_of(space.stacks)
  held = rng.choice(model.links.keys()) else panic("there are blocks")
  (rest, lifted) = split_off(space, held)
  model.lift(held)

  grab(edit space, held)
  for connection, point in model.offers(held, rest.scene(), lifted) {
    var is_reached = false
    for x in point.x..=point.x + space.options.reach {
      aim = at(x, point.y)
      from = [at(-5000, 0), at(-9, 0), at(9, 0), at(0, -9), at(0, 9)].map(side => aim.plus(side))
      is_reached = always_previews(edit space, connection, aim, from)
      if is_reached { break }
    }

    expect is_reached
  }
}

fn kind_of(dropped: Dropped) -> Text {
  joined = name_of(dropped.connection else return "loose")
  match dropped.displaced?.fate {
    none => joined
    some(:bumped(_)) => "{joined}, bumped"
    some(:reattached(home)) => "{joined}, {name_of(home)}"
  }
}

fn name_of(connection: Connection) -> Text { "{connection}".cut('(').0 }
