// Plays long sessions of drags, and compares every preview and drop with the model.

import random
import snap_blocks { BlockId, Connection, Dropped, Options, Point, Scene, Style, Workspace }
import ./kit {
  at, corner_of, forever, if_else, label, make, move, number, plus, repeat, say, socket, start,
  step, stop, truth,
}
import ./model { model_of }
import ./placement { check_bump, check_stacks }

const block_count = 20

fn scattered_blocks(edit rng: random.Rng, options: Options) -> Workspace {
  var space = Workspace(options)
  for id in 0..block_count {
    kinds = [
      start(id),
      step(id),
      stop(id),
      move(id),
      say(id),
      repeat(id),
      forever(id),
      if_else(id),
      number(id),
      truth(id),
      plus(id),
      make(id, :hat, [label(30), :mouth]),
      make(id, :value("boolean"), [socket("number"), :line_break, socket("boolean"), :mouth]),
    ]

    space.add([kinds[rng.below(kinds.size)]], at(rng.below(400), rng.below(400)))
  }

  space
}

fn distance(a: Point, b: Point) -> F64 { F64((a.x - b.x).pow(2) + (a.y - b.y).pow(2)).sqrt() }

// Says whether a preview that's this far away is in reach, with nothing clearly closer.
fn is_kept(away: F64, distances: Map<Connection, F64>, options: Options) -> Bool {
  away <= F64(options.reach)
    and distances.all((_, other) => away <= other + F64(options.switch_margin))
}

fn check_preview(
  distances: Map<Connection, F64>,
  before: Connection?,
  after: Connection?,
  options: Options,
) {
  nearest = distances.values().min_by(each => each) else F64.infinity()
  if nearest > F64(options.reach) {
    expect after is none
  } else if before is some(kept) and is_kept(distances[kept], distances, options) {
    expect after == kept
  } else {
    expect after is some(chosen) and distances.get(chosen) == nearest
  }
}

// Drags one block past a few connections and drops it.
fn drag_at_random(edit space: Workspace, edit rng: random.Rng) -> Dropped {
  held = rng.below(block_count)
  var rest = copy space, lifted = Workspace(space.options)
  lifted.add(rest.remove(held), at(0, 0))

  var model = model_of(space.stacks), corner = corner_of(space, held)
  var previewed = model.lift(held)
  var origin = previewed.map(_ => corner)
  offers = model.offers(held, rest.scene(), lifted.scene())

  space.start_drag(held, corner)
  for _ in 0..rng.below(6) {
    aim = if rng.chance(0.5) { rng.choice(offers.values()) else corner } else { corner }
    corner = aim.plus(at(rng.between(-20, 20), rng.between(-20, 20)))

    next = space.drag_to(corner)
    distances = Map.of(offers.keys(), offer => (offer, distance(offers[offer], corner)))
    if origin is some(point) and is_kept(distance(point, corner), distances, space.options) {
      expect next == previewed
    } else {
      check_preview(distances, previewed, next, space.options)
    }

    if next != previewed { origin = none }
    previewed = next
  }

  shown = space.scene()
  dropped = space.drop()
  displaced = if previewed is some(connection) { model.join(held, connection) } else { none }

  expect dropped.connection == previewed and dropped.displaced?.block == displaced
  expect model_of(space.stacks) == model and model.everything_fits()
  expect previewed is not none or corner_of(space, held) == corner
  check_as_shown(shown, space.scene(), dropped)
  check_stacks(rest, space, held, dropped)

  if dropped.displaced is some(other) {
    match other.fate {
      :reattached(home) => expect model.lift(other.block) == home
      :bumped(point) => {
        expect corner_of(space, other.block) == point
        slide = point.minus(corner_of(rest, other.block))
        expect 0 <= slide.x <= space.options.bump_range and 0 <= slide.y <= space.options.bump_range
        check_bump(rest, space, other.block)
      }
    }
  }

  dropped
}

fn check_as_shown(shown: Scene, after: Scene, dropped: Dropped) {
  expect shown.marker?.connection == dropped.connection
  expect shown.marker?.displaced == dropped.displaced

  promised = shown.blocks.filter(block => shown.marker is none or block.role is not :held)
  expect promised.map(block => (block.id, block.bounds))
    == after.blocks.map(block => (block.id, block.bounds))
}

test "random drags agree with the model" (
  seed: u64,
  reach: u8,
  switch_margin: u8,
  bump_gap: u8,
  bump_range: u8,
) {
  var rng = random.new(seed)
  var space =
    scattered_blocks(edit rng, Options { reach, switch_margin, bump_gap: bump_gap / 4, bump_range })
  for _ in 0..25 { _ = drag_at_random(edit space, edit rng) }
}

test "random drags agree with the model in any style" (seed: u64, style: Style) {
  var rng = random.new(seed)
  var space = scattered_blocks(edit rng, Options { style })
  for _ in 0..25 { _ = drag_at_random(edit space, edit rng) }
}

test "long sessions agree with the model, and meet every kind of connection and fate" {
  var seen = Set<Text>()
  for seed in 0..10 {
    var rng = random.new(u64(seed))
    var space = scattered_blocks(edit rng, Options {})
    for _ in 0..200 { seen.add(kind_of(drag_at_random(edit space, edit rng))) }
  }

  expect seen.keys().sorted() == [
    "above, below", "around, inside", "below", "below, below", "below, bumped", "below, inside",
    "inside", "inside, below", "inside, bumped", "inside, inside", "loose",
  ]
}

fn kind_of(dropped: Dropped) -> Text {
  joined = name_of(dropped.connection else return "loose")
  match dropped.displaced?.fate {
    none => joined
    some(:bumped(_)) => "{joined}, bumped"
    some(:reattached(home)) => "{joined}, {name_of(home)}"
  }
}

fn name_of(connection: Connection) -> Text { "{connection}".cut('(').0 }
