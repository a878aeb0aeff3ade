// Plays long sessions of drags, and compares every answer with the model.

import random
import snap_blocks { Connection, Dropped, Options, Point, Style, Workspace }
import ./checks { check_as_shown, check_defaults, check_fate, check_stacks }
import ./generators { piled_scripts, random_showing, scattered_blocks }
import ./kit { at, corner_of, split_off }
import ./model { Model, ModelDrag, model_of }

// Drags one block past a few connections and drops it.
pub fn drag_at_random(edit space: Workspace, edit rng: random.Rng) -> Dropped {
  var model = model_of(space.stacks)
  pressed = random_showing(model, edit rng)
  held = model.owner(pressed)
  (rest, lifted) = split_off(space, held)

  var drag = model.start_drag(held, corner_of(space, held), rest, lifted)
  space.start_drag(pressed, drag.began)
  for _ in 0..rng.below(6) {
    drag.move_to(random_move(drag, edit rng))
    expect space.drag_to(drag.corner) == drag.previewed
  }

  drop_and_check(edit space, edit model, drag, rest)
}

// Aims at a connection, at where the drag began or at where it is now, and usually misses a little.
fn random_move(drag: ModelDrag, edit rng: random.Rng) -> Point {
  aim = if rng.chance(0.5) {
    rng.choice(drag.points.values()) else drag.corner
  } else if rng.chance(0.3) {
    drag.began
  } else {
    drag.corner
  }

  miss = at(rng.between(-20, 20), rng.between(-20, 20))
  if rng.chance(0.2) { aim } else { aim.plus(miss) }
}

// Drops the held blocks on the workspace and in the model. `rest` is the workspace without them.
fn drop_and_check(
  edit space: Workspace,
  edit model: Model,
  drag: ModelDrag,
  rest: Workspace,
) -> Dropped {
  shown = space.scene()
  dropped = space.drop()
  displaced = if drag.previewed is some(joined) { model.join(drag.held, joined) } else { none }

  expect dropped.connection == drag.previewed and dropped.displaced?.block == displaced
  expect model_of(space.stacks) == model and model.everything_fits()
  expect drag.previewed is not none or corner_of(space, drag.held) == drag.corner
  check_as_shown(shown, space.scene(), dropped)
  check_stacks(rest, space, drag.held, dropped)
  check_defaults(space.scene(), model)
  if dropped.displaced is some(other) { check_fate(rest, space, model, other) }
  dropped
}

// Names the connection that a drop made, and what became of any block that it displaced.
pub fn kind_of(dropped: Dropped) -> Text {
  joined = name_of(dropped.connection else return "loose")
  match dropped.displaced?.fate {
    none => joined
    some(:bumped(_)) => "{joined}, bumped"
    some(:reattached(home)) => "{joined}, {name_of(home)}"
  }
}

fn name_of(connection: Connection) -> Text { "{connection}".cut('(').0 }

test "random drags agree with the model" (
  seed: u64,
  reach: u8,
  switch_margin: u8,
  bump_gap: u8,
  bump_range: u8,
) {
  var rng = random.new(seed)
  var space =
    scattered_blocks(edit rng, Options { reach, switch_margin, bump_gap: bump_gap / 4, bump_range })
  for _ in 0..25 { _ = drag_at_random(edit space, edit rng) }
}

test "random drags agree with the model in any style" (seed: u64, style: Style) {
  var rng = random.new(seed)
  var space = scattered_blocks(edit rng, Options { style })
  for _ in 0..25 { _ = drag_at_random(edit space, edit rng) }
}

test "random drags among piled scripts agree with the model" (
  seed: u64,
  reach: u8,
  switch_margin: u8,
) {
  var rng = random.new(seed)
  var space = piled_scripts(edit rng, Options { reach, switch_margin: switch_margin % 24 })
  for _ in 0..10 { _ = drag_at_random(edit space, edit rng) }
}

test "long sessions agree with the model, and meet every kind of connection and fate" {
  var seen = Set<Text>()
  for seed in 0..10 {
    var rng = random.new(u64(seed))
    var space = scattered_blocks(edit rng, Options {})
    for _ in 0..200 { seen.add(kind_of(drag_at_random(edit space, edit rng))) }
  }

  expect seen.keys().sorted() == [
    "above, below", "around, inside", "below", "below, below", "below, bumped", "below, inside",
    "inside", "inside, below", "inside, bumped", "inside, inside", "loose",
  ]
}
