// Plays sessions that take blocks out, and compares every answer with the model.

import random
import snap_blocks { Options, Style, Workspace }
import ./checks { check_defaults, check_taken_out }
import ./generators { scattered_scripts }
import ./kit { at }
import ./model { model_of }
import ./random_drags { drag_at_random }

// Takes out a block and adds it again somewhere else. Returns what became of the blocks around it.
fn take_out_at_random(edit space: Workspace, edit rng: random.Rng) -> Text {
  before = copy space
  var model = model_of(space.stacks)
  if rng.choice(model.defaults.keys()) is some(default) {
    expect space.take_out(default) fails :is_default(_)
  }

  id = rng.choice(model.links.keys()) else panic("there are blocks")
  links = copy model.links
  (gone, leftovers) = model.take_out(id)
  taken = space.take_out(id)

  expect model_of(space.stacks) == model and model.everything_fits()
  expect taken.bumped.map(each => each.block) == leftovers
  check_taken_out(before, space, id, taken.bumped)
  check_defaults(space.scene(), model)

  space.add([taken.block], at(rng.below(400), rng.below(400)))
  expect model_of(space.stacks.last_items(1)) == gone

  has_heir = model.links.any((each, link) => {
    links[each] is :in_part(holder, _)
      and holder == id
      and link == links[id]
      and not leftovers.has(each)
  })

  form = if taken.block.shape.form is :value(_) { "value" } else { "command" }
  bumps = if leftovers.any(each => links[each] == :under(id)) {
    "those below"
  } else {
    ["nothing", "one", "several"][min(leftovers.size, 2)]
  }

  "{form} {if has_heir { "with" } else { "without" }} an heir bumps {bumps}"
}

test "taking out random blocks between drags agrees with the model" (
  seed: u64,
  style: Style,
  bump_gap: u8,
  bump_range: u8,
) {
  var rng = random.new(seed)
  options = if rng.chance(0.5) { Options { style, bump_gap, bump_range } } else { Options {} }
  var space = scattered_scripts(edit rng, options)
  for _ in 0..3 {
    for _ in 0..3 { _ = take_out_at_random(edit space, edit rng) }
    _ = drag_at_random(edit space, edit rng)
  }
}

test "taking scripts apart agrees with the model, and meets every kind of heir and leftover" {
  var seen = Set<Text>()
  for seed in 0..100 {
    var rng = random.new(u64(seed))
    var space = scattered_scripts(edit rng, Options {})
    for _ in 0..20 { seen.add(take_out_at_random(edit space, edit rng)) }
  }

  expect seen.keys().sorted() == [
    "command with an heir bumps nothing",
    "command with an heir bumps one",
    "command with an heir bumps those below",
    "command without an heir bumps nothing",
    "value with an heir bumps nothing",
    "value with an heir bumps one",
    "value with an heir bumps several",
    "value without an heir bumps nothing",
    "value without an heir bumps one",
    "value without an heir bumps several",
  ]
}
