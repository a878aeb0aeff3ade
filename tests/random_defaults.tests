// Plays sessions that change defaults between drags, and compares every answer with the model.

import random
import snap_blocks { Block, Extent, Options, Style, Workspace }
import ./checks { check_defaults }
import ./generators { block_count, scattered_blocks }
import ./kit { at, number, plus, truth }
import ./model { model_of }
import ./random_drags { drag_at_random, kind_of }

// Tries to set or clear a default, which is often refused, and then types in one.
fn edit_at_random(edit space: Workspace, edit rng: random.Rng) {
  var model = model_of(space.stacks)
  places = space.stacks.map(stack => (stack.blocks[0].id, stack.at))
  owner = rng.below(block_count + 2)
  part = rng.below(3)
  previous = model.default_of(:in_part(owner, part))
  id = if rng.chance(0.3) { previous else 0 } else { rng.below(3 * block_count) }
  kinds: List<Block?> = [number(id), number(id), truth(id), plus(id), none]
  default = kinds[rng.below(kinds.size)]

  if model.set_default(owner, part, default) {
    expect space.set_default(owner, part, default)?.id == previous
  } else {
    expect space.set_default(owner, part, default) fails _
  }

  if rng.choice(model.defaults.keys()) is some(typed) {
    extent = Extent { width: rng.below(120), height: rng.below(120) }
    space.set_label(typed, 0, "typed", extent)
    model.shapes[typed].parts[0] = :label("typed", extent)

    expect space.remove(typed) fails :is_default(_)
    if model.is_hidden(typed) {
      expect space.start_drag(typed, at(0, 0)) fails :hidden_default(_)
    }
  }

  expect model_of(space.stacks) == model
  expect space.stacks.map(stack => (stack.blocks[0].id, stack.at)) == places
  check_defaults(space.scene(), model)
}

test "random drags and changes of default agree with the model" (seed: u64, style: Style) {
  var rng = random.new(seed)
  var space =
    scattered_blocks(edit rng, if rng.chance(0.5) { Options { style } } else { Options {} })
  for _ in 0..40 { edit_at_random(edit space, edit rng) }
  for _ in 0..15 {
    _ = drag_at_random(edit space, edit rng)
    edit_at_random(edit space, edit rng)
  }
}

test "long sessions with defaults agree with the model, and give a value every kind of fate" {
  var seen = Set<Text>()
  for seed in 0..10 {
    var rng = random.new(u64(seed))
    var space = scattered_blocks(edit rng, Options {})
    for _ in 0..200 {
      edit_at_random(edit space, edit rng)
      dropped = drag_at_random(edit space, edit rng)
      other = dropped.displaced else continue

      model = model_of(space.stacks)
      if model.shapes[other.block].form is not :value(_) { continue }
      is_covering = model.default_of(model.links[other.block]) is not none
      seen.add(if is_covering { "covering" } else { kind_of(dropped) })
    }
  }

  expect seen.keys().sorted() == ["covering", "inside, bumped", "inside, inside"]
}
