// What the held blocks can join depends on what's drawn, and not on where they came from. This
// needs no model, since it compares the package with itself.

import random
import snap_blocks { Block, BlockId, Extent, Options }
import ./kit { at, far_away, grab, make, workspace_of }

// Makes a block with a label of any height, and perhaps more blocks in its socket and its mouth.
fn grow(
  edit rng: random.Rng,
  edit count: BlockId,
  is_value: Bool,
  depth: Int,
  has_defaults: Bool,
) -> Block {
  extent = Extent { width: 20, height: rng.below(200) }
  var block = make(count, if is_value { :value("number") } else { :command }, [
    :label("", extent),
    :socket(:any_type),
    :mouth,
  ])

  count += 1
  if has_defaults and rng.chance(0.7) {
    size = Extent { width: rng.below(200), height: rng.below(200) }
    block = block.with_default(1, make(-count, :value("number"), [:label("", size)]))
  }

  for part in [1, 2] {
    if depth > 0 and rng.chance(0.7) {
      block = block.holding(part, [grow(edit rng, edit count, part == 1, depth - 1, has_defaults)])
    }
  }

  block
}

test "blocks that have left their place snap just as if they'd come from a shelf" (
  seed: u64,
  reach: u8,
  switch_margin: u8,
) {
  has_defaults = each(false, true)
  var rng = random.new(seed), count = 0, script = List<Block>()
  for _ in 0..3 {
    script.push(grow(edit rng, edit count, false, 3, has_defaults))
  }

  var direct = workspace_of([script], Options { reach, switch_margin })
  held = rng.below(count)
  was = direct.scene().block(held)?.bounds else panic("every id is in use")

  var shelved = copy direct
  shelved.add(shelved.remove(held), far_away)
  grab(edit shelved, held)
  grab(edit direct, held)
  direct.drag_to(far_away)

  for _ in 0..20 {
    corner = was.corner().plus(at(rng.between(-20, 20), rng.between(-was.height, was.height)))
    expect direct.drag_to(corner) == shelved.drag_to(corner)
    expect direct.scene() == shelved.scene()
  }

  expect direct.drop() == shelved.drop() and direct.stacks == shelved.stacks
}
