// A drag that stays within the switch margin of where it began is only a click.

import random
import snap_blocks { Bumped, Dropped, Options, Workspace }
import ./generators { random_showing, scattered_scripts }
import ./kit { at, choice, grab, move, number, outlines, repeat, start, step, workspace_of }
import ./model { distance, model_of }

// Returns a workspace on which an "else" branch, 3, has been bumped to just below a script, and
// then lifted.
fn holding_a_leftover() -> Workspace {
  var space = workspace_of([[choice(1, [step(2)], [step(3)]), step(4), step(5)]])
  expect space.take_out(1).bumped == [Bumped { block: 3, at: at(16, 136), is_crowded: false }]

  grab(edit space, 3)
  space
}

test "a click changes no connection, and moves nothing" {
  var space = workspace_of([[start(1), repeat(2).holding(1, [move(3).holding(1, [number(4)])])]])
  space.add([step(5)], at(0, 137))
  before = space.stacks

  grab(edit space, each(1..=5))
  expect space.drop().displaced is none
  expect space.stacks.size == 2 and before.all(stack => space.stacks.has(stack))
}

test "a click on a loose stack previews nothing, and leaves it where it's held" {
  var space = holding_a_leftover()
  corner = each(at(16, 136), at(16, 130), at(12, 132))
  expect space.drag_to(corner) is none and space.scene().marker is none
  expect space.drop() == Dropped { connection: none, displaced: none }
  expect outlines(space) == ["2 4 5", "3"] and space.stacks[1].at == corner
}

test "a loose stack that has left the margin snaps, even back where it began" {
  var space = holding_a_leftover()
  expect space.drag_to(each(at(16, 129), at(11, 131))) == :below(5)
  expect space.drag_to(at(16, 136)) == :below(5)

  space.drop()
  expect outlines(space) == ["2 4 5 3"]
}

test "a click doesn't pull a block off, even if the reach is less than the margin" {
  var space = workspace_of([[step(1), step(2)]], Options { reach: 2 })
  grab(edit space, 2)
  expect space.drag_to(at(6, 40)) == :below(1)
  expect space.drag_to(at(7, 40)) is none
  expect space.drag_to(at(6, 40)) is none
}

test "a click on any block changes no connection, however the hand shakes" (
  seed: u64,
  reach: u8,
  switch_margin: u8,
) {
  var rng = random.new(seed)
  var space = scattered_scripts(edit rng, Options { reach, switch_margin })
  before = model_of(space.stacks)
  margin = Int(switch_margin)

  for _ in 0..20 {
    pressed = random_showing(before, edit rng)
    pointer = at(rng.below(400), rng.below(400))
    space.start_drag(pressed, pointer)
    for _ in 0..rng.below(5) {
      shake = at(rng.between(-margin, margin), rng.between(-margin, margin))
      if distance(shake, at(0, 0)) <= F64(margin) { space.drag_to(pointer.plus(shake)) }
    }

    space.drop()
    expect model_of(space.stacks) == before
  }
}
