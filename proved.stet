// Rules about several calls, which are proved for every workspace.

import ./src/block { BlockId }
import ./src/drag { Drag }
import ./src/geometry { Point, squared_distance }
import ./src/workspace { Workspace }

// Whatever an editor saves, even during a drag, can be loaded again just as it was.
pub fn loads_again(saved: Workspace) -> Bool {
  claim succeeds and result

  var loaded = Workspace(saved.options)
  for done, stack in saved.stacks {
    // The stacks so far have come back in the same order.
    invariant not loaded.is_dragging() and loaded.stacks == saved.stacks[..done]

    loaded.add(stack.blocks, stack.at)
  }

  loaded.stacks == saved.stacks
}

// However the hand shakes within the switch margin, a drop makes the connection that it would have
// made with no move at all.
pub fn click_keeps_connection(
  space: Workspace,
  id: BlockId,
  pressed: Point,
  moves: [Point],
) -> Bool {
  spec margin = space.options.switch_margin

  proved require every pointer in moves { squared_distance(pressed, pointer) <= margin * margin }
  claim if succeeds { result }

  still = Drag(space.stacks, id, pressed, space.options)
  var shaken = copy still
  for pointer in moves {
    invariant shaken.has_only_moved(still)

    shaken.move_to(pointer, space.options)
  }

  shaken.outcome(space.options).1.connection == still.outcome(space.options).1.connection
}
