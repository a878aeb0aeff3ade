// Rules about several calls, which are proved for every workspace.

import ./src/workspace { Workspace }

// Whatever an editor saves, even during a drag, can be loaded again just as it was.
pub fn loads_again(saved: Workspace) -> Bool {
  claim succeeds and result

  var loaded = Workspace(saved.options)
  for done, stack in saved.stacks {
    invariant not loaded.is_dragging() and loaded.stacks == saved.stacks[..done]

    loaded.add(stack.blocks, stack.at)
  }

  loaded.stacks == saved.stacks
}
