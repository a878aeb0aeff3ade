// Lemmas that show that a search of the stacks finds an id's owner.

part of stack

proof fn copies_on_are_listed(stacks: [Stack], pattern: Pattern) {
  claim copies_on(stacks, pattern) == matching(all_on(stacks), pattern)

  prove every stack in stacks {
    copies(stack.blocks, pattern) == matching(all_blocks(stack.blocks), pattern)
  } by {
    copies_are_listed(stack.blocks, pattern)
  }

  matching_by_stacks(stacks, pattern)
}

proof fn matching_by_stacks(stacks: [Stack], pattern: Pattern) {
  claim matching(all_on(stacks), pattern)
    == stacks.sum(stack => matching(all_blocks(stack.blocks), pattern))
}

proof fn owner_exists(stacks: [Stack], id: BlockId) {
  claim (owner_of(stacks, id) is not none) == (copies_on(stacks, :with_id(id)) > 0)

  copies_on_are_listed(stacks, :with_id(id))
}

pub proof fn found_is_owner(stacks: [Stack], location: Location, id: BlockId) {
  require location.block(stacks) is some(block) and block.owns(id)
  require copies_on(stacks, :with_id(id)) <= 1
  claim location.finds(stacks, id)

  found = location.block(stacks) else never
  blocks = stacks[location.stack].blocks
  found_is_listed(blocks, location.site.path, location.site.index)
  found_is_counted(blocks, location.site.path, location.site.index, :with_id(found.id))
  found_is_counted(blocks, location.site.path, location.site.index, :with_id(id))

  // It's among the blocks that `owner_of` looks through.
  prove all_on(stacks).has(found)
  copies_on_are_listed(stacks, :with_id(id))

  // Both blocks own the id, and it's only used once.
  has_one_owner(all_on(stacks), id, found, owner_of(stacks, id) else never)
}
