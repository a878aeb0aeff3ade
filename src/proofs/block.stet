// Lemmas about counting, listing and finding the blocks of a tree.

part of block

pub spec fn matching(listed: [Block], pattern: Pattern) -> Int {
  listed.sum(block => pattern.matches(block))
}

// Counting a tree's blocks gives the same answer as counting in the list of them.
pub proof fn copies_are_listed(blocks: [Block], pattern: Pattern) {
  claim copies(blocks, pattern) == matching(all_blocks(blocks), pattern)

  prove every block in blocks {
    copies_in(block, pattern) == matching(all_in(block), pattern)
  } by {
    copies_in_are_listed(block, pattern)
  }

  matching_by_blocks(blocks, pattern)
}

proof fn copies_in_are_listed(block: Block, pattern: Pattern) {
  claim copies_in(block, pattern) == matching(all_in(block), pattern)

  prove every inside in block.contents {
    copies(inside, pattern) == matching(all_blocks(inside), pattern)
  } by {
    copies_are_listed(inside, pattern)
  }

  inner = block.contents.flat_map(inside => all_blocks(inside))
  matching_by_parts(block.contents, pattern)
  prove block.contents.sum(inside => copies(inside, pattern)) == matching(inner, pattern)
  prove copies_in(block, pattern) == pattern.matches(block) + matching(inner, pattern)
}

proof fn matching_by_blocks(blocks: [Block], pattern: Pattern) {
  claim matching(all_blocks(blocks), pattern)
    == blocks.sum(block => matching(all_in(block), pattern))
}

proof fn matching_by_parts(contents: [List<Block>], pattern: Pattern) {
  claim matching(contents.flat_map(inside => all_blocks(inside)), pattern)
    == contents.sum(inside => matching(all_blocks(inside), pattern))
}

pub proof fn first_is_drawn_first(blocks: [Block]) {
  require not blocks.is_empty()
  claim drawn(blocks, false).first()?.block == blocks[0]
}

pub proof fn leaf_is_drawn_alone(block: Block) {
  require is_leaf(block)
  claim drawn([block], true) == [Drawn { block, is_default: true }]

  leaf_has_nothing_inside(block, block.contents.size)
}

proof fn leaf_has_nothing_inside(block: Block, count: Int) {
  require is_leaf(block)
  claim drawn_inside(block, count).is_empty()

  if 0 < count <= block.contents.size { leaf_has_nothing_inside(block, count - 1) }
}

// Whatever is drawn is one of the tree's blocks, unless it's a default, which nothing can join.
pub proof fn drawn_is_listed(blocks: [Block], each: Drawn) {
  require drawn(blocks, false).has(each)
  claim is_leaf(each.block) or all_blocks(blocks).has(each.block)

  top = blocks.find_where(block => drawn_for(block, false).has(each)) else never
  block = blocks[top]
  if each.block != block { drawn_inside_is_listed(block, block.contents.size, each) }
  prove is_leaf(each.block) or all_in(block).has(each.block)
}

proof fn drawn_inside_is_listed(block: Block, count: Int, each: Drawn) {
  require drawn_inside(block, count).has(each)
  claim is_leaf(each.block) or all_in(block).has(each.block)

  part = count - 1
  if drawn_inside(block, part).has(each) {
    drawn_inside_is_listed(block, part, each)
  } else if not block.contents[part].is_empty() {
    drawn_is_listed(block.contents[part], each)
  }
}

// If only one block has an id, and it's at the top level, then no other site has that id.
pub proof fn found_at_top(blocks: [Block], path: [Step], index: Int, top: Int) {
  require 0 <= top < blocks.size
  require list_at(blocks, path).get(index) is some(found) and found.owns(blocks[top].id)
  require copies(blocks, :with_id(blocks[top].id)) <= 1
  claim path.is_empty() and index == top

  pattern = Pattern.with_id(blocks[top].id)
  outer = path.first()?.block else index
  if path is [step, ..] {
    found_is_counted(blocks[step.block].contents[step.part], path[1..], index, pattern)
  }

  prove copies_in(blocks[outer], pattern) > 0
  prove copies_in(blocks[top], pattern) > 0

  // If the site were in another of the blocks, there'd be a copy on each side of this split.
  split = max(outer, top)
  prove copies(blocks, pattern)
    == copies(blocks[..split], pattern) + copies(blocks[split..], pattern)
  prove copies(blocks[split..], pattern) > 0
  prove outer == top or copies(blocks[..split], pattern) > 0
}

pub proof fn found_is_listed(blocks: [Block], path: [Step], index: Int) {
  require 0 <= index < list_at(blocks, path).size
  claim all_blocks(blocks).has(list_at(blocks, path)[index])

  if path is [step, ..] {
    found_is_listed(blocks[step.block].contents[step.part], path[1..], index)
  }
}

// What's below a block of the tree, and what's in each of its parts, are tails of the tree.
pub proof fn tails_around(blocks: [Block], path: [Step], index: Int) {
  spec listed = list_at(blocks, path)

  require 0 <= index < listed.size

  claim index + 1 == listed.size or has_tail(blocks, listed[index + 1..])
  claim every inside in listed[index].contents { inside.is_empty() or has_tail(blocks, inside) }

  if path is [step, ..] {
    tails_around(blocks[step.block].contents[step.part], path[1..], index)
  }
}

pub proof fn found_is_counted(blocks: [Block], path: [Step], index: Int, pattern: Pattern) {
  require 0 <= index < list_at(blocks, path).size
  claim copies(blocks, pattern) >= pattern.matches(list_at(blocks, path)[index])

  found_is_listed(blocks, path, index)
  copies_are_listed(blocks, pattern)
}

// An id that's only used once has only one owner.
pub proof fn has_one_owner(listed: [Block], id: BlockId, a: Block, b: Block) {
  require matching(listed, :with_id(id)) <= 1
  require listed.has(a) and listed.has(b) and a.owns(id) and b.owns(id)
  claim a == b

  pattern = Pattern.with_id(id)
  i = listed.find(a) else never
  j = listed.find(b) else never
  split = max(i, j)

  // If they were two blocks, there'd be a copy on each side of the split.
  prove matching(listed[split..], pattern) > 0
  prove i == j or matching(listed[..split], pattern) > 0
}

// If only one block has an id, it's the one that a search for that id finds.
pub proof fn found_is_only_one(blocks: [Block], path: [Step], index: Int, block: Block) {
  require list_at(blocks, path).get(index) is some(found) and found.owns(block.id)
  require all_blocks(blocks).has(block) and copies(blocks, :with_id(block.id)) <= 1
  claim list_at(blocks, path)[index] == block

  found_is_listed(blocks, path, index)
  copies_are_listed(blocks, :with_id(block.id))
  has_one_owner(all_blocks(blocks), block.id, list_at(blocks, path)[index], block)
}
