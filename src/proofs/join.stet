// Lemmas about where blocks are in a tree, which show that a join is made where it was offered.

part of join

spec fn matching(listed: [Block], pattern: Pattern) -> Int {
  listed.sum(block => pattern.matches(block))
}

// Counting a tree's blocks gives the same answer as counting in the list of them.
proof fn copies_are_listed(blocks: [Block], pattern: Pattern) {
  claim copies(blocks, pattern) == matching(all_blocks(blocks), pattern)

  prove every block in blocks {
    copies_in(block, pattern) == matching(all_in(block), pattern)
  } by {
    copies_in_are_listed(block, pattern)
  }

  matching_by_blocks(blocks, pattern)
}

proof fn copies_in_are_listed(block: Block, pattern: Pattern) {
  claim copies_in(block, pattern) == matching(all_in(block), pattern)

  prove every inside in block.contents {
    copies(inside, pattern) == matching(all_blocks(inside), pattern)
  } by {
    copies_are_listed(inside, pattern)
  }

  inner = block.contents.flat_map(inside => all_blocks(inside))
  matching_by_parts(block.contents, pattern)
  prove block.contents.sum(inside => copies(inside, pattern)) == matching(inner, pattern)
  prove all_in(block) == [block] + inner
  prove copies_in(block, pattern) == pattern.matches(block) + matching(inner, pattern)
}

proof fn matching_by_blocks(blocks: [Block], pattern: Pattern) {
  claim matching(all_blocks(blocks), pattern)
    == blocks.sum(block => matching(all_in(block), pattern))
}

proof fn matching_by_parts(contents: [List<Block>], pattern: Pattern) {
  claim matching(contents.flat_map(inside => all_blocks(inside)), pattern)
    == contents.sum(inside => matching(all_blocks(inside), pattern))
}

proof fn first_is_listed_first(blocks: [Block]) {
  require not blocks.is_empty()
  claim all_blocks(blocks).first() == blocks[0]
}

// If only one block has an id, and it's at the top level, then no other site has that id.
proof fn found_at_top(blocks: [Block], path: [Step], index: Int, top: Int) {
  require 0 <= top < blocks.size and list_at(blocks, path).get(index)?.id == blocks[top].id
  require copies(blocks, :with_id(blocks[top].id)) <= 1
  claim path.is_empty() and index == top

  pattern = Pattern.with_id(blocks[top].id)
  outer = path.first()?.block else index
  if path is [step, ..] {
    found_is_listed(blocks[step.block].contents[step.part], path[1..], index)
  }

  // If the site were in another of the blocks, there'd be a copy on each side of this split.
  split = max(outer, top)
  prove copies(blocks, pattern)
    == copies(blocks[..split], pattern) + copies(blocks[split..], pattern)
  prove copies(blocks[split..], pattern) > 0
  prove outer == top or copies(blocks[..split], pattern) > 0
}

proof fn found_is_listed(blocks: [Block], path: [Step], index: Int) {
  require 0 <= index < list_at(blocks, path).size
  claim all_blocks(blocks).has(list_at(blocks, path)[index])
  claim copies(blocks, :with_id(list_at(blocks, path)[index].id)) > 0

  if path is [step, ..] {
    found_is_listed(blocks[step.block].contents[step.part], path[1..], index)
  }
}

// If only one block has an id, it's the one that a search for that id finds.
proof fn found_is_only_one(blocks: [Block], path: [Step], index: Int, block: Block) {
  require list_at(blocks, path).get(index)?.id == block.id
  require all_blocks(blocks).has(block) and copies(blocks, :with_id(block.id)) <= 1
  claim list_at(blocks, path)[index] == block

  found_is_listed(blocks, path, index)
  copies_are_listed(blocks, :with_id(block.id))
}

// A command may go below a block that joins below, and in the place of one that joins above.
proof fn room_beside(blocks: [Block], path: [Step], index: Int, form: Form, holder: Part?) {
  require 0 <= index < list_at(blocks, path).size and form.joins_above()
  require is_chain(blocks) and if holder is some(part) { may_hold(part, blocks) }

  spec found = list_at(blocks, path)[index].shape.form

  claim if found.joins_below() { may_go_at(blocks, path, index + 1, form, holder) }
  claim if found.joins_above() { may_go_at(blocks, path, index, form, holder) }

  if path is [step, ..] {
    block = blocks[step.block]
    room_beside(block.contents[step.part], path[1..], index, form, block.shape.parts[step.part])
  }
}

// A block may go at the start of a part that admits it.
proof fn room_inside(blocks: [Block], path: [Step], last: Step, form: Form, holder: Part?) {
  require last.block < list_at(blocks, path).size

  spec found = list_at(blocks, path)[last.block]

  require last.part < found.contents.size and found.shape.parts[last.part].admits(form)

  claim may_go_at(blocks, path + [last], 0, form, holder)
  claim list_at(blocks, path + [last]) == found.contents[last.part]

  if path is [step, ..] {
    block = blocks[step.block]
    room_inside(block.contents[step.part], path[1..], last, form, block.shape.parts[step.part])
  }
}

// The held blocks fit at the site that an open connection leads to.
proof fn target_has_room(
  stacks: [Stack],
  held: [Block],
  connection: Connection,
  location: Location,
) {
  require connection.is_open(stacks, held) and copies_on(stacks, :with_id(connection.block())) <= 1
  require location.block(stacks)?.id == connection.block()

  spec blocks = stacks[location.stack].blocks

  claim if connection.entry(location.site) returns entry {
    may_go_at(blocks, entry.path, entry.index, held[0].shape.form, none)
  }

  claim connection.fits(list_at(blocks, location.site.path)[location.site.index].shape, true, held)

  id = connection.block()
  path = location.site.path
  index = location.site.index
  form = held[0].shape.form
  stack =
    stacks.find_where(each => connection.is_open_among(drawn(each.blocks, false), held)) else never
  listed = drawn(stacks[stack].blocks, false).map(each => each.block)
  position = range_list(0, listed.size)
      .find_where(i => listed[i].id == id and connection.fits(listed[i].shape, i == 0, held))
    else never

  prove listed[position].id == id and connection.fits(listed[position].shape, position == 0, held)
  prove list_at(blocks, path).get(index)?.id == id
  copies_are_listed(stacks[stack].blocks, :with_id(id))
  found_is_listed(blocks, path, index)
  prove stack == location.stack
  found_is_only_one(blocks, path, index, listed[position])
  if position == 0 {
    first_is_listed_first(blocks)
    found_at_top(blocks, path, index, 0)
  }

  if form.joins_above() { room_beside(blocks, path, index, form, none) }
  if connection is :inside(_, part) {
    room_inside(blocks, path, Step { block: index, part }, form, none)
  }
}

// A displaced block fits at the end of the list that a vacant connection leads to.
proof fn home_has_room(held: [Block], home: Connection, site: Site, form: Form) {
  require is_vacant(home, held, form) and copies(held, :with_id(home.block())) <= 1
  require block_at(held, site)?.id == home.block()
  claim if home.entry(site) returns entry {
    may_go_at(held, entry.path, list_at(held, entry.path).size, form, none)
  }

  if home is :inside(_, part) {
    holder = all_blocks(held).first_where(block => is_vacant_in(home, block, form)) else never
    found_is_only_one(held, site.path, site.index, holder)
    room_inside(held, site.path, Step { block: site.index, part }, form, none)
  } else {
    found_at_top(held, site.path, site.index, held.size - 1)
  }
}
