// Lemmas about where blocks are in a tree, which show that a join is made where it was offered.

part of join

// A command may go below a block that joins below, and in the place of one that joins above.
proof fn fits_beside(blocks: [Block], path: [Step], index: Int, form: Form, holder: Part?) {
  require 0 <= index < list_at(blocks, path).size and form.joins_above()
  require is_chain(blocks) and if holder is some(part) { may_hold(part, blocks) }

  spec found = list_at(blocks, path)[index].shape.form

  claim if found.joins_below() { may_go_at(blocks, path, index + 1, form, holder) }
  claim if found.joins_above() { may_go_at(blocks, path, index, form, holder) }

  if path is [step, ..] {
    block = blocks[step.block]
    fits_beside(block.contents[step.part], path[1..], index, form, block.shape.parts[step.part])
  }
}

// A block may go at the start of a part that admits it.
proof fn fits_inside(blocks: [Block], path: [Step], last: Step, form: Form, holder: Part?) {
  require last.block < list_at(blocks, path).size

  spec found = list_at(blocks, path)[last.block]

  require last.part < found.contents.size and found.shape.parts[last.part].admits(form)

  claim may_go_at(blocks, path + [last], 0, form, holder)
  claim list_at(blocks, path + [last]) == found.contents[last.part]

  if path is [step, ..] {
    block = blocks[step.block]
    fits_inside(block.contents[step.part], path[1..], last, form, block.shape.parts[step.part])
  }
}

// The held blocks fit at the site that an open connection leads to.
proof fn fits_at_target(
  stacks: [Stack],
  held: [Block],
  connection: Connection,
  location: Location,
) {
  require connection.is_open(stacks, held) and copies_on(stacks, :with_id(connection.block())) <= 1
  require location.block(stacks) is some(found) and found.owns(connection.block())

  spec blocks = stacks[location.stack].blocks

  claim if connection.entry(location.site) returns entry {
    may_go_at(blocks, entry.path, entry.index, held[0].shape.form, none)
  }

  claim connection.fits(list_at(blocks, location.site.path)[location.site.index].shape, true, held)

  id = connection.block()
  path = location.site.path
  index = location.site.index
  form = held[0].shape.form
  stack =
    stacks.find_where(each => connection.is_open_among(drawn(each.blocks, false), held)) else never
  listed = drawn(stacks[stack].blocks, false)
  position = range_list(0, listed.size).find_where(
    i => listed[i].block.id == id and connection.fits(listed[i].block.shape, i == 0, held)
  ) else never

  joined = listed[position].block
  prove joined.id == id and connection.fits(joined.shape, position == 0, held)
  drawn_is_listed(stacks[stack].blocks, listed[position])
  copies_are_listed(stacks[stack].blocks, :with_id(id))
  prove copies(stacks[stack].blocks, :with_id(id)) > 0
  found_is_counted(blocks, path, index, :with_id(id))
  prove copies(blocks, :with_id(id)) > 0
  prove stack == location.stack
  found_is_only_one(blocks, path, index, joined)
  if position == 0 {
    first_is_drawn_first(blocks)
    found_at_top(blocks, path, index, 0)
  }

  if form.joins_above() { fits_beside(blocks, path, index, form, none) }
  if connection is :inside(_, part) {
    fits_inside(blocks, path, Step { block: index, part }, form, none)
  }
}

// A displaced block fits at the end of the list that a vacant connection leads to.
proof fn fits_at_home(held: [Block], home: Connection, site: Site, form: Form) {
  require is_vacant(home, held, form) and copies(held, :with_id(home.block())) <= 1
  require block_at(held, site) is some(found) and found.owns(home.block())
  claim if home.entry(site) returns entry {
    may_go_at(held, entry.path, list_at(held, entry.path).size, form, none)
  }

  if home is :inside(_, part) {
    holder = all_blocks(held).first_where(block => is_vacant_in(home, block, form)) else never
    found_is_only_one(held, site.path, site.index, holder)
    fits_inside(held, site.path, Step { block: site.index, part }, form, none)
  } else {
    found_at_top(held, site.path, site.index, held.size - 1)
  }
}
