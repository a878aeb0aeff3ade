// Finds the blocks of a tree, by their paths or their ids.

part of block

// Leads from a list of blocks into one part of one of them.
pub data Step { block: Size, part: Size }

// A position in the list of blocks that `path` leads to.
pub data Site { path: List<Step>, index: Size }

// The list that `path` leads to, which is empty if it leads nowhere.
pub spec fn list_at(blocks: [Block], path: [Step]) -> [Block] {
  [step, ..] = path else return blocks
  if step.block >= blocks.size or step.part >= blocks[step.block].contents.size { return [] }
  list_at(blocks[step.block].contents[step.part], path[1..])
}

pub spec fn block_at(blocks: [Block], site: Site) -> Block? {
  list_at(blocks, site.path).get(site.index)
}

// Returns the block at `index`, in the list that `path` leads to.
pub fn follow(blocks: [Block], path: [Step], index: Size) -> read Block {
  claim list_at(blocks, path).get(index) == result

  [step, ..] = path else return blocks[index]
  follow(blocks[step.block].contents[step.part], path[1..], index)
}

// A default has no site of its own, so its id leads to the block that owns its socket.
pub fn find(blocks: [Block], id: BlockId) -> Site? {
  claim (result is none) == (copies(blocks, :with_id(id)) == 0)
  claim if result is some(site) { block_at(blocks, site) is some(block) and block.owns(id) }

  var path = List<Step>()
  index = try search(blocks, id, edit path)
  path.reverse()
  Site { path, index }
}

// Returns the block's index in its own list, and adds the steps to that list, innermost first.
fn search(blocks: [Block], id: BlockId, edit path: List<Step>) -> Size? {
  proved require path.is_empty()
  claim (result is none) == (copies(blocks, :with_id(id)) == 0)
  claim if result is some(found) {
    list_at(blocks, path.reversed()).get(found) is some(block) and block.owns(id)
  } else {
    path.is_empty()
  }

  for index, block in blocks {
    invariant path.is_empty() and copies(blocks[..index], :with_id(id)) == 0

    if block.id == id or block.socket_with_default(id) is not none { return index }

    for part, inside in block.contents {
      invariant path.is_empty()
      invariant block.contents[..part].sum(list => copies(list, :with_id(id))) == 0

      found = search(inside, id, edit path) else continue
      path.push(Step { block: index, part })
      return found
    }
  }

  none
}

// Lists the ids of these blocks and of all those inside them, including every default.
pub fn ids_of(blocks: [Block]) -> List<BlockId> {
  claim every id: BlockId {
    result.count(each => each == id) == copies(blocks, :with_id(id))
  }

  var ids = List<BlockId>()
  collect_ids(blocks, edit ids)
  ids
}

fn collect_ids(blocks: [Block], edit ids: List<BlockId>) {
  claim every id: BlockId {
    ids.count(each => each == id)
      == (old ids).count(each => each == id) + copies(blocks, :with_id(id))
  }

  for at, block in blocks {
    invariant every id: BlockId {
      ids.count(each => each == id)
        == (old ids).count(each => each == id) + copies(blocks[..at], :with_id(id))
    }

    ids.push(block.id)
    spec before_defaults = ids
    for part, slot in block.defaults {
      invariant every id: BlockId {
        ids.count(each => each == id)
          == before_defaults.count(each => each == id)
            + block.defaults[..part].count(default => default?.id == id)
      }

      if slot is some(default) { ids.push(default.id) }
    }

    spec before = ids
    for part, inside in block.contents {
      invariant every id: BlockId {
        ids.count(each => each == id)
          == before.count(each => each == id)
            + block.contents[..part].sum(list => copies(list, :with_id(id)))
      }

      collect_ids(inside, edit ids)
    }
  }
}
