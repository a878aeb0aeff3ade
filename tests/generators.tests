// Makes the random workspaces that the sessions start from.

import random
import snap_blocks { Block, BlockId, Options, Part, Workspace }
import ./kit {
  at, forever, if_else, label, make, move, number, plus, repeat, say, socket, start, step, stop,
  truth,
}
import ./model { Model }

pub const block_count = 20

fn random_block(id: BlockId, edit rng: random.Rng) -> Block {
  kinds = [
    start(id),
    step(id, 60),
    stop(id),
    move(id),
    say(id),
    repeat(id),
    forever(id),
    if_else(id),
    number(id),
    truth(id),
    plus(id),
    make(id, :hat, [label(30), :mouth]),
    make(id, :value("boolean"), [socket("number"), :line_break, socket("boolean"), :mouth]),
  ]

  kinds[rng.below(kinds.size)]
}

pub fn scattered_blocks(edit rng: random.Rng, options: Options) -> Workspace {
  var space = Workspace(options)
  for id in 0..block_count {
    space.add([random_block(id, edit rng)], at(rng.below(400), rng.below(400)))
  }

  space
}

// Builds a stack that fits in `holder`, or a loose one. Most of its sockets and mouths are filled.
fn random_stack(holder: Part?, depth: Int, edit ids: Int, edit rng: random.Rng) -> List<Block> {
  var blocks = List<Block>()
  for _ in 0..6 {
    var block = random_block(ids, edit rng)
    ids += 1
    fits = if blocks.last() is some(last) {
      last.shape.form.joins_below() and block.shape.form.joins_above()
    } else {
      holder?.admits(block.shape.form) else true
    }

    if not fits { continue }
    for i, part in copy block.shape.parts {
      if depth > 0 {
        block = block.holding(i, random_stack(part, depth - 1, edit ids, edit rng))
      }

      if part.admits(:value("number")) and rng.chance(0.3) {
        block = block.with_default(i, number(ids))
        ids += 1
      }
    }

    blocks.push(block)
  }

  blocks
}

pub fn scattered_scripts(edit rng: random.Rng, options: Options) -> Workspace {
  var space = Workspace(options), ids = 0
  for _ in 0..4 {
    space.add(random_stack(none, 3, edit ids, edit rng), at(rng.below(400), rng.below(400)))
  }

  space
}

// Lays scripts over one another on a grid, so that many connections line up at or near one spot.
pub fn piled_scripts(edit rng: random.Rng, options: Options) -> Workspace {
  var space = Workspace(options), ids = 0
  for _ in 0..5 {
    corner = at(4 * rng.below(3), 40 * rng.below(3))
    space.add(random_stack(none, 1, edit ids, edit rng), corner)
  }

  space
}

// Chooses a block or a default that can be pressed.
pub fn random_showing(model: Model, edit rng: random.Rng) -> BlockId {
  rng.choice(model.shapes.keys().filter(id => not model.is_hidden(id)))
    else panic("there are blocks")
}
