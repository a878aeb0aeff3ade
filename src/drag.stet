// A drag in progress. It works on its own copy of the stacks, so that giving it up undoes nothing.

import ./block { Block, BlockId, Pattern, copies, drawn, ids_of, is_chain }
import ./connection { Connection, connection_at }
import ./geometry { Point, Rect }
import ./join { Displaced, bumps_nearby, join, only_joins }
import ./layout { Placed, lay_out, shows }
import ./options { Options }
import ./problem { Problem }
import ./scene { Marker, Scene, drawn_on, lay_out_stacks }
import ./snap { Preview }
import ./spread { are_apart, spread }
import ./stack { Stack, copies_on, is_lifted_from, lift, locate, owner_of, remains_of }
import ./target { Target, find_targets, offers }

pub type Drag {
  // The blocks that were lifted, and those that were left.
  pub readonly held: List<Block>,
  pub readonly rest: List<Stack>,

  // Where the top left corner of the held blocks is, and how far that is from the pointer.
  corner: Point,
  grip: Point,

  // Every connection that the held blocks fit, and which of them is previewed.
  targets: List<Target>,
  preview: Preview,
}
  claim not @held.is_empty() and is_chain(@held)
  claim if @preview.target is some(i) { i < @targets.size }
  claim every target in @targets { target.is_valid() }
  claim every id: BlockId {
    copies_on(@rest, :with_id(id)) + copies(@held, :with_id(id)) <= 1
  }
  claim every connection: Connection {
    offers(@targets, connection) == connection.is_open(@rest, @held)
  }

// How many blocks match, whether they're held or not.
pub spec fn Drag.copies(self, pattern: Pattern) -> Int {
  copies_on(@rest, pattern) + copies(@held, pattern)
}

// Says whether `before` became this drag by moving to `pointer`, and choosing a preview by the
// rule.
pub spec fn Drag.follows(self, before: Drag, pointer: Point, options: Options) -> Bool {
  @corner.x == pointer.x + @grip.x
    and @corner.y == pointer.y + @grip.y
    and identical(self, Drag { ..before, corner: @corner, preview: @preview })
    and @preview.follows(before.preview, @targets, @corner, options.reach, options.switch_margin)
}

pub spec fn Drag.is_spread_by(self, margin: Int) -> Bool { are_apart(@targets, margin) }

// Says whether a target that lines up exactly is previewed, whatever was previewed `before`. That
// leaves out a click, and targets that found no room.
pub spec fn Drag.previews_what_lines_up(self, before: Drag) -> Bool {
  if @preview.stage is :click { return true }
  if before.preview.target is some(was) and before.targets[was].room is not :found { return true }

  every i, target in @targets {
    if target.room is :found and target.point == @corner { @preview.target == i }
  }
}

// Says whether this drag is the same as `before`, apart from where the blocks are held.
pub spec fn Drag.has_only_moved(self, before: Drag) -> Bool {
  identical(self, Drag { ..before, corner: @corner })
}

// Says whether dropping the held blocks could give these stacks, without disturbing any other.
pub spec fn Drag.spares_others(self, stacks: [Stack]) -> Bool {
  if @preview.target is some(i) { return only_joins(@rest, stacks, @targets[i].connection) }

  stacks.last() is some(front)
    and front.at == @corner
    and front.blocks == @held
    and stacks[..stacks.size - 1] == @rest
}

// What a drop did. There's no connection if the blocks were set down loose.
pub data Dropped { connection: Connection?, displaced: Displaced? }

// The block that's lifted by a drag from this id: the one that has it, or is showing it as a
// default.
pub spec fn lifted_by(stacks: [Stack], id: BlockId) -> BlockId? {
  owner = owner_of(stacks, id) else return none
  is_showing = any part, inside in owner.contents {
    inside.is_empty() and owner.default_in(part)?.id == id
  }

  if owner.id == id or is_showing { owner.id } else { none }
}

pub fn Drag.new(stacks: [Stack], id: BlockId, pointer: Point, options: Options) -> Drag
    fails Problem {
  proved require every each: BlockId { copies_on(stacks, :with_id(each)) <= 1 }
  claim succeeds == (lifted_by(stacks, id) is not none)
  claim if succeeds {
    lifted_by(stacks, id) is some(block)
      and is_lifted_from(result.held, stacks, block)
      and remains_of(result.rest, stacks, block)
  }

  claim if succeeds { result.is_spread_by(options.switch_margin) }
  claim if succeeds {
    every pattern: Pattern { result.copies(pattern) == copies_on(stacks, pattern) }
  }

  location = locate(stacks, id)
  chosen = location.follow(stacks)
  if chosen.socket_with_default(id) is some(socket) and not chosen.contents[socket].is_empty() {
    fail :hidden_default(id)
  }

  source = stacks[location.stack]
  corner = source.corner_of(chosen.id, options.style)
  home = connection_at(source.blocks, location.site.path, location.site.index)

  var rest = copy stacks
  held = lift(edit rest, location)

  var targets = find_targets(rest, held, options.style)
  spread(edit targets, options.reach, options.switch_margin)

  // Letting go without moving changes no connection.
  target = targets.find_where(each => each.connection == home)
  preview = Preview { target, origin: corner }
  Drag { held, rest, corner, grip: corner.minus(pointer), targets, preview }
}

pub fn Drag.move_to(edit self, pointer: Point, options: Options) {
  claim @follows(old self, pointer, options)
  claim if @is_spread_by(options.switch_margin) { @previews_what_lines_up(old self) }

  @corner = pointer.plus(@grip)
  @preview = @preview.after_move(@targets, @corner, options.reach, options.switch_margin)
}

pub fn Drag.connection(self) -> Connection? {
  // The claims about a preview are about its position, and the caller is only told this.
  claim if @preview.target is some(i) { result == @targets[i].connection } else { result is none }

  @targets[try @preview.target].connection
}

// Returns the stacks as they'd be if the held blocks were dropped now.
pub fn Drag.outcome(self, options: Options) -> (List<Stack>, Dropped) {
  claim every pattern: Pattern { copies_on(result.0, pattern) == @copies(pattern) }
  claim result.1.connection == @connection()
  claim @spares_others(result.0)
  claim result.1.connection is none or bumps_nearby(@rest, result.0, result.1.displaced, options)

  var stacks = copy @rest, displaced: Displaced? = none
  if @preview.target is some(i) {
    displaced = join(edit stacks, @held, @targets[i], options)
  } else {
    stacks.push(Stack(@corner, @held))
  }

  (stacks, Dropped { connection: @connection(), displaced })
}

// Says whether `placed` has the stacks as they'd be after a previewed drop, and then the held
// blocks.
pub spec fn Drag.is_shown_by(self, placed: [Placed], options: Options) -> Bool {
  if @preview.target is none { return shows(placed, drawn_on(@rest) + drawn(@held, false)) }
  if @outcome(options) returns outcome { shows(placed, drawn_on(outcome.0) + drawn(@held, false)) }
}

pub fn Drag.scene(self, options: Options) -> Scene {
  claim @is_shown_by(result.blocks, options)

  var scene = @scene_underneath(options)
  for block in take lay_out(@held, @corner, options.style) {
    scene.blocks.push(Placed { ..block, role: :held })
  }

  scene
}

// The preview is drawn from the outcome itself, so a drop can't do anything else.
fn Drag.scene_underneath(self, options: Options) -> Scene {
  claim shows(
    result.blocks,
    drawn_on(if @preview.target is none { @rest } else { @outcome(options).0 }),
  )

  connection = @connection() else return Scene { blocks: lay_out_stacks(@rest, options.style) }
  (stacks, dropped) = @outcome(options)

  held_ids = Set.of(ids_of(@held))
  var blocks = lay_out_stacks(stacks, options.style), bounds: Rect? = none
  for edit block in blocks {
    if not held_ids.has(block.id) { continue }
    block.role = :marker
    bounds = block.bounds.union(bounds else block.bounds)
  }

  marker = Marker {
    connection,
    bounds: bounds else panic("the held blocks are in the outcome"),
    displaced: dropped.displaced,
  }

  Scene { blocks, marker }
}
