// A slow, plain version of the rules, in which each block has a link to the one that it hangs from.
// It uses the package's types and rectangles, but none of its decisions.

import snap_blocks { Block, BlockId, Connection, Options, Point, Scene, Shape, Stack, Workspace }

pub type Link = loose | under(BlockId) | in_part(BlockId, Int)

// A default has a shape, but no link. It's in `defaults`, with the socket that it belongs to.
pub data Model {
  shapes: Map<BlockId, Shape>,
  links: Map<BlockId, Link>,
  defaults: Map<BlockId, Link>,
}

pub fn model_of(stacks: [Stack]) -> Model {
  var model = Model { shapes: Map(), links: Map(), defaults: Map() }
  for stack in stacks { model.read_blocks(stack.blocks, :loose) }
  model
}

fn Model.read_blocks(edit self, blocks: [Block], first_link: Link) {
  for i, block in blocks {
    @read_shape(block)
    @links[block.id] = if i == 0 { first_link } else { :under(blocks[i - 1].id) }
    for part, inside in block.contents {
      @read_blocks(inside, :in_part(block.id, part))
      default = block.default_in(part) else continue
      @read_shape(default)
      @defaults[default.id] = :in_part(block.id, part)
    }
  }
}

fn Model.read_shape(edit self, block: Block) {
  if @shapes.has(block.id) { panic("block {block.id} is there twice") }
  @shapes[block.id] = Shape {
    name: block.shape.name,
    form: block.shape.form,
    parts: block.shape.parts,
  }
}

pub fn Model.default_of(self, place: Link) -> BlockId? {
  @defaults.keys().first_where(id => @defaults[id] == place)
}

pub fn Model.is_hidden(self, id: BlockId) -> Bool {
  @defaults.get(id) is some(place) and @occupant(place) is not none
}

// Returns the block that's lifted when someone presses on this one.
pub fn Model.owner(self, id: BlockId) -> BlockId {
  if @defaults.get(id) is some(:in_part(owner, _)) { owner } else { id }
}

fn Model.occupant(self, place: Link) -> BlockId? {
  @links.keys().first_where(id => @links[id] == place)
}

fn Model.last_below(self, id: BlockId) -> BlockId {
  @last_below(@occupant(:under(id)) else return id)
}

fn Model.hangs_from(self, id: BlockId, ancestor: BlockId) -> Bool {
  id == ancestor
    or @links[id] is :under(parent) | :in_part(parent, _) and @hangs_from(parent, ancestor)
}

fn Model.fits(self, id: BlockId, place: Link) -> Bool {
  form = @shapes[id].form
  match place {
    :loose => true
    :under(above) => @shapes[above].form is :hat | :command and form is :command | :cap
    :in_part(holder, part) => match (@shapes[holder].parts[part], form) {
      (:mouth, :command | :cap) | (:socket(:any_type), :value(_)) => true
      (:socket(:one_of(types)), :value(name)) => types.has(name)
      else => false
    }
  }
}

pub fn Model.everything_fits(self) -> Bool {
  @links.all((id, link) => @fits(id, link)) and @defaults.all((id, link) => @fits(id, link))
}

pub fn Model.connection_of(self, held: BlockId) -> Connection? {
  match @links[held] {
    :loose => none
    :under(id) => :below(id)
    :in_part(id, part) => :inside(id, part)
  }
}

pub fn Model.lift(edit self, held: BlockId) { @links[held] = :loose }

// Returns each connection that the held block fits, in drawing order, and where its corner would
// line up if there were no others. `resting` is a scene of the other blocks, and `lifted` one of
// the held blocks at the origin.
pub fn Model.offers(self, held: BlockId, resting: Scene, lifted: Scene) -> Map<Connection, Point> {
  first = lifted.blocks[0]
  last = lifted.block(@last_below(held)) else panic("it's held")

  var offers = Map<Connection, Point>()
  for block in resting.blocks {
    if @defaults.has(block.id) { continue }
    if @hangs_from(block.id, held) { panic("block {block.id} should have been lifted") }
    Point { x, y } = block.bounds.corner()

    if @links[block.id] is :loose and @fits(block.id, :under(last.id)) {
      offers[:above(block.id)] = Point { x, y: y - last.bounds.bottom() }
    }

    for part, rect in first.parts {
      can_wrap = @shapes[held].parts[part] is :mouth
        and @shapes[held].form is not :value(_)
        and @occupant(:in_part(held, part)) is none
        and @fits(block.id, :in_part(held, part))
        and @fits(held, @links[block.id])
      if can_wrap {
        offers[:around(block.id, part)] = Point { x: x - rect.x, y: y - rect.y + rect.height / 2 }
      }
    }

    for part, rect in block.parts {
      if not @fits(held, :in_part(block.id, part)) { continue }
      middle = rect.y + rect.height / 2 - first.bounds.height / 2
      top = if @shapes[held].form is :value(_) { middle } else { rect.y }
      offers[:inside(block.id, part)] = Point { x: rect.x, y: top }
    }

    if @fits(held, :under(block.id)) {
      offers[:below(block.id)] = Point { x, y: block.bounds.bottom() }
    }
  }

  offers
}

// Returns the point that each of the offers is given, leaving out those that find no room.
fn Model.give_points(
  self,
  offers: Map<Connection, Point>,
  resting: [Stack],
  options: Options,
) -> Map<Connection, Point> {
  var turns = List<Connection>()
  for wraps in [false, true] {
    for stack in reverse resting {
      turns.append(offers.keys().filter(offer => {
        (offer is :around(_, _)) == wraps and @hangs_from(offer.block(), stack.blocks[0].id)
      }))
    }
  }

  margin = options.switch_margin
  var given = Map<Connection, Point>()
  for offer in turns {
    for shift in 0..=options.reach by 2 * margin + 1 {
      point = offers[offer].plus(Point { x: shift, y: 0 })
      if given.all((_, other) => distance(point, other) > F64(margin)) {
        given[offer] = point
        break
      }
    }
  }

  given
}

pub fn distance(a: Point, b: Point) -> F64 { F64((a.x - b.x).pow(2) + (a.y - b.y).pow(2)).sqrt() }

pub data ModelDrag {
  held: BlockId,
  options: Options,

  // Each connection's point, in drawing order, and the points of just those that found room.
  points: Map<Connection, Point>,
  given: Map<Connection, Point>,

  // Where the held block's corner was at first, and where it is now.
  began: Point,
  corner: Point,

  previewed: Connection?,
  has_left_margin: Bool = false,
  has_preview_changed: Bool = false,
}

// Lifts a block whose corner is at `began`. `rest` has the other blocks, and `lifted` is a scene of
// the held ones at the origin.
pub fn Model.start_drag(
  edit self,
  held: BlockId,
  began: Point,
  rest: Workspace,
  lifted: Scene,
) -> ModelDrag {
  previewed = @connection_of(held)
  @lift(held)

  var points = @offers(held, rest.scene(), lifted)
  given = @give_points(points, rest.stacks, rest.options)
  for offer, point in given { points[offer] = point }
  ModelDrag { held, options: rest.options, points, given, began, corner: began, previewed }
}

pub fn ModelDrag.move_to(edit self, corner: Point) {
  @corner = corner
  if distance(@began, corner) > F64(@options.switch_margin) { @has_left_margin = true }
  if not @has_left_margin { return }

  if @previewed is some(current) {
    if @is_good_enough(@points[current]) { return }

    lines_up = @given.values().has(corner)
    if not @has_preview_changed and not lines_up and @is_good_enough(@began) { return }
  }

  next = @nearest()
  if next != @previewed { @has_preview_changed = true }
  @previewed = next
}

// Says whether a point is in reach, with no connection clearly closer.
fn ModelDrag.is_good_enough(self, point: Point) -> Bool {
  away = distance(point, @corner)
  away <= F64(@options.reach)
    and @points.all((_, other) => away <= distance(other, @corner) + F64(@options.switch_margin))
}

// Returns the nearest connection in reach. A tie goes to the last that found room, or else the
// last.
fn ModelDrag.nearest(self) -> Connection? {
  least = try @points.values().map(point => distance(point, @corner)).min_by(each => each)
  if least > F64(@options.reach) { return none }

  tied = @points.keys().filter(offer => distance(@points[offer], @corner) == least)
  tied.last_where(offer => @given.has(offer)) else tied[tied.size - 1]
}

// Joins the held block, and returns the one that it displaces.
pub fn Model.join(edit self, held: BlockId, connection: Connection) -> BlockId? {
  place: Link = match connection {
    :below(id) => :under(id)
    :inside(id, part) => :in_part(id, part)
    :above(id) | :around(id, _) => @links[id]
  }

  displaced = if connection is :above(id) | :around(id, _) { id } else { @occupant(place) }
  if displaced is some(id) {
    last = @last_below(held)
    var homes: List<Link> = [:under(last)] + @parts_of(last, @shapes[id].form is :value(_))
    if connection is :around(_, mouth) { homes = [:in_part(held, mouth)] }
    homes.retain(home => @occupant(home) is none and @fits(id, home))
    @links[id] = homes.first_where(home => @default_of(home) is none) else homes.first() else :loose
  }

  @links[held] = place
  displaced
}

// Lists a block's parts in reading order, and perhaps those of the values in its sockets.
fn Model.parts_of(self, id: BlockId, is_deep: Bool) -> List<Link> {
  var places = List<Link>()
  for i, part in @shapes[id].parts {
    places.push(:in_part(id, i))
    if is_deep and part is :socket(_) and @occupant(:in_part(id, i)) is some(inner) {
      places.append(@parts_of(inner, true))
    }
  }

  places
}

// Gives a part this default, or none, and says whether that's allowed. If not, nothing changes.
pub fn Model.set_default(edit self, owner: BlockId, part: Int, default: Block?) -> Bool {
  if not @links.has(owner) or @shapes[owner].parts.get(part) is not some(:socket(_)) {
    return false
  }

  place = Link.in_part(owner, part)
  var next = copy self
  if @default_of(place) is some(previous) {
    next.shapes.swap_remove(previous)
    next.defaults.swap_remove(previous)
  }

  if default is some(block) {
    if next.shapes.has(block.id) or block.shape.parts.any(own => own is :socket(_) | :mouth) {
      return false
    }

    next.read_shape(block)
    next.defaults[block.id] = place
    if not next.fits(block.id, place) { return false }
  }

  self = next
  true
}

// Takes out one block. Returns a model of it with all that goes with it, and the leftovers in
// reading order.
pub fn Model.take_out(edit self, id: BlockId) -> (Model, List<BlockId>) {
  var values = List<BlockId>(), commands = List<BlockId>()
  for i, part in @shapes[id].parts {
    inner = @occupant(:in_part(id, i)) else continue
    if part is :mouth { commands.push(inner) } else { values.push(inner) }
  }

  is_value = @shapes[id].form is :value(_)
  var staying = (@parts_of(id, false) + [:under(id)]).filter_map(place => @occupant(place))
  if not is_value { staying.retain(each => not values.has(each)) }
  heir = if is_value { values.first() } else { commands.first() }
  below = @occupant(:under(id))

  var place = replace(edit @links[id], :loose), leftovers = copy staying
  for each in staying { @links[each] = :loose }
  for next in [heir, below] {
    if next is some(moved) and @fits(moved, place) {
      @links[moved] = place
      place = :under(@last_below(moved))
      leftovers.retain(each => each != moved)
    }
  }

  gone = Set.of(@shapes.keys().filter(each => @hangs_from(@owner(each), id)))
  var taken = copy self
  taken.keep_only(gone)
  @keep_only(Set.of(@shapes.keys()).difference(gone))
  (taken, leftovers)
}

fn Model.keep_only(edit self, ids: Set<BlockId>) {
  @shapes.retain((id, _) => ids.has(id))
  @links.retain((id, _) => ids.has(id))
  @defaults.retain((id, _) => ids.has(id))
}
