// Works out where every block of a stack is.

import ./block { Block, BlockId, Drawn, drawn, drawn_inside, leaf_is_drawn_alone }
import ./geometry { Point, Rect }
import ./outline { Style, arrange }
import ./shape { Part, Shape }

pub type Role =
  | resting
  | held    // It's following the pointer.
  | marker  // It's a second copy of a held block, which shows where that one would land.

pub data Placed {
  id: BlockId,
  shape: Frozen<Shape>,
  role: Role = :resting,

  // It belongs to its socket, and is showing because no value covers it.
  is_default: Bool = false,

  // Surrounds the block and everything inside it.
  bounds: Rect,

  // The strips that the block itself is made of: its rows and arms, then a spine for each mouth.
  body: List<Rect>,

  // Where each of the shape's parts is.
  parts: List<Rect>,
}

// A part of the block at this position in the output.
data Holder { block: Size, part: Size }

// Says whether `placed` has just these blocks, in the same order.
pub spec fn shows(placed: [Placed], blocks: [Drawn]) -> Bool {
  placed.size == blocks.size and every i, each in blocks {
    placed[i].id == each.block.id
      and placed[i].shape == each.block.shape
      and placed[i].is_default == each.is_default
  }
}

// Lists the blocks of a stack whose top left corner is `at`, each before the ones inside it. A
// default is only listed if it's showing.
pub fn lay_out(blocks: [Block], at: Point, style: Style) -> List<Placed> {
  claim shows(result, drawn(blocks, false))

  // A part's position depends on the sizes of its neighbors, so each block is first placed relative
  // to the part that holds it. One more pass then moves it, however deeply it's nested.
  var placed = List<Placed>(), holders = List<Holder?>()
  _ = measure(blocks, none, style, edit placed, edit holders)

  for i, holder in holders {
    origin = if holder is some(found) { placed[found.block].parts[found.part].corner() } else { at }
    placed[i].move_by(origin)
  }

  placed
}

fn Placed.move_by(edit self, offset: Point) {
  @bounds = @bounds.moved_by(offset)
  for edit strip in @body { strip = strip.moved_by(offset) }
  for edit part in @parts { part = part.moved_by(offset) }
}

// Adds the blocks to the output as if their stack began at (0, 0), and returns its bounds.
fn measure(
  blocks: [Block],
  holder: Holder?,
  style: Style,
  edit placed: List<Placed>,
  edit holders: List<Holder?>,
  is_default: Bool = false,
) -> Rect {
  spec start = (old placed).size

  claim (old placed).is_prefix_of(placed) and shows(placed[start..], drawn(blocks, is_default))

  var width = 0, height = 0
  for done, block in blocks {
    invariant shows(placed[start..], drawn(blocks[..done], is_default))

    position = placed.size
    placed.push(Placed {
      id: block.id,
      shape: block.shape,
      is_default,
      bounds: sized(0, 0),
      body: [],
      parts: [],
    })

    holders.push(holder)

    var parts = List<Rect>()
    spec before = placed
    for part, inside in block.contents {
      invariant before.is_prefix_of(placed)
      invariant shows(placed[before.size..], drawn_inside(block, part))

      here = Holder { block: position, part }
      parts.push(
        if not inside.is_empty() {
          measure(inside, here, style, edit placed, edit holders)
        } else if block.default_in(part) is some(default) {
          proof leaf_is_drawn_alone(default)
          measure([default], here, style, edit placed, edit holders, is_default: true)
        } else {
          size_when_empty(block.shape.parts[part], style)
        }
      )
    }

    row_height = if block.shape.form is :value(_) {
      style.value_height
    } else {
      style.command_height
    }

    outline = arrange(block.shape.parts, parts, row_height, style)

    edit entry = placed[position]
    entry.bounds = outline.bounds
    entry.body = outline.body
    entry.parts = outline.parts
    entry.move_by(Point { x: 0, y: height })

    width = max(width, entry.bounds.width)
    height += entry.bounds.height
  }

  sized(width, height)
}

fn size_when_empty(part: Part, style: Style) -> Rect {
  match part {
    :label(_, extent) => sized(extent.width, extent.height)
    :socket(_) => sized(style.min_width, style.value_height)
    :mouth => sized(style.min_width, style.empty_mouth_height)
    :line_break => sized(0, 0)
  }
}

fn sized(width: Int, height: Int) -> Rect { Rect { x: 0, y: 0, width, height } }

// Returns the top left corner of one of the blocks.
pub fn corner_in(blocks: [Placed], id: BlockId) -> Point {
  block = blocks.first_where(each => each.id == id) else panic("the block was laid out")
  block.bounds.corner()
}

// Returns the smallest rectangle that surrounds the blocks.
pub fn bounds_of(blocks: [Placed]) -> Rect {
  require not blocks.is_empty()

  var bounds = blocks[0].bounds
  for block in blocks { bounds = bounds.union(block.bounds) }
  bounds
}
