import /tests/kit { if_else, label, make, move, number, plus, rect, repeat, step }
import ./geometry { Extent }
import ./shape { Form }

fn at_origin(blocks: [Block]) -> List<Placed> { lay_out(blocks, Point { x: 0, y: 0 }, Style {}) }

test "a stack's blocks follow each other down from its corner" {
  placed = lay_out([step(1, 60), move(2)], Point { x: 100, y: -10 }, Style {})
  expect placed.map(block => block.bounds) == [rect(100, -10, 76, 40), rect(100, 30, 94, 40)]
  expect placed[1].parts == [rect(108, 42, 40, 16), rect(154, 38, 32, 24)]
}

test "a row grows around its values, and centers its parts" {
  sum = plus(2).holding(0, [plus(3).holding(2, [number(4)])])
  placed = at_origin([move(1).holding(1, [sum])])
  expect placed.map(block => block.id) == [1, 2, 3, 4]
  expect placed.map(block => block.bounds)
    == [rect(0, 0, 238, 48), rect(54, 4, 176, 40), rect(62, 8, 106, 32), rect(124, 12, 36, 24)]
  expect placed[0].parts[0] == rect(8, 16, 40, 16)
}

test "a mouth grows around its stack, which may stick out past the rows" {
  expect at_origin([repeat(1)])[0].bounds == rect(0, 0, 76, 80)

  placed = at_origin([repeat(1).holding(1, [step(2, 60), move(3)]), step(4, 60)])
  expect placed.map(block => block.bounds)
    == [rect(0, 0, 110, 136), rect(16, 40, 76, 40), rect(16, 80, 94, 40), rect(0, 136, 76, 40)]
  expect placed[0].body == [rect(0, 0, 76, 40), rect(0, 120, 76, 16), rect(0, 40, 16, 80)]
}

test "a row between two mouths takes the place of an arm" {
  placed = at_origin([if_else(1)])[0]
  expect placed.parts[2] == rect(16, 40, 32, 24) and placed.parts[4] == rect(16, 104, 32, 24)
  expect at_origin([make(1, :command, [:mouth, :mouth])])[0].parts
    == [rect(16, 16, 32, 24), rect(16, 56, 32, 24)]
}

test "a line break starts a row, and a block with no parts still has one" {
  placed = at_origin([make(1, :command, [label(10), :line_break, label(50), :line_break])])[0]
  expect placed.body == [rect(0, 0, 66, 40), rect(0, 40, 66, 40)]
  expect at_origin([make(1, :command, [])])[0].bounds == rect(0, 0, 32, 40)
}

fn is_within(inner: Rect, outer: Rect) -> Bool {
  outer.x <= inner.x <= inner.right() <= outer.right()
    and outer.y <= inner.y <= inner.bottom() <= outer.bottom()
}

test "in any shape and style, parts are apart and inside their block" (
  form: Form,
  parts: List<Part>,
  style: Style,
) {
  var block = make(0, form, parts)
  for i, part in parts {
    if part is :mouth { block = block.holding(i, [repeat(i + 1)]) }
    if part is :socket(:any_type) { block = block.holding(i, [plus(i + 1)]) }
  }

  placed = lay_out([block], Point { x: 7, y: 9 }, style)
  outer = placed[0]
  expect outer.body.all(strip => is_within(strip, outer.bounds))
  for inner in placed[1..] { expect inner.bounds == outer.parts[inner.id - 1] }

  for i, part in outer.parts {
    expect is_within(part, outer.bounds)
    expect not outer.parts[..i].any(earlier => earlier.overlaps(part))
    if parts[i] is :label(_, extent) {
      expect extent == Extent { width: part.width, height: part.height }
      expect outer.body.any(strip => is_within(part, strip))
    }

    if parts[i] is :mouth { expect not outer.body.any(strip => strip.overlaps(part)) }
  }
}

test "in any shape and style, a default is laid out just as a value would be" (
  parts: List<Part>,
  extent: Extent,
  style: Style,
) {
  var with_values = make(0, :command, parts), with_defaults = make(0, :command, parts)
  for i, part in parts {
    if part is not :socket(:any_type) { continue }
    value = make(i + 1, :value("text"), [:label("", extent), :line_break, label(20)])
    with_values = with_values.holding(i, [value])
    with_defaults = with_defaults.with_default(i, value)
  }

  corner = Point { x: 7, y: 9 }
  expect lay_out([with_defaults], corner, style)
    == lay_out([with_values], corner, style).map(each => Placed { ..each, is_default: each.id > 0 })
}
