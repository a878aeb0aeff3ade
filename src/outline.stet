// Arranges the parts of one block, given how much room each needs.

import ./geometry { Length, Rect }
import ./shape { Part }

pub data Style {
  padding_x: Length = 8,  // From the ends of a row to its parts.
  padding_y: Length = 4,  // Above and below the tallest part of a row.
  spacing: Length = 6,  // Between the parts of a row.
  command_height: Length = 40,  // The least height of a row in a hat, a command or a cap.
  value_height: Length = 24,  // The least height of a row in a value, and that of an empty socket.
  min_width: Length = 32,  // The least width of a block, and that of an empty socket or mouth.
  empty_mouth_height: Length = 24,
  spine_width: Length = 16,  // Of the strip to the left of a mouth.
  arm_height: Length = 16,   // Of the strip above or below a mouth, where there's no row.
}

// Every rectangle is relative to the block's top left corner.
pub data Outline { bounds: Rect, body: List<Rect>, parts: List<Rect> }

// `parts` has the size of each of the shape's parts, and the result says where they go.
pub fn arrange(kinds: [Part], take parts: List<Rect>, row_height: Length, style: Style) -> Outline {
  require parts.size == kinds.size

  var rows = List<Rect>(), spines = List<Rect>()
  var y = 0, row_start = 0, is_open_above = true
  for i, kind in kinds {
    if kind is :label(_, _) | :socket(_) { continue }

    if row_start < i {
      row = arrange_row(edit parts[row_start..i], y, row_height, style)
      rows.push(row)
      y = row.bottom()
      is_open_above = false
    }

    row_start = i + 1
    if kind is :mouth {
      if is_open_above {
        rows.push(Rect { x: 0, y, width: 0, height: style.arm_height })
        y += style.arm_height
      }

      parts[i].x = style.spine_width
      spines.push(Rect { x: 0, y, width: style.spine_width, height: parts[i].height })
      is_open_above = true
    }

    parts[i].y = y
    y += parts[i].height
  }

  if row_start < kinds.size or rows.is_empty() {
    rows.push(arrange_row(edit parts[row_start..], y, row_height, style))
  } else if is_open_above {
    rows.push(Rect { x: 0, y, width: 0, height: style.arm_height })
  }

  close_outline(rows, spines, parts, style)
}

// Puts parts side by side, centered on one line, and returns the row that surrounds them.
fn arrange_row(edit parts: [Rect], y: Int, least_height: Length, style: Style) -> Rect {
  var height: Int = least_height
  for part in parts { height = max(height, part.height + 2 * style.padding_y) }

  var x: Int = style.padding_x
  for i, edit part in parts {
    if i > 0 { x += style.spacing }
    part.x = x
    part.y = y + (height - part.height) / 2
    x += part.width
  }

  Rect { x: 0, y, width: x + style.padding_x, height }
}

// Makes the rows equally wide. What's in a mouth may stick out past them, but not past the bounds.
fn close_outline(
  take rows: List<Rect>,
  spines: [Rect],
  take parts: List<Rect>,
  style: Style,
) -> Outline {
  var width: Int = style.min_width, height = 0
  for row in rows {
    width = max(width, row.width)
    height = row.bottom()
  }

  for edit row in rows { row.width = width }
  for part in parts { width = max(width, part.right()) }

  rows.extend(spines)
  Outline { bounds: Rect { x: 0, y: 0, width, height }, body: rows, parts }
}
