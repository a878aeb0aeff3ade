// Draws a scene as SVG.

import markup
import snap_blocks { Placed, Rect, Scene }

table color_of(shape_name: Str) -> Str {
  "event"    => "#c98a00"
  "control"  => "#e0672c"
  "operator" => "#2e9e5b"
  "number"   => "#7a55c7"
  else       => "#3b7ddd"
}

pub fn draw(scene: Scene) -> List<Html> { scene.blocks.map(draw_block) }

fn draw_block(block: Placed) -> Html {
  radius = if block.shape.form is :value(_) { 10 } else { 0 }
  var body = block.body.map(strip => box(strip, radius))
  var details = List<Html>()

  // A tab on the bottom, and a notch in the top, show where the block joins others.
  tab = Rect { x: block.bounds.x + 12, y: block.bounds.bottom(), width: 16, height: 4 }
  if block.shape.form.joins_below() { body.push(box(tab, 0)) }
  if block.shape.form.joins_above() { details.push(shade(Rect { ..tab, y: block.bounds.y }, 0)) }

  for i, part in block.shape.parts {
    rect = block.parts[i]
    match part {
      :label(text, _) =>
        details.push("<text x='{rect.x}' y='{rect.y + 12}' fill='white'>{text}</text>")
      :socket(_) => details.push(shade(rect, 10))
      :mouth | :line_break => {}
    }
  }

  color = if block.role is :marker { "#c5cad3" } else { color_of(block.shape.name) }
  opacity = if block.role is :held { 0.85 } else { 1.0 }

  // The body is drawn again over its edges, which hides the seams between its strips.
  edges: Html = "<g stroke='#444444' stroke-width='2'>{body}</g>"
  "<g fill='{color}' opacity='{opacity}'>{edges}{body}{details}</g>"
}

fn box(rect: Rect, radius: Int) -> Html {
  "<rect x='{rect.x}' y='{rect.y}' width='{rect.width}' height='{rect.height}' rx='{radius}'/>"
}

fn shade(rect: Rect, radius: Int) -> Html {
  "<g fill='black' opacity='0.25'>{box(rect, radius)}</g>"
}
