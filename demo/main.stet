// Plays five drags, and prints an SVG picture of each one's preview above its result.

import markup
import snap_blocks { Block, Point, Workspace }
import ./drawing { draw }
import ./palette { action, move, number, plus, repeat, stop, when_clicked }

const panel_width = 290
const panel_height = 240

data Story { title: Text, block: Block, to: Point }

fn stories() -> List<Story> {
  [
    Story { title: "Insert", block: action(9, "beep"), to: Point { x: 22, y: 92 } },
    Story { title: "Wrap", block: repeat(9), to: Point { x: -30, y: 0 } },
    Story { title: "Rehome a value", block: plus(9), to: Point { x: 62, y: 66 } },
    Story { title: "Bump a value", block: number(9, 99), to: Point { x: 62, y: 66 } },
    Story { title: "Bump a stack", block: stop(9), to: Point { x: 22, y: 92 } },
  ]
}

// Returns the picture during the drag, and the one after the drop.
fn play(story: Story) -> (List<Html>, List<Html>) {
  var space = Workspace()
  script = [when_clicked(1), move(2).holding(1, [number(3, 10)]), action(4, "turn left")]
  space.add(script, Point { x: 0, y: 0 })

  shelf = Point { x: 300, y: 0 }
  space.add([story.block], shelf)
  space.start_drag(story.block.id, shelf)
  space.drag_to(story.to)
  during = draw(space.scene())

  space.drop()
  (during, draw(space.scene()))
}

fn main() {
  var panels = List<Html>()
  for i, story in stories() {
    (during, after) = play(story)
    panels.push("""
      <g transform="translate({40 + i * panel_width} 60)">
        <text y="-30" font-weight="bold" font-size="16">{story.title}</text>
        <g>{during}</g>
        <g transform="translate(0 {panel_height})">{after}</g>
      </g>
      """)
  }

  picture: Html = """
    <svg xmlns="http://www.w3.org/2000/svg" width="{panels.size * panel_width}"
      height="{2 * panel_height + 60}" font-family="monospace" font-size="13">
      <rect width="100%" height="100%" fill="white"/>
      {panels}
    </svg>
    """
  Console.print(picture.text())
}
