// Scenes and drags use the caller's style.

import snap_blocks { Displaced, Extent, Options, Style }
import ./kit { at, make, move, rect, repeat, step, stop, workspace_of }

// No two lengths are equal, and none is its default.
const roomy = Options {
  style: Style {
    padding_x: 30,
    padding_y: 45,
    spacing: 25,
    command_height: 200,
    value_height: 120,
    min_width: 70,
    empty_mouth_height: 90,
    spine_width: 50,
    arm_height: 35,
  },
  reach: 0,
}

test "a scene is laid out in the caller's style" {
  tall = make(4, :value("number"), [:label("", Extent { width: 4, height: 60 })])
  blocks = workspace_of([[move(1), repeat(2), move(3).holding(1, [tall])]], roomy).scene().blocks

  expect blocks.map(block => block.bounds) == [
    rect(0, 0, 195, 210),
    rect(0, 210, 120, 325),
    rect(0, 535, 195, 240),
    rect(95, 580, 70, 150),
  ]
  expect blocks[0].parts == [rect(30, 97, 40, 16), rect(95, 45, 70, 120)]
  expect blocks[1].parts == [rect(30, 302, 60, 16), rect(50, 410, 70, 90)]
  expect blocks[1].body == [rect(0, 210, 120, 200), rect(0, 500, 120, 35), rect(0, 410, 50, 90)]
}

test "blocks are lifted, previewed and bumped in the caller's style" {
  var space = workspace_of([[step(1, 60), step(2, 60)], [step(8, 60), stop(9)]], roomy)
  space.start_drag(9, at(1000, 200))

  space.drag_to(at(0, 40))
  expect space.scene().blocks.map(block => block.bounds) == [
    rect(0, 0, 120, 200),
    rect(0, 200, 120, 200),
    rect(1000, 0, 120, 200),
    rect(0, 40, 100, 200),
  ]

  expect space.drag_to(at(0, 200)) == :below(1)
  expect space.scene().marker?.bounds == rect(0, 200, 100, 200)
  expect space.drop().displaced == Displaced { block: 2, fate: :bumped(at(136, 200)) }
}
