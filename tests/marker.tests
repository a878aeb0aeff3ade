// The insertion marker, which shows what a drop would do.

import snap_blocks { Displaced, Marker, Rect }
import ./kit { at, corner_of, dragging, move, repeat, start, step }

test "the marker shows where the held blocks would land, and the others make room" {
  var space = dragging([step(8), move(9)], [([start(1), step(2)], at(0, 0))])
  expect space.scene().marker is none

  space.drag_to(at(9, 45))
  scene = space.scene()
  expect scene.marker == Marker {
    connection: :below(1),
    bounds: Rect { x: 0, y: 40, width: 94, height: 80 },
    displaced: Displaced { block: 2, fate: :reattached(:below(9)) },
  }

  expect scene.blocks.map(block => (block.id, block.role))
    == [(1, :resting), (8, :marker), (9, :marker), (2, :resting), (8, :held), (9, :held)]
  expect corner_of(space, 2) == at(0, 120) and corner_of(space, 8) == at(9, 45)
  expect scene.block_at(at(2, 50)) is none and scene.block_at(at(12, 50)) == 8

  space.drag_to(at(300, 45))
  expect space.scene().marker is none and corner_of(space, 2) == at(0, 40)
}

test "a marker that wraps is stretched around the stack" {
  var space = dragging([repeat(9)], [([step(1, 60), step(2, 60)], at(0, 0))])
  space.drag_to(at(-12, -44))
  expect space.scene().marker?.bounds == Rect { x: -16, y: -40, width: 92, height: 136 }
}
