// A bump says whether it was crowded, which is when no slide within the bump range was clear.

import snap_blocks { Block, Bumped, Displaced, Length, Options }
import ./kit { at, choice, dragging, make, move, number, socket, step, workspace_of }

fn steps(count: Size, width: Length) -> List<Block> {
  List.filled_by(count, i => step(10 + i, width))
}

test "the marker and the drop say whether a bump is crowded" {
  (width, corner, is_crowded) = each((494, at(70, 24), true), (40, at(114, 8), false))
  script = [move(1).holding(1, [number(2)])] + steps(10, width)
  var space = dragging([number(9)], [(script, at(0, 0))])
  space.drag_to(at(54, 8))

  expected = Displaced { block: 2, fate: :bumped(corner), is_crowded }
  expect space.scene().marker?.displaced == expected
  expect space.drop().displaced == expected
}

test "taking out says whether a leftover is crowded" {
  (width, corner, is_crowded) = each((494, at(32, 136), true), (40, at(72, 120), false))
  var space = workspace_of([[choice(1, [step(2)], [step(3)])] + steps(12, width)])
  expect space.take_out(1).bumped == [Bumped { block: 3, at: corner, is_crowded }]
}

test "a bump is crowded only if the range is too short for the nearest clear place" {
  (bump_range, corner, is_crowded) = each((48, at(54, 56), false), (47, at(70, 24), true))
  script: List<Block> = [move(1).holding(1, [number(2)])]
  var space = dragging([number(9)], [(script, at(0, 0))], Options { bump_range })
  space.drag_to(at(54, 8))
  expect space.drop().displaced == Displaced { block: 2, fate: :bumped(corner), is_crowded }
}

test "each leftover says for itself whether it's crowded" {
  (bump_range, corner, is_crowded) = each((8, at(100, 12), true), (12, at(104, 4), false))
  var list = make(1, :value("list"), List.filled(3, socket("number")))
  for part in 0..3 { list = list.holding(part, [number(2 + part)]) }

  var space = workspace_of([[list]], Options { bump_range })
  expect space.take_out(1).bumped == [
    Bumped { block: 3, at: at(52, 4), is_crowded: false },
    Bumped { block: 4, at: corner, is_crowded },
  ]
}
