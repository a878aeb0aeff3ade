// Where a block that has lost its place is set down, and whether that's reported as crowded.

import snap_blocks { Block, Bumped, Displaced, Length, Options, Point }
import ./kit {
  after_drop, at, choice, corner_of, dragging, make, move, number, outlines, socket, start, step,
  stop, workspace_of,
}

test "a cap bumps aside what was below it" {
  (space, displaced) = after_drop([start(1), step(2), step(3)], [stop(9)], at(0, 40))
  expect outlines(space) == ["1 9", "2 3"]
  expect displaced == Displaced { block: 2, fate: :bumped(at(0, 96)) }
  expect corner_of(space, 2) == at(0, 96)
}

test "a value bumps aside the one that it replaces" {
  resting = [move(1).holding(1, [number(2)]), move(3), move(4)]
  (space, displaced) = after_drop(resting, [number(9)], at(54, 8))
  expect outlines(space) == ["1(9) 3() 4()", "2"]
  expect displaced == Displaced { block: 2, fate: :bumped(at(114, 8)) }
}

test "a bumped block keeps clear of other stacks too" {
  var space = dragging([stop(9)], [([start(1), step(2)], at(0, 0)), ([step(3)], at(0, 110))])
  space.drag_to(at(0, 40))
  expect space.drop().displaced == Displaced { block: 2, fate: :bumped(at(112, 40)) }
  expect outlines(space) == ["3", "1 9", "2"]
}

test "all of a bumped stack keeps the caller's gap, even from a stack at the back" {
  stacks: List<(List<Block>, Point)> = [
    ([step(4)], at(0, 169)),  // Block 3 would end 4 units above this, if it slid downward.
    ([step(5)], at(1000, 0)),
    ([start(1), step(2), step(3)], at(0, 0)),
  ]

  var space = dragging([stop(9)], stacks, Options { bump_gap: 5 })
  space.drag_to(at(0, 40))
  expect space.drop().displaced == Displaced { block: 2, fate: :bumped(at(101, 40)) }
}

test "the marker says where a block would be bumped to" {
  var space = dragging([number(9)], [([move(1).holding(1, [number(2)])], at(0, 0))])
  space.drag_to(at(54, 8))

  marker = space.scene().marker else panic("a socket is in reach")
  expect marker.displaced == Displaced { block: 2, fate: :bumped(corner_of(space, 2)) }
  expect space.drop().displaced == marker.displaced
}

fn steps(count: Size, width: Length) -> List<Block> {
  List.filled_by(count, i => step(10 + i, width))
}

test "the marker and the drop say whether a bump is crowded" {
  (width, corner, is_crowded) = each((494, at(70, 24), true), (40, at(114, 8), false))
  script = [move(1).holding(1, [number(2)])] + steps(10, width)
  var space = dragging([number(9)], [(script, at(0, 0))])
  space.drag_to(at(54, 8))

  expected = Displaced { block: 2, fate: :bumped(corner), is_crowded }
  expect space.scene().marker?.displaced == expected
  expect space.drop().displaced == expected
}

test "taking out says whether a leftover is crowded" {
  (width, corner, is_crowded) = each((494, at(32, 136), true), (40, at(72, 120), false))
  var space = workspace_of([[choice(1, [step(2)], [step(3)])] + steps(12, width)])
  expect space.take_out(1).bumped == [Bumped { block: 3, at: corner, is_crowded }]
}

test "a bump is crowded only if the range is too short for the nearest clear place" {
  (bump_range, corner, is_crowded) = each((48, at(54, 56), false), (47, at(70, 24), true))
  script: List<Block> = [move(1).holding(1, [number(2)])]
  var space = dragging([number(9)], [(script, at(0, 0))], Options { bump_range })
  space.drag_to(at(54, 8))
  expect space.drop().displaced == Displaced { block: 2, fate: :bumped(corner), is_crowded }
}

test "each leftover says for itself whether it's crowded" {
  (bump_range, corner, is_crowded) = each((8, at(100, 12), true), (12, at(104, 4), false))
  var list = make(1, :value("list"), List.filled(3, socket("number")))
  for part in 0..3 { list = list.holding(part, [number(2 + part)]) }

  var space = workspace_of([[list]], Options { bump_range })
  expect space.take_out(1).bumped == [
    Bumped { block: 3, at: at(52, 4), is_crowded: false },
    Bumped { block: 4, at: corner, is_crowded },
  ]
}
