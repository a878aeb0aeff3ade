// Dropping a block so that its mouth goes around others.

import snap_blocks { Displaced }
import ./kit {
  after_drop, at, corner_of, forever, if_else, label, make, outlines, repeat, start, step,
}

test "a mouth wraps a whole stack, which stays still" {
  (space, displaced) = after_drop([step(1), step(2)], [repeat(8), step(9)], at(-20, -38))
  expect outlines(space) == ["8(1 2) 9"] and corner_of(space, 1) == at(0, 0)
  expect displaced == Displaced { block: 1, fate: :reattached(:inside(8, 1)) }
}

test "in the middle of a stack, lining up the mouth wraps and lining up the top inserts" {
  resting = [start(1), step(2), step(3), step(4)]
  expect outlines(after_drop(resting, [repeat(9)], at(-16, 40)).0) == ["1 2 9(3 4)"]
  expect outlines(after_drop(resting, [repeat(9)], at(0, 80)).0) == ["1 2 9() 3 4"]
}

test "a loop can go just above another loop, or around that one's contents" {
  resting = [start(1), repeat(2).holding(1, [step(3)])]
  expect outlines(after_drop(resting, [repeat(9)], at(0, 40)).0) == ["1 9() 2(3)"]
  expect outlines(after_drop(resting, [repeat(9)], at(0, 52)).0) == ["1 2(9(3))"]
}

test "blocks in a mouth can be wrapped, by a cap too" {
  resting = [repeat(1).holding(1, [step(2)]), step(3)]
  expect outlines(after_drop(resting, [forever(9)], at(0, 0)).0) == ["1(9(2)) 3"]
}

test "any empty mouth wraps, and a full one doesn't" {
  expect outlines(after_drop([step(1)], [if_else(9)], at(-16, -104)).0) == ["9(||1)"]

  full = repeat(9).holding(1, [step(8)])
  expect outlines(after_drop([step(1)], [full], at(-16, -40)).0) == ["1", "9(8)"]
}

test "a hat isn't wrapped, and only wraps a whole stack" {
  expect outlines(after_drop([start(1)], [repeat(9)], at(-16, -40)).0) == ["1", "9()"]

  define = make(9, :hat, [label(60), :mouth])
  expect outlines(after_drop([step(1), step(2)], [define], at(-16, -40)).0) == ["9(1 2)"]
  expect outlines(after_drop([step(1), step(2)], [define], at(-16, 12)).0) == ["1 2", "9()"]
}

test "a value with a mouth doesn't wrap, but commands can be dropped in it" {
  ring = make(9, :value("script"), [:mouth])
  expect outlines(after_drop([step(1)], [ring], at(-16, -16)).0) == ["1", "9()"]
  expect outlines(after_drop([ring], [step(1)], at(16, 16)).0) == ["9(1)"]
}
