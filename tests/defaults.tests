// Sockets that come filled in.

import snap_blocks { Block, Workspace }
import ./kit { at, move, number, outline, outlines, plus, step, variable, workspace_of }

// A move whose default, 2, is showing.
fn plain() -> Block { move(1).with_default(1, number(2)) }

// The same, with the default hidden by 3.
fn covered() -> Block { plain().holding(1, [variable(3)]) }

test "a default's id has to be unused, and stays in use while it's hidden" {
  var space = workspace_of([[each(plain(), covered())]])
  expect space.add([step(2)], at(0, 0)) fails :duplicate_id(2)
  expect space.add([move(4).with_default(1, number(each(1, 2, 4)))], at(0, 0)) fails :duplicate_id(
    _
  )

  twins = plus(4).with_default(0, number(5)).with_default(2, number(5))
  expect space.add([twins], at(0, 0)) fails :duplicate_id(5)
  expect space.stacks.size == 1
}

test "a removed block takes its defaults with it, and frees their ids" {
  var space = workspace_of([[covered(), move(4).with_default(1, number(5))]])
  expect outline(space.remove(1)) == "1(3[2]) 4([5])"

  space.add([step(2), step(5)], at(0, 0))
  expect outlines(space) == ["2 5"]
}
