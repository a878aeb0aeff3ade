// Filling the sockets and mouths of a block, before it's on a workspace.

import ./kit {
  if_else, label, make, move, number, outline, plus, repeat, say, start, step, stop, truth,
}

test "blocks are nested in sockets and mouths" {
  sum = plus(4).holding(2, [number(5)])
  block = if_else(1).holding(1, [truth(2)]).holding(4, [move(3).holding(1, [sum]), stop(6)])
  expect outline([block]) == "1(2||3(4(|5)) 6)"
}

test "a socket takes one value of a type that it lists" {
  expect move(1).holding(1, [truth(2)]) fails :does_not_fit(2)
  expect move(1).holding(1, [number(2), number(3)]) fails :does_not_fit(3)
  expect say(1).holding(1, [step(2)]) fails :does_not_fit(2)
  expect outline([say(1).holding(1, [each(truth(2), number(2))])]) == "1(2)"

  either = make(1, :command, [:socket(:one_of(["boolean", "number"])), :socket(:one_of([]))])
  expect outline([either.holding(0, [number(2)])]) == "1(2|)"
  expect either.holding(1, [number(2)]) fails :does_not_fit(2)
}

test "a mouth takes commands that interlock" {
  expect repeat(1).holding(1, [each(start(2), number(2))]) fails :does_not_fit(2)
  expect repeat(1).holding(1, [stop(2), step(3)]) fails :does_not_fit(3)
  expect repeat(1).holding(1, [step(2), start(3)]) fails :does_not_fit(3)
}

test "only an empty socket or mouth can be filled" {
  expect move(1).holding(0, [number(2)]) fails :does_not_fit(2)
  expect move(1).holding(2, [number(2)]) fails :no_such_part(1, 2)
  expect move(1).holding(-1, [number(2)]) fails :no_such_part(1, -1)
  expect move(1).holding(1, [number(2)]).holding(1, [number(3)]) fails :occupied(1, 1)
}

test "a socket may have a default, a value, both or neither" {
  expect outline([plus(1).with_default(2, number(2))]) == "1(|[2])"
  expect outline([plus(1).with_default(2, number(2)).holding(0, [number(3)])]) == "1(3|[2])"

  both = move(1).with_default(1, number(2)).holding(1, [number(3)])
  expect outline([both]) == "1(3[2])" and both.default_in(1) == number(2)
  expect both == move(1).holding(1, [number(3)]).with_default(1, number(2))
  expect both.default_in(each(-1, 0, 2)) is none
}

test "a default is a value that its socket takes, with no socket or mouth" {
  expect move(1).with_default(1, each(truth(2), step(2))) fails :does_not_fit(2)
  expect say(1).with_default(1, step(2)) fails :does_not_fit(2)

  with_mouth = make(2, :value("number"), [label(20), :mouth])
  expect move(1).with_default(1, each(plus(2), with_mouth)) fails :cannot_be_default(2)

  two_rows = make(2, :value("text"), [label(20), :line_break, label(20)])
  expect outline([say(1).with_default(1, two_rows)]) == "1([2])"
}

test "only a socket can be given a default, and only one" {
  expect move(1).with_default(0, number(2)) fails :no_such_socket(1, 0)
  expect repeat(1).with_default(1, each(step(2), number(2))) fails :no_such_socket(1, 1)
  expect move(1).with_default(each(-1, 2), number(2)) fails :no_such_part(1, _)
  expect move(1).with_default(1, number(2)).with_default(1, number(3)) fails :occupied(1, 1)
}
