import /tests/kit { at }

fn targets_at(points: [Point]) -> List<Target> {
  points.map(point => Target { connection: :below(0), stack: 0, point, room: :not_found })
}

test "the nearest target in reach is chosen, and reach is a circle" {
  targets = targets_at([at(0, 0), at(20, 0)])
  expect choose(targets, at(9, 0), none, 10, 4) == 0
  expect choose(targets, at(10, 0), none, 10, 4) == 1
  expect choose(targets, at(-6, 8), none, 10, 4) == 0
  expect choose(targets, at(-7, 8), none, 10, 4) is none
  expect choose([], at(0, 0), none, 10, 4) is none
}

test "a target with no room loses a tie to one that has room, but wins if it's nearer" {
  var targets = targets_at([at(0, 0), at(20, 0)])
  targets[0].room = :found
  expect choose(targets, at(10, 0), none, 30, 4) == 0
  expect choose(targets, at(11, 0), none, 30, 4) == 1
}

test "the current target is kept until another is closer by more than the margin" {
  targets = targets_at([at(0, 0), at(20, 0)])
  expect choose(targets, at(12, 0), 0, 30, 4) == 0 and choose(targets, at(13, 0), 0, 30, 4) == 1
  expect choose(targets, at(8, 0), 1, 30, 4) == 1 and choose(targets, at(7, 0), 1, 30, 4) == 0
  expect choose(targets, at(10, 0), 0, 30, 0) == 0
}

test "the current target is given up when it goes out of reach" {
  targets = targets_at([at(0, 0), at(20, 0)])
  expect choose(targets, at(11, 0), 0, 10, 100) == 1
  expect choose(targets, at(-11, 0), 0, 10, 100) is none
}

test "the margin is a distance, in any direction" {
  for near in 0..200 {
    for far in 0..200 {
      expect is_clearly_closer(near, far, 3) == (F64(near).sqrt() + 3.0 < F64(far).sqrt())
    }
  }
}

test "the largest distances don't overflow" {
  targets = targets_at([at(-1_000_000, 0), at(0, 1), at(4_000_000_000, -4_000_000_000)])
  expect choose(targets, at(0, 0), 0, 1_000_000, 999_998) == 1
  expect choose(targets, at(0, 0), 0, 1_000_000, 999_999) == 0
}
