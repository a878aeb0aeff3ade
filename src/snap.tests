import /tests/kit { at }

test "the nearest point in reach is chosen, and reach is a circle" {
  points = [at(0, 0), at(20, 0)]
  expect choose(points, at(9, 0), none, 10, 4) == 0
  expect choose(points, at(10, 0), none, 10, 4) == 1
  expect choose(points, at(-6, 8), none, 10, 4) == 0
  expect choose(points, at(-7, 8), none, 10, 4) is none
  expect choose([], at(0, 0), none, 10, 4) is none
}

test "the current point is kept until another is closer by more than the margin" {
  points = [at(0, 0), at(20, 0)]
  expect choose(points, at(12, 0), 0, 30, 4) == 0 and choose(points, at(13, 0), 0, 30, 4) == 1
  expect choose(points, at(8, 0), 1, 30, 4) == 1 and choose(points, at(7, 0), 1, 30, 4) == 0
  expect choose(points, at(10, 0), 0, 30, 0) == 0
}

test "the current point is given up when it goes out of reach" {
  points = [at(0, 0), at(20, 0)]
  expect choose(points, at(11, 0), 0, 10, 100) == 1
  expect choose(points, at(-11, 0), 0, 10, 100) is none
}

test "the margin is a distance, in any direction" {
  for near in 0..200 {
    for far in 0..200 {
      expect is_clearly_closer(near, far, 3) == (F64(near).sqrt() + 3.0 < F64(far).sqrt())
    }
  }
}

test "the largest distances don't overflow" {
  points = [at(-1_000_000, 0), at(0, 1), at(4_000_000_000, -4_000_000_000)]
  expect choose(points, at(0, 0), 0, 1_000_000, 999_998) == 1
  expect choose(points, at(0, 0), 0, 1_000_000, 999_999) == 0
}
