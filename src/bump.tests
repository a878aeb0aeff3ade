import /tests/kit { at, rect }

test "a block takes the shorter way out" {
  expect set_aside(rect(0, 0, 10, 10), [rect(0, 0, 20, 90)], 5, 100) == at(25, 0)
  expect set_aside(rect(0, 0, 10, 10), [rect(0, 0, 90, 20)], 5, 100) == at(0, 25)
}

test "where there's no room nearby, it's only nudged" {
  crowd = [rect(0, 0, 96, 96)]
  expect set_aside(rect(0, 0, 10, 10), crowd, 5, 101) == at(101, 0)
  expect set_aside(rect(0, 0, 10, 10), crowd, 5, 100) == at(5, 5)
  expect set_aside(rect(0, 0, 10, 10), crowd, 5, 2) == at(2, 2)
}

test "a slide ends at the first clear place" (boxes: List<(i8, i8, u8, u8)>, gap: u8) {
  obstacles = boxes.map(((x, y, width, height)) => rect(x, y, width / 4 + 1, Int(height) + 1))
  is_clear = List.filled_by(600, x => {
    padded = rect(x - gap, 0 - gap, 10 + 2 * Int(gap), 20 + 2 * Int(gap))
    not obstacles.any(obstacle => obstacle.overlaps(padded))
  })

  expect slide_right(rect(0, 0, 10, 20), obstacles, gap) == is_clear.find(true)
}
