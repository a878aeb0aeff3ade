import /tests/kit { at, rect }

fn clear(x: Int, y: Int) -> Slide { Slide { offset: at(x, y), is_crowded: false } }

fn crowded(x: Int, y: Int) -> Slide { Slide { offset: at(x, y), is_crowded: true } }

test "a block takes the shorter way out" {
  expect set_aside(rect(0, 0, 10, 10), [rect(0, 0, 20, 90)], 5, 100) == clear(25, 0)
  expect set_aside(rect(0, 0, 10, 10), [rect(0, 0, 90, 20)], 5, 100) == clear(0, 25)
}

test "where there's no room nearby, it's only nudged" {
  crowd = [rect(0, 0, 96, 96)]
  expect set_aside(rect(0, 0, 10, 10), crowd, 5, 101) == clear(101, 0)
  expect set_aside(rect(0, 0, 10, 10), crowd, 5, 100) == crowded(5, 5)
  expect set_aside(rect(0, 0, 10, 10), crowd, 5, 2) == crowded(2, 2)
}

test "it's crowded if no slide is clear, even where the nudge happens to be" {
  neighbors = [rect(0, 0, 90, 2), rect(0, 0, 2, 90)]
  expect set_aside(rect(3, 3, 10, 10), neighbors, 5, 50) == crowded(5, 5)
}

test "a slide ends at the first clear place" (boxes: List<(i8, i8, u8, u8)>, gap: u8) {
  obstacles = boxes.map(((x, y, width, height)) => rect(x, y, width / 4 + 1, Int(height) + 1))
  is_clear = List.filled_by(600, x => {
    padded = rect(x - gap, 0 - gap, 10 + 2 * Int(gap), 20 + 2 * Int(gap))
    not obstacles.any(obstacle => obstacle.overlaps(padded))
  })

  expect slide_right(rect(0, 0, 10, 20), obstacles, gap) == is_clear.find(true)
}
