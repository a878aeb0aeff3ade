// Terms and lemmas about strides, and about the grid that holds the given points.

part of spread

spec fn cell_at(point: Point, margin: Length) -> Point {
  Point { x: point.x.floor_div(2 * margin + 1), y: point.y.floor_div(2 * margin + 1) }
}

spec fn Given.has(self, point: Point) -> Bool {
  @cells.get(cell_at(point, @margin)) is some(points) and points.has(point)
}

spec fn Given.is_near(self, point: Point) -> Bool {
  any other: Point {
    @has(other) and squared_distance(other, point) <= @margin * @margin
  }
}

// Says whether strides from `start` lead to `x`, and every point before that is crowded.
spec fn Given.is_full(self, start: Point, x: Int) -> Bool {
  is_in_step(Point { x, y: start.y }, start, @margin) and every point: Point {
    if is_in_step(point, start, @margin) and point.x < x { @is_near(point) }
  }
}

// One stride leads to the very next x in the same lane.
proof fn stride_keeps_lane(x: Int, margin: Length) {
  claim lane(x + 2 * margin + 1, margin) == lane(x, margin)
  claim every between in x + 1..x + 2 * margin + 1 { lane(between, margin) != lane(x, margin) }
}

// A point that's within the margin of `center` is in a cell that the square around `center`
// touches.
proof fn near_is_in_cells(point: Point, center: Point, margin: Length) {
  spec stride = 2 * margin + 1
  spec cell = cell_at(point, margin)

  claim if squared_distance(point, center) <= margin * margin {
    (center.x - margin).floor_div(stride) <= cell.x <= (center.x + margin).floor_div(stride)
      and (center.y - margin).floor_div(stride) <= cell.y <= (center.y + margin).floor_div(stride)
  }

  if squared_distance(point, center) <= margin * margin {
    cells_are_in_order(center.x - margin, point.x, stride)
    cells_are_in_order(point.x, center.x + margin, stride)
    cells_are_in_order(center.y - margin, point.y, stride)
    cells_are_in_order(point.y, center.y + margin, stride)
  }
}

proof fn cells_are_in_order(low: Int, high: Int, stride: Int) {
  require low <= high, stride > 0
  claim low.floor_div(stride) <= high.floor_div(stride)
}
