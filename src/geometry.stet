// Points and rectangles, in whole units of the caller's choosing. x grows to the right, and y grows
// downward.

// Lengths and positions that come from the caller are limited, so that adding up a layout can't
// overflow.
pub type Length = Int where 0 <= it <= 1_000_000
pub const max_coordinate = 1_000_000_000

pub data Extent { width: Length, height: Length }

pub data Point { x: Int, y: Int }

pub data Rect { x: Int, y: Int, width: Int, height: Int }

pub fn Point.plus(self, other: Point) -> Point { Point { x: @x + other.x, y: @y + other.y } }

pub fn Point.minus(self, other: Point) -> Point { Point { x: @x - other.x, y: @y - other.y } }

pub fn Rect.corner(self) -> Point { Point { x: @x, y: @y } }

pub fn Rect.right(self) -> Int { @x + @width }

pub fn Rect.bottom(self) -> Int { @y + @height }

pub fn Rect.moved_by(self, offset: Point) -> Rect {
  Rect { ..self, x: @x + offset.x, y: @y + offset.y }
}

// The right and bottom edges are outside the rectangle.
pub fn Rect.has(self, point: Point) -> Bool {
  @x <= point.x < @right() and @y <= point.y < @bottom()
}

// Rectangles that only touch don't overlap.
pub fn Rect.overlaps(self, other: Rect) -> Bool {
  @x < other.right() and other.x < @right() and @y < other.bottom() and other.y < @bottom()
}

pub fn Rect.union(self, other: Rect) -> Rect {
  x = min(@x, other.x)
  y = min(@y, other.y)
  Rect { x, y, width: max(@right(), other.right()) - x, height: max(@bottom(), other.bottom()) - y }
}

// Distances are compared by their squares, which are whole numbers.
pub spec fn squared_distance(a: Point, b: Point) -> Int {
  (a.x - b.x) * (a.x - b.x) + (a.y - b.y) * (a.y - b.y)
}

// The square of a Length.
pub type Squared = Int where 0 <= it <= 1_000_000_000_000

// Returns none if the points are more than `limit` apart.
pub fn squared_distance_within(a: Point, b: Point, limit: Length) -> Squared? {
  claim if result is some(found) { found == squared_distance(a, b) }
  claim (result is none) == (squared_distance(a, b) > limit * limit)

  Point { x, y } = a.minus(b)
  if not (-limit <= x <= limit and -limit <= y <= limit) { return none }

  squared = x * x + y * y
  if squared <= limit * limit { squared } else { none }
}

// Says whether the points are at most `distance` apart.
pub fn is_within(a: Point, b: Point, distance: Length) -> Bool {
  claim result == (squared_distance(a, b) <= distance * distance)

  squared_distance_within(a, b, distance) is not none
}
