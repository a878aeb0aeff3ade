// Chooses which target the held blocks snap to.

import ./geometry { Length, Point }
import ./target { Target }

// Returns the position in `targets` of the one to preview, now that the held blocks are at
// `corner`. `current` is the one that was previewed until now. Of two that are equally near, the
// later wins.
pub fn choose(
  targets: [Target],
  corner: Point,
  current: Size?,
  reach: Length,
  margin: Length,
) -> Size? {
  require if current is some(i) { i < targets.size }

  (nearest, nearest_squared) = try find_nearest(targets, corner, reach)
  kept = current else return nearest
  kept_squared = squared_distance_within(targets[kept].point, corner, reach) else return nearest
  if is_clearly_closer(nearest_squared, kept_squared, margin) { nearest } else { kept }
}

// The square of a distance that's within reach. Squares are exact, where distances aren't.
type Squared = Int where 0 <= it <= 1_000_000_000_000

fn find_nearest(targets: [Target], corner: Point, reach: Length) -> (Size, Squared)? {
  var nearest: (Size, Squared)? = none
  for i, target in targets {
    squared = squared_distance_within(target.point, corner, reach) else continue
    if nearest is some((_, least)) and least < squared { continue }
    nearest = (i, squared)
  }

  nearest
}

// Returns none if the points are more than `reach` apart.
fn squared_distance_within(a: Point, b: Point, reach: Length) -> Squared? {
  Point { x, y } = a.minus(b)
  if not (-reach <= x <= reach and -reach <= y <= reach) { return none }

  squared = x * x + y * y
  if squared <= reach * reach { squared } else { none }
}

// Says whether √near + margin < √far, by squaring both sides twice.
fn is_clearly_closer(near: Squared, far: Squared, margin: Length) -> Bool {
  excess = i128(far - near - margin * margin)
  excess > 0 and excess * excess > i128(4 * margin * margin) * near
}
