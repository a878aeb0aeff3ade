// Chooses which target the held blocks snap to.

import ./geometry { Length, Point, Squared, squared_distance, squared_distance_within }
import ./target { Target }

// Returns the position in `targets` of the one to preview, now that the held blocks are at
// `corner`. `current` is the one that was previewed until now. Of two that are equally near, one
// that has room wins, or else the later.
pub fn choose(
  targets: [Target],
  corner: Point,
  current: Size?,
  reach: Length,
  margin: Length,
) -> Size? {
  require if current is some(i) { i < targets.size }
  claim is_right_choice(targets, corner, current, result, reach, margin)

  (nearest, nearest_squared) = try find_nearest(targets, corner, reach)
  kept = current else return nearest
  kept_squared = squared_distance_within(targets[kept].point, corner, reach) else return nearest
  if is_clearly_closer(nearest_squared, kept_squared, margin) { nearest } else { kept }
}

// Says whether a preview that's measured from `point` is kept: it's in reach, no target is clearly
// closer, and none lines up exactly. `point` isn't a target's own, so it may be right on top of
// one.
pub fn keeps(
  targets: [Target],
  point: Point,
  corner: Point,
  reach: Length,
  margin: Length,
) -> Bool {
  claim result == (is_kept(targets, point, corner, reach, margin) and not lines_up(targets, corner))

  squared = squared_distance_within(point, corner, reach) else return false
  (nearest, nearest_squared) = find_nearest(targets, corner, reach) else return true
  if nearest_squared == 0 and targets[nearest].has_room { return false }

  not is_clearly_closer(nearest_squared, squared, margin)
}

pub spec fn lines_up(targets: [Target], corner: Point) -> Bool {
  any target in targets {
    target.has_room and squared_distance(target.point, corner) == 0
  }
}

pub spec fn is_kept(
  targets: [Target],
  point: Point,
  corner: Point,
  reach: Int,
  margin: Int,
) -> Bool {
  squared = squared_distance(point, corner)
  squared <= reach * reach and every other in targets {
    not leads_by(margin, squared_distance(other.point, corner), squared)
  }
}

pub spec fn is_right_choice(
  targets: [Target],
  corner: Point,
  current: Size?,
  chosen: Size?,
  reach: Int,
  margin: Int,
) -> Bool {
  i = chosen
    else return every target in targets { squared_distance(target.point, corner) > reach * reach }
  if i >= targets.size { return false }

  squared = squared_distance(targets[i].point, corner)
  if squared > reach * reach { return false }

  // The current one is only kept if no other is clearly closer.
  if chosen == current {
    return is_kept(targets, targets[i].point, corner, reach, margin)
  }

  // A new one is the nearest of all, and the old one was out of reach or clearly farther.
  was = current else return is_nearest(targets, i, corner)
  if was >= targets.size { return false }

  old_squared = squared_distance(targets[was].point, corner)
  is_nearest(targets, i, corner)
    and (old_squared > reach * reach or leads_by(margin, squared, old_squared))
}

// No other target is nearer than this one, and none that has room loses a tie to one that hasn't.
spec fn is_nearest(targets: [Target], i: Size, corner: Point) -> Bool {
  chosen = targets.get(i) else return false
  least = squared_distance(chosen.point, corner)
  every other in targets {
    least <= squared_distance(other.point, corner)
      and if other.has_room and not chosen.has_room {
        least < squared_distance(other.point, corner)
      }
  }
}

// √near + margin < √far
spec fn leads_by(margin: Int, near: Int, far: Int) -> Bool {
  excess = far - near - margin * margin
  excess > 0 and excess * excess > 4 * margin * margin * near
}

// Checks that algebra against plain distances, wherever those are whole numbers.
pub proof fn leads_by_compares_distances(margin: Length, near: Length, far: Length) {
  claim leads_by(margin, near * near, far * far) == (near + margin < far)

  spec excess = far * far - near * near - margin * margin
  spec tie = 2 * margin * near
  prove (near + margin < far) == (excess > tie)
}

fn find_nearest(targets: [Target], corner: Point, reach: Length) -> (Size, Squared)? {
  claim if result is some((i, least)) {
    i < targets.size
      and least == squared_distance(targets[i].point, corner)
      and least <= reach * reach
      and is_nearest(targets, i, corner)
  } else {
    every target in targets { squared_distance(target.point, corner) > reach * reach }
  }

  var nearest: (Size, Squared)? = none
  for i, target in targets {
    squared = squared_distance_within(target.point, corner, reach) else continue
    if nearest is some((best, least)) {
      loses_tie = targets[best].has_room and not target.has_room
      if least < squared or (least == squared and loses_tie) { continue }
    }

    nearest = (i, squared)
  }

  nearest
}

// Says whether √near + margin < √far, by squaring both sides twice.
fn is_clearly_closer(near: Squared, far: Squared, margin: Length) -> Bool {
  claim result == leads_by(margin, near, far)

  excess = i128(far - near - margin * margin)
  excess > 0 and excess * excess > i128(4 * margin * margin) * near
}
