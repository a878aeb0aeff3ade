// The rule for the preview, which is the target that the held blocks would snap to.
//
// A click doesn't change the preview. After that, it's kept while it's in reach and no other target
// is clearly closer, and otherwise goes to the nearest target in reach.

import ./geometry { Length, Point, Squared, is_within, squared_distance, squared_distance_within }
import ./target { Target }

pub data Preview {
  // The position of the previewed target among the drag's targets.
  target: Size?,

  // Where the held blocks' top left corner was when they were lifted.
  origin: Point,

  stage: Stage = :click,
}

// How far a drag has got. It never goes back to an earlier stage.
pub type Stage =
  | click    // The blocks haven't been more than the switch margin from their origin.
  | leaving  // They have, but the preview is still the one that the drag began with.
  | away     // The preview has changed, so the origin no longer matters.

// Returns the preview once the held blocks have moved to `corner`.
pub fn Preview.after_move(
  self,
  targets: [Target],
  corner: Point,
  reach: Length,
  margin: Length,
) -> Preview {
  require if @target is some(i) { i < targets.size }
  claim result.follows(self, targets, corner, reach, margin)

  has_left = @stage is :click and not is_within(@origin, corner, margin)
  stage: Stage = if has_left { :leaving } else { @stage }
  target = match stage {
    :click => @target
    :leaving => choose(targets, corner, @target, reach, margin, @origin)
    :away => choose(targets, corner, @target, reach, margin)
  }

  Preview { target, origin: @origin, stage: if target == @target { stage } else { :away } }
}

// Returns the position in `targets` of the one to preview, where `current` was until now.
//
// If there's an `origin`, the current target may be measured from there too. A socket shrinks
// without its value, perhaps by more than the reach, so its own point may be far from where that
// value still is.
fn choose(
  targets: [Target],
  corner: Point,
  current: Size?,
  reach: Length,
  margin: Length,
  origin: Point? = none,
) -> Size? {
  require if current is some(i) { i < targets.size }
  claim is_right_choice(targets, corner, current, result, reach, margin, origin)

  nearest = find_nearest(targets, corner, reach)
  kept = current else return nearest?.target

  // An origin may be right on top of another target, which mustn't be hidden by it.
  is_on_a_target =
    nearest is some(rival) and rival.squared == 0 and targets[rival.target].room is :found
  stays = is_near_enough(targets[kept].point, corner, nearest, reach, margin)
    or (origin is some(point)
      and not is_on_a_target
      and is_near_enough(point, corner, nearest, reach, margin))

  if stays { kept } else { nearest?.target }
}

// A target's position among the targets, and how far it is from the held blocks.
data Nearest { target: Size, squared: Squared }

// Finds the nearest target in reach. Of two that are equally near, one that found room wins, or
// else the later.
fn find_nearest(targets: [Target], corner: Point, reach: Length) -> Nearest? {
  claim is_nearest_in_reach(targets, result?.target, corner, reach)
  claim if result is some(found) {
    found.squared == squared_distance(targets[found.target].point, corner)
  }

  var nearest: Nearest? = none
  for i, target in targets {
    squared = squared_distance_within(target.point, corner, reach) else continue
    if nearest is some(best) {
      loses_tie = targets[best.target].room is :found and target.room is not :found
      if best.squared < squared or (best.squared == squared and loses_tie) { continue }
    }

    nearest = Nearest { target: i, squared }
  }

  nearest
}

// Says whether `point` is in reach, and the nearest target isn't clearly closer.
fn is_near_enough(
  point: Point,
  corner: Point,
  nearest: Nearest?,
  reach: Length,
  margin: Length,
) -> Bool {
  squared = squared_distance_within(point, corner, reach) else return false
  not (nearest is some(rival) and is_clearly_closer(rival.squared, squared, margin))
}

// Says whether √near + margin < √far, by squaring both sides twice.
fn is_clearly_closer(near: Squared, far: Squared, margin: Length) -> Bool {
  claim result == leads_by(margin, near, far)

  excess = i128(far - near - margin * margin)
  excess > 0 and excess * excess > i128(4 * margin * margin) * near
}

// The rest of this file is the same rule in the terms that the claims use.

// Says whether this is what the preview `before` becomes when the held blocks move to `corner`.
pub spec fn Preview.follows(
  self,
  before: Preview,
  targets: [Target],
  corner: Point,
  reach: Int,
  margin: Int,
) -> Bool {
  if before.stage is :click and squared_distance(before.origin, corner) <= margin * margin {
    return self == before
  }

  origin = if before.stage is :away { none } else { before.origin }
  stage: Stage = if before.stage is :away or @target != before.target { :away } else { :leaving }
  @origin == before.origin
    and @stage == stage
    and is_right_choice(targets, corner, before.target, @target, reach, margin, origin)
}

spec fn is_right_choice(
  targets: [Target],
  corner: Point,
  current: Size?,
  chosen: Size?,
  reach: Int,
  margin: Int,
  origin: Point?,
) -> Bool {
  i = current else return is_nearest_in_reach(targets, chosen, corner, reach)
  if i >= targets.size { return false }

  stays = is_unbeaten(targets[i].point, targets, corner, reach, margin)
    or (origin is some(point)
      and is_unbeaten(point, targets, corner, reach, margin)
      and not lines_up(targets, corner))

  if stays { chosen == current } else { is_nearest_in_reach(targets, chosen, corner, reach) }
}

// `point` is in reach, and no target is clearly closer.
spec fn is_unbeaten(
  point: Point,
  targets: [Target],
  corner: Point,
  reach: Int,
  margin: Int,
) -> Bool {
  squared = squared_distance(point, corner)
  squared <= reach * reach and every other in targets {
    not leads_by(margin, squared_distance(other.point, corner), squared)
  }
}

spec fn lines_up(targets: [Target], corner: Point) -> Bool {
  any target in targets {
    target.room is :found and squared_distance(target.point, corner) == 0
  }
}

// No target is nearer than the chosen one, and none that found room loses a tie to one that didn't.
// There's no choice just when no target is in reach.
spec fn is_nearest_in_reach(targets: [Target], chosen: Size?, corner: Point, reach: Int) -> Bool {
  i = chosen
    else return every target in targets { squared_distance(target.point, corner) > reach * reach }

  nearest = targets.get(i) else return false
  least = squared_distance(nearest.point, corner)
  least <= reach * reach and every other in targets {
    least <= squared_distance(other.point, corner)
      and if other.room is :found and nearest.room is not :found {
        least < squared_distance(other.point, corner)
      }
  }
}

// √near + margin < √far
spec fn leads_by(margin: Int, near: Int, far: Int) -> Bool {
  excess = far - near - margin * margin
  excess > 0 and excess * excess > 4 * margin * margin * near
}

// Checks that algebra against plain distances, wherever those are whole numbers.
pub proof fn leads_by_compares_distances(margin: Length, near: Length, far: Length) {
  claim leads_by(margin, near * near, far * far) == (near + margin < far)

  spec excess = far * far - near * near - margin * margin
  spec tie = 2 * margin * near
  prove (near + margin < far) == (excess > tie)
}
