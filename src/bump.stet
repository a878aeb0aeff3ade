// Sets down blocks that have lost their place, near where they were and clear of the others.

import ./block { Block, BlockId, Pattern, copies, is_chain }
import ./geometry { Length, Point, Rect }
import ./layout { bounds_of, lay_out }
import ./options { Options }
import ./outline { Style }
import ./scene { lay_out_stacks }
import ./stack { Stack, copies_on }

// A block that was bumped, with everything inside and below it. It starts a new stack, whose corner
// is `at`.
pub data Bumped {
  block: BlockId,
  at: Point,

  // No slide within `bump_range` was clear, so it may lie on other blocks.
  is_crowded: Bool = false,
}

// Says whether `stack` is the one that `report` describes, and is near where its first block was in
// `source`.
pub spec fn is_bumped_from(stack: Stack, source: Stack, report: Bumped, options: Options) -> Bool {
  stack.at == report.at
    and stack.blocks[0].id == report.block
    and if source.corner_of(report.block, options.style) returns origin {
      is_nearby(report.at, origin, options.bump_range)
    }
}

spec fn is_nearby(corner: Point, origin: Point, range: Int) -> Bool {
  0 <= corner.x - origin.x <= range and 0 <= corner.y - origin.y <= range
}

// Says whether these are the strips of every block in every stack.
pub spec fn are_obstacles_on(obstacles: [Rect], stacks: [Stack], style: Style) -> Bool {
  (every stack in stacks { lay_out(stack.blocks, stack.at, style) returns _ })
    and obstacles == stacks
      .flat_map(stack => lay_out(stack.blocks, stack.at, style))
      .flat_map(block => block.body)
}

// Returns what a bumped stack has to keep clear of.
pub fn obstacles_on(stacks: [Stack], style: Style) -> List<Rect> {
  claim are_obstacles_on(result, stacks, style)

  lay_out_stacks(stacks, style).flat_map(block => block.body)
}

// Sets the loose blocks down near `origin`, where they were, in front of the other stacks. The
// obstacles are passed in, so that bumping several stacks needn't lay out the workspace for each.
pub fn bump(
  edit stacks: List<Stack>,
  take loose: List<Block>,
  origin: Point,
  obstacles: [Rect],
  options: Options,
) -> Bumped {
  proved require not loose.is_empty() and is_chain(loose)
  proved require are_obstacles_on(obstacles, stacks, options.style)

  spec needed = bounds_of(lay_out(old loose, origin, options.style))
  spec gap = options.bump_gap
  spec range = options.bump_range

  claim stacks.size == (old stacks).size + 1 and stacks[stacks.size - 1].at == result.at
  claim stacks[stacks.size - 1].blocks == old loose and result.block == (old loose)[0].id
  claim every pattern: Pattern {
    copies_on(stacks, pattern) == copies_on(old stacks, pattern) + copies(old loose, pattern)
  }

  claim is_nearby(result.at, origin, range)

  // If there's room, all of them keep the gap from every block in every stack.
  claim is_best_slide(result.at.x - origin.x, result.at.y - origin.y, needed, obstacles, gap, range)

  // If there isn't, the caller is told.
  claim result.is_crowded == not has_clear_slide(needed, obstacles, gap, range)

  block = loose[0].id
  bounds = bounds_of(lay_out(loose, origin, options.style))
  slide = set_aside(bounds, obstacles, options.bump_gap, options.bump_range)
  at = origin.plus(slide.offset)
  stacks.push(Stack(at, loose))
  Bumped { block, at, is_crowded: slide.is_crowded }
}

// How far a stack is moved. It's crowded if no slide was clear.
data Slide { offset: Point, is_crowded: Bool }

// Slides `bounds` to the right or downward, whichever is shorter, until it's `gap` clear of every
// obstacle, and returns how far it went. It never goes left or up, where an editor may have no
// canvas. If there's no room within `range`, it's only nudged, since a block that's sent far is as
// good as lost.
fn set_aside(bounds: Rect, obstacles: [Rect], gap: Length, range: Length) -> Slide {
  claim 0 <= result.offset.x <= range and 0 <= result.offset.y <= range
  claim is_best_slide(result.offset.x, result.offset.y, bounds, obstacles, gap, range)
  claim result.is_crowded == not has_clear_slide(bounds, obstacles, gap, range)
  claim result.is_crowded or is_clear(result.offset.x, result.offset.y, bounds, obstacles, gap)

  rightward = slide_right(bounds, obstacles, gap)
  downward = slide_right(transposed(bounds), obstacles.map(transposed), gap)

  // Turning everything on its side makes a slide to the right into one downward.
  prove is_clear(0, downward, bounds, obstacles, gap)

  is_crowded = min(rightward, downward) > range
  offset = if is_crowded {
    Point { x: min(gap, range), y: min(gap, range) }
  } else if rightward <= downward {
    Point { x: rightward, y: 0 }
  } else {
    Point { x: 0, y: downward }
  }

  Slide { offset, is_crowded }
}

spec fn has_clear_slide(bounds: Rect, obstacles: [Rect], gap: Int, range: Int) -> Bool {
  any distance in 0..=range {
    is_clear(distance, 0, bounds, obstacles, gap) or is_clear(0, distance, bounds, obstacles, gap)
  }
}

// If any slide within `range` is clear, then (x, y) is clear too, and is the shortest.
spec fn is_best_slide(
  x: Int,
  y: Int,
  bounds: Rect,
  obstacles: [Rect],
  gap: Int,
  range: Int,
) -> Bool {
  every distance in 0..=range {
    if is_clear(distance, 0, bounds, obstacles, gap)
        or is_clear(0, distance, bounds, obstacles, gap) {
      is_clear(x, y, bounds, obstacles, gap) and min(x, y) == 0 and x + y <= distance
    }
  }
}

// Says whether `bounds`, moved by (x, y), is at least `gap` from every obstacle.
spec fn is_clear(x: Int, y: Int, bounds: Rect, obstacles: [Rect], gap: Int) -> Bool {
  left = bounds.x + x
  top = bounds.y + y
  every other in obstacles {
    left + bounds.width + gap <= other.x
      or other.x + other.width + gap <= left
      or top + bounds.height + gap <= other.y
      or other.y + other.height + gap <= top
  }
}

// Returns the least distance that takes `bounds` clear of the obstacles.
fn slide_right(bounds: Rect, obstacles: [Rect], gap: Length) -> Int {
  claim result >= 0 and is_clear(result, 0, bounds, obstacles, gap)
  claim every distance in 0..result { not is_clear(distance, 0, bounds, obstacles, gap) }

  var in_line = obstacles.filter(obstacle => {
    obstacle.y - gap < bounds.bottom() and bounds.y < obstacle.bottom() + gap
  })

  in_line.sort_by_int(obstacle => obstacle.x)

  var x = bounds.x
  for done, obstacle in in_line {
    invariant every passed in in_line[..done] { passed.x + passed.width + gap <= x }

    if obstacle.x - gap >= x + bounds.width { break }
    x = max(x, obstacle.right() + gap)
  }

  x - bounds.x
}

fn transposed(rect: Rect) -> Rect {
  Rect { x: rect.y, y: rect.x, width: rect.height, height: rect.width }
}
