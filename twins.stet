// Finds where grading has swapped two neighboring points that were drawn on one spot. The step
// between such twins has no direction of its own, so it's judged by the outline on either side.

import ./geometry {
  Point, Way, is_same_spot, nth_point, point_at, same_spot, twice_area_of, winding,
}
import ./step { Step }

// How far a slit's legs may have been drawn crossing, as a curved one's chords do.
const slit_overlap = 1000

// A tip's legs are judged at least this far from it, since even a dart's are close at first.
const least_leg = 10_000

// The way from one point to another. Each can be past either end of the outline.
spec fn way_around(outline: [Point], from: Int, to: Int) -> Way {
  opaque
  (a, b) = (nth_point(outline, from), nth_point(outline, to))
  Way { x: b.x - a.x, y: b.y - a.y }
}

spec fn is_short(step: Way) -> Bool { step.along(step) <= 100 * 100 }

// Whether a step was drawn within 0.1 mm, and has turned by more than a right angle or more than
// tripled, which rounding can't explain.
spec fn has_opened(drawn: Way, graded: Way) -> Bool {
  is_short(drawn) and (graded.along(drawn) < 0 or graded.along(graded) > 9 * drawn.along(drawn))
}

// Whether the legs that meet at a tip are closed, as a slit's are. Where the shorter one ends, or
// 10 mm from the tip if that's further, they're within 0.1 mm, or have crossed by up to 1 mm. The
// way on is then the way back, or on the wrong side of it, so twins there are left to the check for
// overlaps.
spec fn is_slit_tip(arriving: Way, leaving: Way, is_cloth_on_left: Bool) -> Bool {
  gap = if (arriving.leftward(leaving) > 0) == is_cloth_on_left { 1000 } else { 100 }
  spread = arriving.across(leaving)
  10_000 * spread < gap * -arriving.along(leaving)
    and spread * spread <= gap * gap * max(arriving.along(arriving), leaving.along(leaving))
}

// Whether a step points more nearly back along the way that arrives than on along the one that
// leaves. On a straight edge, that's just whether it points backward.
spec fn heads_back(step: Way, arriving: Way, leaving: Way) -> Bool {
  (step.along(arriving) < 0 and step.along(leaving) < 0)
    or step.along(arriving) * step.across(leaving) + step.along(leaving) * step.across(arriving) < 0
}

// Whether it takes `count` steps, forward or backward, to get off the spot that a point is on.
spec fn leaves_spot_in(outline: [Point], start: Int, direction: Int, count: Int) -> Bool {
  not is_short(way_around(outline, start, start + direction * count)) and every fewer in 1..count {
    is_short(way_around(outline, start, start + direction * fewer))
  }
}

spec fn is_swapped(drawn: [Point], graded: [Point], from: Int) -> Bool {
  to = from + 1
  has_opened(way_around(drawn, from, to), way_around(graded, from, to))
    and any back in 1..drawn.size {
      leaves_spot_in(drawn, from, -1, back) and any ahead in 1..drawn.size {
        leaves_spot_in(drawn, to, 1, ahead)
          and not is_slit_tip(
            way_around(drawn, from - back, from),
            way_around(drawn, to, to + ahead),
            twice_area_of(drawn) > 0,
          )
          and heads_back(
            way_around(graded, from, to),
            way_around(drawn, from - back, from),
            way_around(drawn, to, to + ahead),
          )
      }
    }
}

pub spec fn has_no_swap(drawn: [Point], graded: [Point]) -> Bool {
  every from in 0..drawn.size { not is_swapped(drawn, graded, from) }
}

// The harm that this rules out, in plain coordinates. Take four points in a row on a hem that runs
// to the right. If the middle two were drawn in order and within 0.1 mm, the first never ends up
// past the second.
pub proof fn hem_never_doubles_back(drawn: [Point], graded: [Point], at: Int) {
  require drawn.size == graded.size, 1 <= at < drawn.size - 2, has_no_swap(drawn, graded)
  require drawn[at - 1].y == drawn[at].y == drawn[at + 1].y == drawn[at + 2].y
  require drawn[at - 1].x + 100 < drawn[at].x <= drawn[at + 1].x < drawn[at + 2].x - 100
  require drawn[at + 1].x - drawn[at].x <= 100

  claim graded[at].x <= graded[at + 1].x

  prove way_around(drawn, at - 1, at) == Way { x: drawn[at].x - drawn[at - 1].x, y: 0 }
  prove way_around(drawn, at, at + 1) == Way { x: drawn[at + 1].x - drawn[at].x, y: 0 }
  prove way_around(drawn, at + 1, at + 2) == Way { x: drawn[at + 2].x - drawn[at + 1].x, y: 0 }
  prove leaves_spot_in(drawn, at, -1, 1) and leaves_spot_in(drawn, at + 1, 1, 1)

  // The twins haven't swapped, and on a straight hem any step to the left would be a swap.
  prove not is_swapped(drawn, graded, at)

  step = way_around(graded, at, at + 1)
  (arriving, leaving) = (way_around(drawn, at - 1, at), way_around(drawn, at + 1, at + 2))
  prove not is_slit_tip(arriving, leaving, twice_area_of(drawn) > 0)
  prove if step.x < 0 { has_opened(way_around(drawn, at, at + 1), step) }
  prove if step.x < 0 { heads_back(step, arriving, leaving) }
}

// The same at a dart's doubled tip. Take a dart that points up from a hem, and is at least 1 mm
// wide for each 100 mm of its depth. The first twin never ends up to the right of the second.
pub proof fn dart_tip_never_swaps(drawn: [Point], graded: [Point], at: Int, half: Int, depth: Int) {
  require drawn.size == graded.size, 1 <= at < drawn.size - 2, has_no_swap(drawn, graded)
  require twice_area_of(drawn) > 0, drawn[at] == drawn[at + 1], 100 < depth <= 200 * half
  require drawn[at - 1].x + half == drawn[at].x == drawn[at + 2].x - half
  require drawn[at - 1].y == drawn[at].y - depth == drawn[at + 2].y

  claim graded[at].x <= graded[at + 1].x

  (arriving, leaving) = (Way { x: half, y: depth }, Way { x: half, y: -depth })
  step = way_around(graded, at, at + 1)
  prove way_around(drawn, at - 1, at) == arriving and way_around(drawn, at + 1, at + 2) == leaving
  prove way_around(drawn, at, at - 1) == Way { x: -half, y: -depth }
  prove leaves_spot_in(drawn, at, -1, 1) and leaves_spot_in(drawn, at + 1, 1, 1)
  prove not is_slit_tip(arriving, leaving, true)
  prove if step.x < 0 { has_opened(way_around(drawn, at, at + 1), step) }
  prove if step.x < 0 { heads_back(step, arriving, leaving) }
}

// Returns a point that was drawn on one spot with the next, and has moved on past it.
pub fn find_swap(drawn: [Point], graded: [Point]) -> Size? {
  require drawn.size == graded.size

  claim (result is none) == has_no_swap(drawn, graded)

  is_cloth_on_left = winding(drawn) > 0
  for from in 0..drawn.size {
    if swaps(drawn, graded, from, is_cloth_on_left) { return from }
  }

  none
}

fn swaps(drawn: [Point], graded: [Point], from: Size, is_cloth_on_left: Bool) -> Bool {
  require drawn.size == graded.size, from < drawn.size
  proved require is_cloth_on_left == (twice_area_of(drawn) > 0)

  claim result == is_swapped(drawn, graded, from)

  to = from + 1
  step = step_between(graded, from, to)
  if not opens(step_between(drawn, from, to), step) { return false }

  back = steps_off_spot(drawn, from, -1) else return false
  ahead = steps_off_spot(drawn, to, 1) else return false
  arriving = step_between(drawn, from - back, from)
  leaving = step_between(drawn, to, to + ahead)
  not closes(arriving, leaving, is_cloth_on_left) and goes_back(step, arriving, leaving)
}

// Returns none if the whole outline is on the one spot.
fn steps_off_spot(outline: [Point], start: Int, direction: Int) -> Size? {
  require direction == 1 or direction == -1

  claim if result is some(count) { 1 <= count < outline.size }
  claim every count in 1..outline.size {
    (result == count) == leaves_spot_in(outline, start, direction, count)
  }

  for count in 1..outline.size {
    if not is_on_one_spot(step_between(outline, start, start + direction * count)) { return count }
  }

  none
}

// The positions can be past either end of the outline, and go on around it.
fn step_between(outline: [Point], from: Int, to: Int) -> Step {
  claim result.way() == way_around(outline, from, to)

  Step { from: point_at(outline, from), to: point_at(outline, to) }
}

fn is_on_one_spot(step: Step) -> Bool {
  claim result == is_short(step.way())

  is_same_spot(step.from, step.to)
}

fn opens(drawn: Step, graded: Step) -> Bool {
  claim result == has_opened(drawn.way(), graded.way())

  is_on_one_spot(drawn) and (graded.dot(drawn) < 0 or graded.dot(graded) > 9 * drawn.dot(drawn))
}

fn closes(arriving: Step, leaving: Step, is_cloth_on_left: Bool) -> Bool {
  claim result == is_slit_tip(arriving.way(), leaving.way(), is_cloth_on_left)

  // A dart's legs turn away from the cloth, and legs that have crossed turn into it.
  turn = arriving.cross(leaving)
  gap: i128 = if (turn > 0) == is_cloth_on_left { slit_overlap } else { same_spot }
  least_leg * turn.abs() < gap * -arriving.dot(leaving)
    and turn * turn <= gap * gap * max(arriving.dot(arriving), leaving.dot(leaving))
}

// This compares the two angles by their tangents, so that it needs no square roots.
fn goes_back(step: Step, arriving: Step, leaving: Step) -> Bool {
  claim result == heads_back(step.way(), arriving.way(), leaving.way())

  (along_arriving, along_leaving) = (step.dot(arriving), step.dot(leaving))
  (along_arriving < 0 and along_leaving < 0)
    or along_arriving * step.cross(leaving).abs() + along_leaving * step.cross(arriving).abs() < 0
}
