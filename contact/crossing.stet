// Finds where two parts of an outline that may touch have gone on through each other, as a tip can
// through the edge that it was drawn on.

import math { pi }
import /cloth { Cloth }
import /geometry { Point }
import /step { Step, are_opposed }
import /step_tree { StepTree }
import ./arm { Arm, find_parting }
import ./comparison { Comparison }

// Two parts have crossed once each gets this far from the other, on both of its sides. That's clear
// of the 0.1 mm that merging can shift each of them by.
const least_depth = 500.0

// Returns a step where the outline crosses itself, by more than twice as much as it was drawn to.
pub fn find_crossing(piece: Comparison) -> Size? {
  after = piece.after.tree

  // Parts that run together touch all along, and are only followed once. This has the last meeting
  // that each step was followed from.
  var followed_from = List<(Size, Size)?>.filled(after.outline.size, none)
  for (a, b) in after.pairs_within(0) {
    // Opposed steps are mostly a slit's own legs, which find_overlap judges. If a slit crosses
    // something else, one of its legs isn't opposed to that.
    if are_opposed(after.step(a), after.step(b)) or not after.touch(a, b) { continue }
    if was_followed(followed_from, a, b) or was_followed(followed_from, b, a) { continue }

    var depth = least_depth, meeting = follow(after, a, b, depth)
    for step in meeting.steps { followed_from[step] = (a, b) }
    while meeting.is_crossing {
      if not was_drawn_crossing(piece.before, piece.source(a), piece.source(b), depth) { return a }
      depth *= 2.0
      meeting = follow(after, a, b, depth)
    }
  }

  none
}

// Whether all of one step has been followed from a meeting, and the other was part of that too.
fn was_followed(followed_from: [(Size, Size)?], step: Size, other: Size) -> Bool {
  (a, b) = followed_from[step] else return false
  other == a or other == b or followed_from[other] == (a, b)
}

// Whether two steps were drawn crossing by half of this depth. An overlap beside either counts too,
// since a slit whose legs overlap a little crosses itself when it's partly open.
fn was_drawn_crossing(before: Cloth, a: Size, b: Size, depth: F64) -> Bool {
  half = depth / 2.0

  // An overlap tapers, so the square that fits in it is only about half as deep as it is. It can be
  // anywhere along the step, since the place where the legs cross slides as they open.
  patch = half / 2.0
  follow(before.tree, a, b, half).is_crossing
    or follow(before.tree, a, b, depth).is_crossing
    or [a, b].any(step => before.has_bad_patch(step, patch, :all_along))
}

// What two parts do where they meet, and the steps that were followed to find that out.
type Meeting { is_crossing: Bool, steps: List<Size> }

// Follows the four arms from where two steps meet, until they're `depth` apart.
fn follow(tree: StepTree, a: Size, b: Size, depth: F64) -> Meeting {
  center = shared_place(tree.step(a), tree.step(b))
    else return Meeting { is_crossing: false, steps: [] }
  arms = [
    Arm.ahead(tree, center, a),
    Arm.ahead(tree, center, b),
    Arm.back(tree, center, a),
    Arm.back(tree, center, b),
  ]

  var turns = List<F64>(), steps = List<Size>()
  for index in 0..arms.size {
    var first = copy arms[index], second = copy arms[(index + 1) % arms.size]
    if find_parting(edit first, edit second, depth, depth) is some(parting) {
      turns.push(parting.turn())
    }

    steps.append(first.whole_steps() + second.whole_steps())
  }

  // If the two parts' arms alternate around the center, the turns add up to a circle. Otherwise
  // they cancel out.
  Meeting { is_crossing: turns.size == arms.size and turns.sum().abs() > pi, steps }
}

// Returns a place that's within 0.1 mm of both steps.
fn shared_place(a: Step, b: Step) -> Point? {
  ends = [a.from, a.to, b.from, b.to]
  a.crossing(b) else ends.first_where(end => a.is_near(end) and b.is_near(end))
}
