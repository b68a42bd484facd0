// Finds where grading has made two steps touch that were drawn clear of each other.

import /geometry { same_spot }
import /step_tree { StepTree }
import ./comparison { Comparison }
import ./slit { Slits }

// How near two steps were drawn, if they may just be parts of a place where slits meet.
const junction = 1000

// Returns a step that touches one which it was drawn over 0.1 mm from, other than along a slit or
// by sliding along an edge.
pub fn find_new_touch(piece: Comparison) -> Size? {
  slits = Slits.new(piece)
  for (a, b) in piece.after.tree.pairs_within(0) {
    (first, second) = (piece.step_before(a), piece.step_before(b))
    if not piece.after.tree.touch(a, b)
        or first.is_within(same_spot, second)
        or slits.explain(a, b)
        or has_slid_onto(piece, a, b)
        or has_slid_onto(piece, b, a) {
      continue
    }

    // Where slits meet, merging can cut a corner off and make a touch that isn't there.
    if not first.is_within(junction, second) or piece.have_come_to_touch(a, b) { return a }
  }

  none
}

// Whether an end of one step is on another, and was drawn further along the same edge.
fn has_slid_onto(piece: Comparison, own: Size, other: Size) -> Bool {
  outline = piece.after.tree.outline
  [own, (own + 1) % outline.size].any(end => {
    piece.after.step(other).is_near(outline[end]) and [1, -1].any(direction => {
      leads_past(piece.before.tree, piece.source(other), direction, piece.source(end))
    })
  })
}

// Whether the outline, followed one way from a step for as long as it draws nearer to a point,
// passes within 0.1 mm of it. The point's own two steps don't count.
fn leads_past(tree: StepTree, start: Size, direction: Int, point: Size) -> Bool {
  (place, count) = (tree.outline[point], tree.outline.size)
  var at = start
  while at != point and (at + 1) % count != point {
    step = tree.step(at)
    if step.is_near(place) { return true }
    if step.nearest_to(place) != if direction == 1 { step.to } else { step.from } { return false }
    at = (at + direction).floor_mod(count)
  }

  false
}
