// Finds where grading has made two steps touch that were drawn clear of each other.

import /geometry { same_spot }
import /merged { Merged }
import /step { step_at }
import /step_tree { StepTree }
import ./slit { Slits }

// How near two steps were drawn, if they may just be parts of a place where slits meet.
const junction = 1000

// Returns a step that touches one which it was drawn over 0.1 mm from, other than along a slit or
// by sliding along an edge.
pub fn find_new_touch(outline: Merged, drawn: StepTree, graded: StepTree) -> Size? {
  slits = Slits.new(drawn, outline.sources)
  for (a, b) in graded.pairs_within(0) {
    (first, second) = (drawn.step(outline.sources[a]), drawn.step(outline.sources[b]))
    if not graded.touch(a, b)
        or first.is_within(same_spot, second)
        or slits.explain(graded, a, b)
        or has_slid_onto(outline, drawn, a, b)
        or has_slid_onto(outline, drawn, b, a) {
      continue
    }

    // Where slits meet, merging can cut a corner off and make a touch that isn't there.
    if not first.is_within(junction, second) or outline.have_come_to_touch(a, b) { return a }
  }

  none
}

// Whether an end of one step is on another, and was drawn further along the same edge.
fn has_slid_onto(outline: Merged, drawn: StepTree, own: Size, other: Size) -> Bool {
  [own, (own + 1) % outline.graded.size].any(end => {
    step_at(outline.graded, other).is_near(outline.graded[end])
      and [1, -1].any(way => leads_past(drawn, outline.sources[other], way, outline.sources[end]))
  })
}

// Whether the outline, followed one way from a step for as long as it draws nearer to a point,
// passes within 0.1 mm of it. The point's own two steps don't count.
fn leads_past(tree: StepTree, start: Size, way: Int, point: Size) -> Bool {
  (place, count) = (tree.outline[point], tree.outline.size)
  var at = start
  while at != point and (at + 1) % count != point {
    step = tree.step(at)
    if step.is_near(place) { return true }
    if step.nearest_to(place) != if way == 1 { step.to } else { step.from } { return false }
    at = (at + way).floor_mod(count)
  }

  false
}
