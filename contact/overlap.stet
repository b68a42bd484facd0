// Finds where a piece overlaps itself. The legs of a slit can pass through each other without ever
// crossing cleanly, so this looks at the cloth beside a step, and not at the steps that it meets.

import /cloth { Cloth, Search }
import /geometry { same_spot, winding }
import /step { are_closed }
import /step_tree { StepTree }

// Returns a step beside which the piece overlaps itself by more than 0.1 mm, and by more than twice
// as much as it was drawn to. The legs of a curved slit are often drawn overlapping a little, since
// each is a different run of chords. `sources` has the drawn step for each graded one.
pub fn find_overlap(drawn: StepTree, graded: StepTree, sources: [Size]) -> Size? {
  // The middle stands for the whole step, unless that touches more than a closed slit's other leg.
  var searches = List.filled(graded.outline.size, Search.at_middle)
  for (a, b) in graded.pairs_within(0) {
    if graded.touch(a, b) and not are_closed(graded.step(a), graded.step(b)) {
      (searches[a], searches[b]) = (:all_along, :all_along)
    }
  }

  before = Cloth { tree: drawn, winding: winding(drawn.outline) }
  after = Cloth { tree: graded, winding: before.winding }
  for start, search in searches {
    var size = F64(same_spot)
    while after.has_bad_patch(start, size, search) {
      if not before.has_bad_patch(sources[start], size / 2.0, search) { return start }
      size *= 2.0
    }
  }

  none
}
