// Finds where a piece overlaps itself. The legs of a slit can pass through each other without ever
// crossing cleanly, so this looks at the cloth beside a step, and not at the steps that it meets.

import /cloth { Search }
import /geometry { same_spot }
import /step { are_closed }
import ./comparison { Comparison }

// Returns a step beside which the piece overlaps itself by more than 0.1 mm, and by more than twice
// as much as it was drawn to. The legs of a curved slit are often drawn overlapping a little, since
// each is a different set of chords.
pub fn find_overlap(piece: Comparison) -> Size? {
  after = piece.after

  // The middle stands for the whole step, unless that touches more than a closed slit's other leg.
  var searches = List.filled(after.tree.outline.size, Search.at_middle)
  for (a, b) in after.tree.pairs_within(0) {
    if after.tree.touch(a, b) and not are_closed(after.step(a), after.step(b)) {
      (searches[a], searches[b]) = (:all_along, :all_along)
    }
  }

  for start, search in searches {
    var size = F64(same_spot)
    while after.has_bad_patch(start, size, search) {
      if not piece.before.has_bad_patch(piece.source(start), size / 2.0, search) { return start }
      size *= 2.0
    }
  }

  none
}
