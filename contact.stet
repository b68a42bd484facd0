// Finds where grading has made an outline run into itself, as when a dart's legs cross.

import ./contact/corner { find_flipped_corner }
import ./contact/crossing { find_crossing }
import ./contact/outside { find_stray_slit }
import ./contact/overlap { find_overlap }
import ./contact/touch { find_new_touch }
import ./geometry { same_spot }
import ./merged { Merged }
import ./step_tree { StepTree }

// Returns a point whose step touches another step that isn't its neighbor. The legs of a slit,
// and any steps that were drawn touching, only count if they've passed through each other.
pub fn find_contact(outline: Merged) -> Size? {
  graded = StepTree.new(outline.graded)

  // Most outlines stay clear of themselves, and so have no slit and can't overlap themselves.
  pairs = graded.pairs_within(same_spot)
  if not pairs.any(((a, b)) => graded.step(a).is_within(same_spot, graded.step(b))) { return none }

  drawn = StepTree.new(outline.drawn)
  step = find_new_touch(outline, drawn, graded)
    else find_overlap(drawn, graded, outline.sources)
    else find_flipped_corner(drawn, graded, outline.sources)
    else find_crossing(drawn, graded, outline.sources)
    else find_stray_slit(outline, drawn, graded)
  outline.positions[try step]
}
