// Finds where grading has made an outline run into itself, as when a dart's legs cross.

import ./corner { find_flipped_corner }
import ./merged { Merged }
import ./overlap { find_overlap }
import ./slit { Slits }
import ./step_tree { StepTree }

// Returns a point whose step touches another step that isn't its neighbor. The legs of a slit,
// and any steps that were drawn touching, only count if they've passed through each other.
pub fn find_contact(outline: Merged) -> Size? {
  graded = StepTree.new(outline.graded)

  // Most outlines touch themselves nowhere, and so can't overlap themselves either.
  if graded.find_pair(0, (a, b) => graded.touch(a, b)) is none { return none }

  drawn = StepTree.new(outline.drawn)
  step = find_new_touch(drawn, graded, outline.sources)
    else find_overlap(drawn, graded, outline.sources)
    else find_flipped_corner(drawn, graded, outline.sources)
  outline.positions[try step]
}

// Returns a step that touches one which it wasn't drawn touching, other than along a slit.
fn find_new_touch(drawn: StepTree, graded: StepTree, sources: [Size]) -> Size? {
  slits = Slits.new(drawn, sources)
  graded.find_pair(0, (a, b) => {
    graded.touch(a, b)
      and not drawn.touch(sources[a], sources[b])
      and not slits.explain(graded, a, b)
  })
}
