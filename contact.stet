// Finds where grading has made an outline run into itself, as when a dart's legs cross.

import ./geometry { Point, is_same_spot }
import ./overlap { find_overlap }
import ./slit { Slits }
import ./step_tree { StepTree }

// Returns a point whose step touches another step that isn't its neighbor. The legs of a slit,
// and any steps that were drawn touching, only count if they've passed through each other.
pub fn find_contact(drawn: [Point], graded: [Point]) -> Size? {
  require drawn.size == graded.size

  if graded.is_empty() { return none }

  kept = distinct_points(graded)
  after = StepTree.new(kept.map(point => graded[point]))

  // Most outlines touch themselves nowhere, and so can't overlap themselves either.
  if after.find_pair(0, (a, b) => after.touch(a, b)) is none { return none }

  before = StepTree.new(kept.map(point => drawn[point]))
  kept[try (find_new_touch(before, after) else find_overlap(before, after))]
}

// Returns the positions of an outline's points, without those that repeat the one before. Grading
// can twist a near repeat into a loop that's far too small to cut.
fn distinct_points(outline: [Point]) -> List<Size> {
  var kept = List<Size>()
  for index, point in outline {
    if kept.last() is some(last) and is_same_spot(outline[last], point) { continue }
    kept.push(index)
  }

  while kept.size > 1 and is_same_spot(outline[kept[kept.size - 1]], outline[0]) { _ = kept.pop() }
  kept
}

// Returns a step that touches one which it wasn't drawn touching, other than along a slit.
fn find_new_touch(drawn: StepTree, graded: StepTree) -> Size? {
  slits = Slits.new(drawn)
  graded.find_pair(0, (a, b) => {
    graded.touch(a, b) and not drawn.touch(a, b) and not slits.explain(graded, a, b)
  })
}
