// Finds where grading has made an outline run into itself, as when a dart's legs cross.

import ./geometry { Point, is_same_spot }
import ./step { step_at }
import ./step_tree { StepTree }

// Returns a point whose step touches another step that isn't its neighbor. Two steps that were
// drawn touching, as the sides of a slit are, don't count.
pub fn find_contact(drawn: [Point], graded: [Point]) -> Size? {
  require drawn.size == graded.size

  kept = distinct_points(graded)
  found = try search(kept.map(point => drawn[point]), kept.map(point => graded[point]))
  kept[found]
}

// Returns the positions of an outline's points, without those that repeat the one before. Grading
// can twist a near repeat into a loop that's far too small to cut.
fn distinct_points(outline: [Point]) -> List<Size> {
  var kept = List<Size>()
  for index, point in outline {
    if kept.last() is some(last) and is_same_spot(outline[last], point) { continue }
    kept.push(index)
  }

  while kept.size > 1 and is_same_spot(outline[kept[kept.size - 1]], outline[0]) { _ = kept.pop() }
  kept
}

fn search(drawn: [Point], take graded: List<Point>) -> Size? {
  if graded.is_empty() { return none }

  tree = StepTree.new(graded)
  tree.find_pair((a, b) => {
    tree.step(a).touches(tree.step(b)) and not step_at(drawn, a).touches(step_at(drawn, b))
  })
}
