// Finds where grading has brought two marks so close that they'd be cut as one. Distances are along
// the outline, so marks that face each other across a dart or a slit aren't close.

import ./geometry { Point, edge_steps }
import ./length { is_under }

// Whether `to` is the first marked point after `from`, going forward around the outline.
spec fn are_neighbors(marked: [Size], from: Int, to: Int) -> Bool {
  from != to and every other in marked {
    if from < to { other <= from or other >= to } else { to <= other <= from }
  }
}

spec fn are_crowded(drawn: [Point], graded: [Point], from: Int, to: Int) -> Bool {
  not is_under(edge_steps(drawn, from, to), 2000) and is_under(edge_steps(graded, from, to), 1000)
}

// Whether neighboring marks that were drawn at least 2 mm apart are still at least 1 mm apart.
pub spec fn keep_spacing(drawn: [Point], graded: [Point], marked: [Size]) -> Bool {
  every from in marked {
    every to in marked {
      if are_neighbors(marked, from, to) { not are_crowded(drawn, graded, from, to) }
    }
  }
}
