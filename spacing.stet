// Finds where grading has brought two marks so close that they'd be cut as one. Distances are along
// the outline, so marks that face each other across a dart or a slit aren't close.

import ./geometry { Point, edge_steps, steps_along }
import ./length { is_surely_under, is_under, may_be_under }

// Marks that were drawn at least this far apart have to stay `least_gap` apart.
const distinct_gap = 2000
const least_gap = 1000

// Whether `to` is the first marked point after `from`, going forward around the outline.
spec fn are_neighbors(marked: [Size], from: Int, to: Int) -> Bool {
  from != to and every other in marked {
    if from < to { other <= from or other >= to } else { to <= other <= from }
  }
}

spec fn are_crowded(drawn: [Point], graded: [Point], from: Int, to: Int) -> Bool {
  not is_under(edge_steps(drawn, from, to), 2000) and is_under(edge_steps(graded, from, to), 1000)
}

// Whether neighboring marks that were drawn at least 2 mm apart are still at least 1 mm apart.
pub spec fn keep_spacing(drawn: [Point], graded: [Point], marked: [Size]) -> Bool {
  every from in marked {
    every to in marked {
      if are_neighbors(marked, from, to) { not are_crowded(drawn, graded, from, to) }
    }
  }
}

// Once the marked points are sorted, a point's neighbor comes straight after its last copy.
proof fn neighbors_are_adjacent(in_order: [Size], from: Size, to: Size) {
  require in_order.is_sorted()

  claim if in_order.has(from) and in_order.has(to) and are_neighbors(in_order, from, to) {
    any index, point in in_order {
      point == from and in_order[(index + 1) % in_order.size] == to
    }
  }

  if in_order.find_last_where(point => point == from) is some(last)
      and in_order.has(to)
      and are_neighbors(in_order, from, to) {
    prove in_order[(last + 1) % in_order.size] == to
  }
}

// Returns one of the marked points that has come too close to the next.
pub fn find_crowded(drawn: [Point], graded: [Point], marked: [Size]) -> Size? {
  require drawn.size == graded.size

  claim if result is none { keep_spacing(drawn, graded, marked) }

  in_order = marked.sorted()
  for index, from in in_order {
    if crowds(drawn, graded, from, in_order[(index + 1) % in_order.size]) { return from }
  }

  prove every from in marked {
    every to in marked {
      if are_neighbors(marked, from, to) { not are_crowded(drawn, graded, from, to) }
    }
  } by {
    prove if are_neighbors(marked, from, to) { are_neighbors(in_order, from, to) }
    neighbors_are_adjacent(in_order, from, to)
  }

  none
}

// A distance that's too close to call counts against the size, as a seam's does.
fn crowds(drawn: [Point], graded: [Point], from: Size, to: Size) -> Bool {
  claim if from != to and are_crowded(drawn, graded, from, to) { result }

  from != to
    and may_be_under(steps_along(graded, from, to), least_gap)
    and not is_surely_under(steps_along(drawn, from, to), distinct_gap)
}
