// Finds where grading has brought two marks so close that they'd be cut as one. Distances are along
// the outline, so marks that face each other across a dart or a slit aren't close.

import ./geometry { Point, edge_steps, steps_along }
import ./landing {
  Landing, gap_is_edge, gap_path, is_on_own_point, is_no_shorter_than_either_axis, path_steps,
  steps_between,
}
import ./length { is_surely_under, is_under, may_be_under }

// Marks that were drawn at least this far apart have to stay `least_gap` apart.
const distinct_gap = 2000
const least_gap = 1000

// Whether `to` is the first mark after `from`, going forward around the outline.
spec fn are_neighbors(marks: [Landing], from: Landing, to: Landing) -> Bool {
  from != to and every other in marks {
    if from < to { other <= from or other >= to } else { to <= other <= from }
  }
}

spec fn are_crowded(drawn: [Point], graded: [Point], from: Landing, to: Landing) -> Bool {
  from.own != to.own
    and not is_under(edge_steps(drawn, from.own, to.own), 2000)
    and is_under(path_steps(gap_path(graded, from, to)), 1000)
}

// Whether neighboring marks that were drawn at least 2 mm apart are still at least 1 mm apart.
pub spec fn keep_spacing(drawn: [Point], graded: [Point], marks: [Landing]) -> Bool {
  every from in marks {
    every to in marks {
      if are_neighbors(marks, from, to) { not are_crowded(drawn, graded, from, to) }
    }
  }
}

// Marks that are just where they were drawn aren't crowded.
pub proof fn drawn_keeps_spacing(drawn: [Point], marks: [Landing]) {
  require every mark in marks { is_on_own_point(drawn, mark) }

  claim keep_spacing(drawn, drawn, marks)

  prove every from in marks {
    every to in marks { not are_crowded(drawn, drawn, from, to) }
  } by {
    if from.own != to.own { gap_is_edge(drawn, from, to) }
  }
}

// Once the marks are sorted, a mark's neighbor comes straight after its last copy.
proof fn neighbors_are_adjacent(in_order: [Landing], from: Landing, to: Landing) {
  require in_order.is_sorted()

  claim if in_order.has(from) and in_order.has(to) and are_neighbors(in_order, from, to) {
    any index, mark in in_order { mark == from and in_order[(index + 1) % in_order.size] == to }
  }

  if in_order.find_last_where(mark => mark == from) is some(last)
      and in_order.has(to)
      and are_neighbors(in_order, from, to) {
    prove in_order[(last + 1) % in_order.size] == to
  }
}

// Returns the point of a mark that has come too close to the next.
pub fn find_crowded(drawn: [Point], graded: [Point], in_order: [Landing]) -> Size? {
  require drawn.size == graded.size
  proved require in_order.is_sorted()

  claim if result is none { keep_spacing(drawn, graded, in_order) }

  for index, from in in_order {
    if crowds(drawn, graded, from, in_order[(index + 1) % in_order.size]) { return from.own }
  }

  prove every from in in_order {
    every to in in_order {
      if are_neighbors(in_order, from, to) { not are_crowded(drawn, graded, from, to) }
    }
  } by {
    neighbors_are_adjacent(in_order, from, to)
  }

  none
}

// A distance that's too close to call counts against the size, as a seam's does.
fn crowds(drawn: [Point], graded: [Point], from: Landing, to: Landing) -> Bool {
  claim if are_crowded(drawn, graded, from, to) { result }

  proof is_no_shorter_than_either_axis(gap_path(graded, from, to), least_gap)

  // Marks that are far enough apart along either axis needn't be measured, and nearly all are.
  from.own != to.own
    and max((to.at.x - from.at.x).abs(), (to.at.y - from.at.y).abs()) < least_gap
    and may_be_under(steps_between(graded, from, to), least_gap)
    and not is_surely_under(steps_along(drawn, from.own, to.own), distinct_gap)
}
