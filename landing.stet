// Where a mark is on a graded outline.

part proofs/landing

import ./geometry { Point, Square, edge_steps, nth_point, point_at, squared_distance }
import ./length { is_under, read_low, under_shows }

// Sorting these puts marks in the order that they were drawn in along the outline. Those that were
// drawn on one point have no such order, and come in the one that they've landed in.
pub data Landing {
  // The point that the mark was drawn on.
  own: Size,
  // The point that it's on, or where its step starts. This counts on past either end of the
  // outline, so it also says which way the mark has slid from its own point.
  step: Int,
  // The square of its distance from that point.
  past: Square,
  at: Point,
}

pub Landing is Ordered

// A mark that rides on its own point.
pub fn Landing.on(graded: [Point], own: Size) -> Landing {
  Landing { own, step: own, past: 0, at: graded[own] }
}

pub spec fn is_on_own_point(graded: [Point], landing: Landing) -> Bool {
  landing.step == landing.own and landing.past == 0 and graded.get(landing.own) == landing.at
}

pub spec fn square_between(a: Point, b: Point) -> Int {
  (b.x - a.x) * (b.x - a.x) + (b.y - a.y) * (b.y - a.y)
}

pub spec fn path_steps(path: [Point]) -> [Int] {
  range_list(0, path.size - 1).map(at => square_between(path[at], path[at + 1]))
}

// The way forward from a mark to the next, through the outline's points between them.
pub spec fn gap_path(outline: [Point], from: Landing, to: Landing) -> [Point] {
  last = if from < to { to.step } else { to.step + outline.size }
  [from.at] + range_list(from.step + 1, last + 1).map(index => nth_point(outline, index)) + [to.at]
}

// Returns the squares of its steps. The first mark can't be past the second.
pub fn steps_between(outline: [Point], from: Landing, to: Landing) -> List<Square> {
  claim result == path_steps(gap_path(outline, from, to))

  last = if from < to { to.step } else { to.step + outline.size }
  count = Size(last - from.step)
  List.filled_by(count + 1, done => {
    squared_distance(
      if done == 0 { from.at } else { point_at(outline, from.step + done) },
      if done == count { to.at } else { point_at(outline, from.step + done + 1) },
    )
  })
}
