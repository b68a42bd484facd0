// Where a mark is on a graded outline.

import ./geometry { Point, Square, squared_distance }

// Sorting these puts marks in the order that they were drawn in along the outline. Those that were
// drawn on one point have no such order, and come in the one that they've landed in.
pub data Landing {
  // The point that the mark was drawn on.
  own: Size,
  // The point that it's on, or where its step starts. This counts on past either end of the
  // outline, so it also says which way the mark has slid from its own point.
  step: Int,
  // The square of its distance from that point.
  past: Square,
  at: Point,
}

pub Landing is Ordered

// A mark that rides on its own point.
pub fn Landing.on(graded: [Point], own: Size) -> Landing {
  Landing { own, step: own, past: 0, at: graded[own] }
}

// Returns a point of an outline, counting on around it past either end.
pub fn point_at(outline: [Point], index: Int) -> Point { outline[index.floor_mod(outline.size)] }

pub spec fn spot_at(outline: [Point], index: Int) -> Point {
  if outline.is_empty() { Point { x: 0, y: 0 } } else { outline[index.floor_mod(outline.size)] }
}

// Returns a mark's step, as it's reached by going forward from the mark before it.
pub fn Landing.step_after(self, before: Landing, point_count: Size) -> Int {
  if before < self { @step } else { @step + point_count }
}

// The squares of the steps from a mark to the next, by way of the outline's points between them.
pub spec fn gap_steps(outline: [Point], from: Landing, to: Landing) -> [Int] {
  last = if from < to { to.step } else { to.step + outline.size }
  range_list(from.step, last + 1).map(step => {
    a = if step == from.step { from.at } else { spot_at(outline, step) }
    b = if step == last { to.at } else { spot_at(outline, step + 1) }
    (b.x - a.x) * (b.x - a.x) + (b.y - a.y) * (b.y - a.y)
  })
}

pub fn steps_between(outline: [Point], from: Landing, to: Landing) -> List<Square> {
  claim result == gap_steps(outline, from, to)

  count = to.step_after(from, outline.size) - from.step
  var start = from.at
  List.filled_by(count + 1, done => {
    end = if done == count { to.at } else { point_at(outline, from.step + done + 1) }
    squared_distance(replace(edit start, end), end)
  })
}
