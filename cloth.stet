// What lies beside an outline: no cloth, one layer of it, or cloth that's doubled or inside out.
// The checks on a draft and on a size both ask that.

import ./geometry { Coordinate, Point, same_spot, winding }
import ./step { Step }
import ./step_tree { StepTree }

// A patch starts this far from its step, so that rounding can't put a corner on the wrong side.
pub const clearance = 2.0

// An outline, and how many times it should go around each point of its cloth, which is 1 or -1.
pub data Cloth { tree: StepTree, winding: Int }

// The cloth is whichever way round most of the outline's area goes.
pub fn Cloth.new(take outline: List<Point>) -> Cloth {
  tree = StepTree.new(outline)
  way_round = winding(tree.outline)
  Cloth { tree, winding: way_round }
}

pub fn Cloth.step(self, start: Size) -> Step { @tree.step(start) }

// Whether the cloth at a point is doubled or inside out.
pub fn Cloth.is_bad(self, point: Point) -> Bool {
  turns = @tree.winding_around(point)
  turns != 0 and turns != @winding
}

// Whether there's a single layer of cloth at a point, the right way out.
pub fn Cloth.covers(self, point: Point) -> Bool { @tree.winding_around(point) == @winding }

// Where to look beside a step. If nothing crosses it, the same lies beside all of it.
pub type Search = at_middle | all_along

// Whether there's a square of this size beside a step, in which the cloth is doubled or inside out.
pub fn Cloth.has_bad_patch(self, start: Size, size: F64, search: Search) -> Bool {
  step = @step(start)
  if step.from == step.to { return false }

  length = step.length()
  if @is_bad_at(step, length, (length - size) / 2.0, size) { return true }
  if search == :at_middle { return false }

  // What's beside a step can only change where it touches another. An overlap that misses the
  // middle is deepest at one end, and may be a short wedge or a long one.
  var inset = size
  while inset < length / 2.0 {
    if @is_bad_at(step, length, inset, size) { return true }
    if @is_bad_at(step, length, length - inset - size, size) { return true }
    inset *= 2.0
  }

  false
}

// Tries the square on each side of a step that starts `distance` along it.
fn Cloth.is_bad_at(self, step: Step, length: F64, distance: F64, size: F64) -> Bool {
  // The outer corners come first, since they're clear of a slit that's still closed.
  corners = [(0.0, size), (size, size), (0.0, 0.0), (size, 0.0)]
  [1.0, -1.0].any(side => {
    corners.all(((ahead, out)) => {
      beside(step, length, distance + ahead, side * (clearance + out)) is some(corner)
        and @is_bad(corner)
    })
  })
}

// Returns the point that's some way along a step and off to its left, or none if it's out of range.
pub fn beside(step: Step, length: F64, along: F64, left: F64) -> Point? {
  (x, y) = (F64(step.to.x - step.from.x) / length, F64(step.to.y - step.from.y) / length)
  Point {
    x: try Coordinate.of(step.from.x + try (along * x - left * y).round().to_int()),
    y: try Coordinate.of(step.from.y + try (along * y + left * x).round().to_int()),
  }
}

// Returns places in a circle that are on both sides of a step, and no more than 0.1 mm apart.
pub fn places_beside(step: Step, center: Point, extent: F64) -> List<Point> {
  length = step.length()
  (foot, offset) = step.measure(center)
  var places = List<Point>()
  for left in [clearance, -clearance] {
    // This leaves a micrometer for rounding.
    room = (extent - 1.0).powi(2) - (offset - left).powi(2)
    if room <= 0.0 { continue }

    var from = max(foot - room.sqrt(), 0.0)
    end = min(foot + room.sqrt(), length)
    while from < end {
      to = min(from + F64(same_spot), end)
      if beside(step, length, (from + to) / 2.0, left) is some(place) { places.push(place) }
      from = to
    }
  }

  places
}
