// Finds where an outline was drawn overlapping itself by more than a slit's legs do.
//
// If a circle fits in an overlap, it can slide into a corner, until its center is within its own
// width of a point of the outline or of a place where two steps cross. So only those places need
// searching, however long the steps are.

import ./cloth { Cloth, places_beside }
import ./geometry { Coordinate, Point, squared_distance, winding }
import ./step_tree { StepTree }

// An outline is tangled if a circle of this radius fits in an overlap.
const radius = 1500

// The page is searched in square tiles, and the corners on one tile share a search.
const tile = 2048

// A search goes this far from its tile's middle, so it's a circle's width past each side.
const tile_leeway = 2 * tile

// A circle is placed to this accuracy, so one that's found may be up to 0.1 mm too small.
const accuracy = 32

// Returns a point beside an overlap that a circle 3 mm across fits in.
pub fn find_tangle(outline: [Point]) -> Size? {
  tree = StepTree.new(without_repeats(outline))

  // Most outlines never touch themselves, and so can't overlap themselves.
  if not tree.pairs_within(0).any(((a, b)) => tree.touch(a, b)) { return none }

  cloth = Cloth { tree, winding: winding(outline) }
  var searched = Set<(Int, Int)>()
  for point in outline {
    if find_circle_near(cloth, point, edit searched) is some(center) {
      return outline.find_min_by(other => squared_distance(other, center))
    }
  }

  for (a, b) in cloth.tree.pairs_within(0) {
    (first, second) = (cloth.step(a), cloth.step(b))
    corner = first.crossing(second) else continue
    center = find_circle_near(cloth, corner, edit searched) else continue
    ends = [first.from, first.to, second.from, second.to]
    return outline.find(try ends.min_by(end => squared_distance(end, center)))
  }

  none
}

// The steps on either side of a repeated point would count as touching.
fn without_repeats(outline: [Point]) -> List<Point> {
  var points = copy outline
  points.dedup()
  if points.size > 1 and points.last() == points[0] { _ = points.pop() }
  points
}

// Returns the center of a circle that fits near a corner, unless that tile was searched before.
fn find_circle_near(cloth: Cloth, corner: Point, edit searched: Set<(Int, Int)>) -> Point? {
  (column, row) = (corner.x.floor_div(tile), corner.y.floor_div(tile))
  if not searched.add((column, row)) { return none }
  find_circle(cloth, column * tile + tile / 2, row * tile + tile / 2, tile_leeway)
}

// Returns the center of a circle that fits, and is within `leeway` of (x, y) along each axis.
fn find_circle(cloth: Cloth, x: Int, y: Int, leeway: Int) -> Point? {
  core = F64(radius) - F64(leeway) * 2.0.sqrt()
  if core > 0.0 {
    // Any circle that's wanted covers one of this radius around (x, y).
    center = Point { x: try Coordinate.of(x), y: try Coordinate.of(y) }
    if not is_all_overlap(cloth, center, core) { return none }
    if leeway <= accuracy { return center }
  }

  half = leeway / 2

  // allow(may-not-terminate): each call halves the leeway, and none follows once it's `accuracy`.
  find_circle(cloth, x - half, y - half, half)
    else find_circle(cloth, x + half, y - half, half)
    else find_circle(cloth, x - half, y + half, half)
    else find_circle(cloth, x + half, y + half, half)
}

// Whether the cloth is doubled or inside out all over a circle. It only changes at a step, but a
// step may just be a slit in the overlap, or the edge of a third layer.
fn is_all_overlap(cloth: Cloth, center: Point, extent: F64) -> Bool {
  cloth.is_bad(center) and not cloth.tree.steps_around(center, radius).any(step => {
    places_beside(step, center, extent).any(place => not cloth.is_bad(place))
  })
}
