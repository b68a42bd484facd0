// An outline with its near repeats merged, since grading can twist one into a loop that's far too
// small to cut.

import ./geometry { Point, is_same_spot, same_spot, squared_distance }
import ./step { step_at }

pub data Merged {
  // The piece's own outline, as it was drawn and after grading.
  whole_drawn: [Point],
  whole_graded: [Point],
  // The graded outline, with one point for each run of points that are on one spot.
  graded: List<Point>,
  // The position of each of those in the piece's own outline.
  positions: List<Size>,
  // The same points as they were drawn, along with any edges that have shrunk to nothing.
  drawn: List<Point>,
  // For each step of `graded`, the step of `drawn` that it came from.
  sources: List<Size>,
}

pub fn Merged.new(drawn: [Point], graded: [Point]) -> Merged {
  require drawn.size == graded.size, not graded.is_empty()

  positions = distinct_points(graded)
  var kept = List<Point>(), sources = List<Size>()
  for index, start in positions {
    kept.push(drawn[start])
    for repeat in start + 1..run_end(positions, index, drawn.size) {
      point = drawn[repeat % drawn.size]
      if is_edge(kept[kept.size - 1], point) { kept.push(point) }
    }

    sources.push(kept.size - 1)
  }

  Merged {
    whole_drawn: drawn,
    whole_graded: graded,
    graded: positions.map(point => graded[point]),
    positions,
    drawn: kept,
    sources,
  }
}

// Returns the position after a run's last point. The last run's is past the outline's end.
fn run_end(positions: [Size], run: Size, point_count: Size) -> Int {
  positions.get(run + 1) else (positions[0] + point_count)
}

// Whether any of the piece's own steps that two merged ones stand for have come to touch.
pub fn Merged.have_come_to_touch(self, a: Size, b: Size) -> Bool {
  count = @whole_drawn.size
  for first in @positions[a]..run_end(@positions, a, count) {
    for second in @positions[b]..run_end(@positions, b, count) {
      (i, j) = (first % count, second % count)
      if step_at(@whole_graded, i).touches(step_at(@whole_graded, j))
          and not step_at(@whole_drawn, i).touches(step_at(@whole_drawn, j)) {
        return true
      }
    }
  }

  false
}

// Whether two points were drawn too far apart to be a near repeat that has just shrunk a little.
fn is_edge(from: Point, to: Point) -> Bool {
  squared_distance(from, to) > 9 * same_spot * same_spot
}

// Returns the position of the first point in each run that's on one spot. The last run can go on
// past the outline's end.
fn distinct_points(outline: [Point]) -> List<Size> {
  var kept = List<Size>()
  for index, point in outline {
    if kept.last() is some(last) and is_same_spot(outline[last], point) { continue }
    kept.push(index)
  }

  last = outline[kept[kept.size - 1]]
  first = kept.find_where(point => not is_same_spot(last, outline[point])) else (kept.size - 1)
  kept.split_off(first)
}
