// An outline with its near repeats merged, since grading can twist one into a loop that's far too
// small to cut.

import ./geometry { Point, is_same_spot, same_spot, squared_distance }

pub data Merged {
  // The graded outline, with one point for each run of points that are on one spot.
  graded: List<Point>,
  // The position of each of those in the piece's own outline.
  positions: List<Size>,
  // The same points as they were drawn, along with any edges that have shrunk to nothing.
  drawn: List<Point>,
  // For each step of `graded`, the step of `drawn` that it came from.
  sources: List<Size>,
}

pub fn Merged.new(drawn: [Point], graded: [Point]) -> Merged {
  require drawn.size == graded.size, not graded.is_empty()

  positions = distinct_points(graded)
  var kept = List<Point>(), sources = List<Size>()
  for index, start in positions {
    kept.push(drawn[start])
    end = positions.get(index + 1) else (positions[0] + drawn.size)
    for repeat in start + 1..end {
      point = drawn[repeat % drawn.size]
      if is_edge(kept[kept.size - 1], point) { kept.push(point) }
    }

    sources.push(kept.size - 1)
  }

  Merged { graded: positions.map(point => graded[point]), positions, drawn: kept, sources }
}

// Whether two points were drawn too far apart to be a near repeat that has just shrunk a little.
fn is_edge(from: Point, to: Point) -> Bool {
  squared_distance(from, to) > 9 * same_spot * same_spot
}

// Returns the position of the first point in each run that's on one spot. The last run can go on
// past the outline's end.
fn distinct_points(outline: [Point]) -> List<Size> {
  var kept = List<Size>()
  for index, point in outline {
    if kept.last() is some(last) and is_same_spot(outline[last], point) { continue }
    kept.push(index)
  }

  last = outline[kept[kept.size - 1]]
  first = kept.find_where(point => not is_same_spot(last, outline[point])) else (kept.size - 1)
  kept.split_off(first)
}
