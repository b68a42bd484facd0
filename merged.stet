// Merges an outline's near repeats, since grading can twist one into a loop that's far too small to
// cut. Each cluster of points in a row that have ended up on one spot counts as its first point.

import ./geometry { Point, is_same_spot, same_spot, squared_distance }

// Points that were drawn further apart than this, and have ended up on one spot, are the ends of an
// edge that has shrunk to nothing. As in twins.stet, rounding can't explain a change of three
// times.
const least_edge = 3 * same_spot

// The points that are left, as positions in the piece's own outline.
pub data Merged {
  // For the graded outline, that's the first of each cluster.
  in_graded: List<Size>,
  // The drawn outline also keeps any edges that have shrunk to nothing, since cutting those off
  // would change the shape that a size is compared with.
  in_drawn: List<Size>,
  // For each step between the points of `in_graded`, the step of `in_drawn` that it came from.
  sources: List<Size>,
}

pub fn Merged.new(drawn: [Point], graded: [Point]) -> Merged {
  require drawn.size == graded.size, not graded.is_empty()

  in_graded = cluster_starts(graded)
  var in_drawn = List<Size>(), sources = List<Size>()
  for index, start in in_graded {
    in_drawn.push(start)
    for repeat in start + 1..cluster_end(in_graded, index, drawn.size) {
      (last, point) = (in_drawn[in_drawn.size - 1], repeat % drawn.size)
      if is_edge(drawn[last], drawn[point]) { in_drawn.push(point) }
    }

    sources.push(in_drawn.size - 1)
  }

  Merged { in_graded, in_drawn, sources }
}

fn is_edge(from: Point, to: Point) -> Bool { squared_distance(from, to) > least_edge * least_edge }

// Returns the position after a cluster's last point. The last cluster's is past the outline's end.
pub fn cluster_end(starts: [Size], cluster: Size, point_count: Size) -> Int {
  starts.get(cluster + 1) else (starts[0] + point_count)
}

// Returns the position of the first point in each cluster. The last one can go on past the
// outline's end.
fn cluster_starts(outline: [Point]) -> List<Size> {
  var kept = List<Size>()
  for index, point in outline {
    if kept.last() is some(last) and is_same_spot(outline[last], point) { continue }
    kept.push(index)
  }

  last = outline[kept[kept.size - 1]]
  first = kept.find_where(point => not is_same_spot(last, outline[point])) else (kept.size - 1)
  kept.split_off(first)
}
