// Lemmas about the way from one mark to the next.

part of landing

// A path that's shorter than a limit has its ends within that limit along each axis.
pub proof fn is_no_shorter_than_either_axis(path: [Point], limit: Int) {
  require path.size >= 1

  spec first = path[0]
  spec last = path[path.size - 1]

  claim if is_under(path_steps(path), limit) {
    (last.x - first.x).abs() < limit and (last.y - first.y).abs() < limit
  }

  under_shows(path_steps(path), limit)
  covers_each_axis(path, path.size - 1)
}

proof fn covers_each_axis(path: [Point], count: Int) {
  require 0 <= count < path.size

  claim path_steps(path)[..count].sum(step => read_low(step, 1000))
    >= 1000 * max((path[count].x - path[0].x).abs(), (path[count].y - path[0].y).abs())

  if count > 0 {
    covers_each_axis(path, count - 1)
    step_covers_each_axis(path[count - 1], path[count])
  }
}

proof fn step_covers_each_axis(a: Point, b: Point) {
  claim read_low(square_between(a, b), 1000) >= 1000 * max((b.x - a.x).abs(), (b.y - a.y).abs())
}

// Between two marks that are on their own points, the path is just the edge from one to the other.
pub proof fn gap_is_edge(outline: [Point], from: Landing, to: Landing) {
  require is_on_own_point(outline, from), is_on_own_point(outline, to), from.own != to.own

  claim path_steps(gap_path(outline, from, to)) == edge_steps(outline, from.own, to.own) + [0]

  path = gap_path(outline, from, to)
  edge = if from.own < to.own {
    outline[from.own..to.own + 1]
  } else {
    outline[from.own..] + outline[..to.own + 1]
  }

  prove every at in 0..edge.size { path[at] == edge[at] }
}
