// Lemmas about lengths along an outline.

part of measure

// The harm that this must never do, in plain coordinates, is to put a notch off the edge. A mark is
// between the ends of its step, and under a micrometer from the line through them.
pub proof fn notch_is_on_the_edge(drawn: [Point], graded: [Point], mark: Mark, landing: Landing) {
  require is_landing_of(drawn, graded, mark, landing)

  spec a = nth_point(graded, landing.step)
  spec b = nth_point(graded, landing.step + 1)
  spec at = landing.at

  claim min(a.x, b.x) <= at.x <= max(a.x, b.x) and min(a.y, b.y) <= at.y <= max(a.y, b.y)
  claim 2 * ((b.x - a.x) * (at.y - a.y) - (b.y - a.y) * (at.x - a.x)).abs()
    <= (b.x - a.x).abs() + (b.y - a.y).abs()

  if mark.measure is some(measure) and at != a {
    from = origin(measure, mark.point, drawn.size)
    along = length_along(drawn, from, mark.point) - length_along(graded, from, landing.step)
    stays_on_line(
      b.x - a.x,
      b.y - a.y,
      at.x - a.x,
      at.y - a.y,
      along,
      step_length(graded, landing.step),
    )
  }
}

proof fn stays_on_line(across: Int, up: Int, x: Int, y: Int, along: Int, length: Int) {
  require 0 < along < length
  require 2 * (x * length - across * along).abs() <= length,
    2 * (y * length - up * along).abs() <= length

  claim min(0, across) <= x <= max(0, across) and min(0, up) <= y <= max(0, up)
  claim 2 * (across * y - up * x).abs() <= across.abs() + up.abs()

  (off_x, off_y) = (x * length - across * along, y * length - up * along)

  // Only the rounding takes it off the line.
  prove (across * y - up * x) * length == across * off_y - up * off_x
  prove 2 * (across * off_y).abs() <= across.abs() * length
  prove 2 * (up * off_x).abs() <= up.abs() * length
}

proof fn lengths_add_up(outline: [Point], from: Int, to: Int) {
  claim length_along(outline, from, to)
    == length_along(outline, 0, to) - length_along(outline, 0, from)
  claim if from <= to {
    length_along(outline, from, to) >= 0
  } else {
    length_along(outline, from, to) <= 0
  }
}

// All the way around is the same length from any point.
proof fn laps_are_equal(outline: [Point], from: Int) {
  decreases from.abs()

  claim length_along(outline, 0, from + outline.size) - length_along(outline, 0, from)
    == length_along(outline, 0, outline.size)

  if from != 0 {
    step = if from > 0 { from - 1 } else { from }
    laps_are_equal(outline, from - from.sign())
    points_repeat(outline, step)
    points_repeat(outline, step + 1)
    lengths_add_up(outline, step, step + 1)
    lengths_add_up(outline, step + outline.size, step + outline.size + 1)
  }
}

proof fn points_repeat(outline: [Point], index: Int) {
  claim nth_point(outline, index + outline.size) == nth_point(outline, index)
}

proof fn is_within_a_lap(outline: [Point], from: Int, to: Int) {
  require (to - from).abs() <= outline.size

  claim length_along(outline, from, to).abs() <= length_along(outline, 0, outline.size)

  (low, high) = (min(from, to), max(from, to))
  laps_are_equal(outline, low)
  lengths_add_up(outline, from, to)
  lengths_add_up(outline, high, low + outline.size)
}

// Points with no length between them are in one place.
proof fn twins_are_together(outline: [Point], from: Int, to: Int) {
  require from <= to, length_along(outline, 0, from) == length_along(outline, 0, to)
  decreases to - from

  claim nth_point(outline, from) == nth_point(outline, to)

  if from < to {
    lengths_add_up(outline, from, to - 1)
    lengths_add_up(outline, to - 1, to)
    twins_are_together(outline, from, to - 1)
    prove step_length(outline, to - 1) == 0
    prove square_between(nth_point(outline, to - 1), nth_point(outline, to)) == 0
  }
}

// Rounding a place on a step moves it by half a micrometer at most along each axis. So it only ends
// up on one of the step's ends from within a micrometer.
proof fn rounds_nearby(a: Point, b: Point, along: Int, length: Int, at: Point) {
  require length == read_low(square_between(a, b), 1000), 0 < along < length
  require at.x == nearest(a.x * length + (b.x - a.x) * along, length)
  require at.y == nearest(a.y * length + (b.y - a.y) * along, length)

  claim 2 * ((at.x - a.x) * length - (b.x - a.x) * along).abs() <= length
  claim 2 * ((at.y - a.y) * length - (b.y - a.y) * along).abs() <= length
  claim if at == a { along <= 1000 }
  claim if at == b { length - along <= 1000 }

  is_near_end((b.x - a.x).abs(), (b.y - a.y).abs(), along, length)
  is_near_end((b.x - a.x).abs(), (b.y - a.y).abs(), length - along, length)
}

proof fn is_near_end(across: Int, up: Int, along: Int, length: Int) {
  require across >= 0, up >= 0, along > 0, length > 0
  require length * length <= (across * across + up * up) * 1000 * 1000

  claim if 2 * across * along <= length and 2 * up * along <= length { along <= 1000 }
}
