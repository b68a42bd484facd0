import math { tau }
import random
import ./geometry { point_at, squared_distance }
import ./grading { Draft, compile }
import ./growth { Fit }
import ./helpers/plain { length_along }
import ./helpers/samples { mm, points, riding }
import ./helpers/sketches { Spot, at_point, marked, marks_in, moved, outline_in, sketch, turned }

// A hem with two notches, `gap` apart. In L, the first moves `closing` toward the second.
fn double_notch(gap: F64, closing: F64) -> Draft {
  outline = [(0.0, 0.0), (50.0, 0.0), (50.0 + gap, 0.0), (200.0, 0.0), (200.0, 100.0), (0.0, 100.0)]
  marked(moved(sketch(outline), [1], closing, 0), [1, 2])
}

test "a double notch can't close up to less than 1 mm" {
  draft = double_notch(10, each(9.999, 9.001))
  expect marks_in("L", draft) fails :marks_crowd(at_point(1))
  expect marks_in(each("S", "M"), draft) succeeds
}

test "a double notch can close up to exactly 1 mm" {
  expect marks_in("L", double_notch(10, 9)) == points(mm([(59, 0), (60, 0)]))
}

test "a blend can't crowd a double notch" {
  pattern = compile(double_notch(10, 10))
  expect pattern.blend(Fit { size: "M", toward_next: 900 }, []) succeeds
  expect pattern.blend(Fit { size: "M", toward_next: 901 }, []) fails :marks_crowd(at_point(1))
}

test "marks that were drawn under 2 mm apart can still come closer" {
  expect marks_in("L", double_notch(2, 1.001)) fails :marks_crowd(at_point(1))
  expect marks_in("L", double_notch(1.999, 1.998)) succeeds
}

test "marks that would meet or pass each other are refused for that, and not as crowded" {
  expect marks_in("L", double_notch(10, 10)) fails :marks_meet(at_point(1))
  expect marks_in("L", double_notch(10, 10.001)) fails :folded(at_point(1))
}

test "marks that face each other across a dart aren't close" {
  draft = sketch([(0, 0), (90, 0), (100, 100), (110, 0), (200, 0), (200, 200), (0, 200)])
  expect marks_in("L", marked(moved(draft, [1], 19.5, 0), [1, 3]))
    == points([(109_500, 0), (110_000, 0)])
}

test "the last mark and the first are neighbors, in whatever order they're listed" {
  panel = sketch([(60, 0), (200, 0), (200, 100), (0, 100), (0, 0), (50, 0)])
  draft = marked(moved(panel, [5], 9.001, 0), [2, 5, 0, 0])
  expect marks_in("L", draft) fails :marks_crowd(at_point(5))
}

test "a size is refused just when it crowds a mark, and names that mark" (seed: u64) {
  // A wavy hem, turned to any angle, whose points from `cut` on all move back by one distance.
  var rng = random.new(seed), x = 0.0, hem = List<Spot>()
  (count, angle) = (2 + rng.below(8), tau * rng.float())
  cut = 1 + rng.below(count - 1)
  closing = 3.0 * rng.float()
  for point in 0..count {
    x += 0.3 + 0.5 * rng.float().powi(2) + if point == cut { closing } else { 0.0 }
    hem.push((x, 0.2 * rng.float()))
  }

  shape =
    (hem + [(50.0, 0.0), (50.0, 50.0), (-50.0, 50.0), (-50.0, 0.0)]).map(at => turned(at, angle))
  (start, direction) = (rng.below(shape.size), 2 * rng.below(2) - 1)
  sources = List.filled_by(shape.size, point => (start + direction * point).floor_mod(shape.size))
  all = List.filled_by(shape.size, point => Size(point))
  moving = all.filter(point => cut <= sources[point] < count)
  notches = List.filled_by(rng.below(20), _ => all[rng.below(all.size)])

  (outline, move) = (sources.map(source => shape[source]), turned((-closing, 0.0), angle))
  plain = moved(sketch(outline), moving, move.0, move.1)
  graded = outline_in("L", plain)
  crowded = notches.filter(from => {
    to = notches.min_by(other => (other - from - 1).floor_mod(shape.size)) else panic("no marks")
    length_along(plain.pieces[0].outline, from, to) >= 2000.0
      and length_along(graded, from, to) < 1000.0
  })

  draft = marked(plain, notches)
  if crowded.min() is some(point) {
    expect marks_in("L", draft) fails :marks_crowd(at_point(point))
  } else {
    expect marks_in("L", draft) succeeds
  }
}

// Two steps, and then a corner that's far away.
fn bent(first: (Int, Int), second: (Int, Int)) -> List<Point> {
  points([(0, 0), first, (first.0 + second.0, first.1 + second.1), (0, 9000)])
}

fn crowded_end(drawn: [Point], graded: [Point]) -> Size? {
  find_crowded(drawn, graded, riding(graded, [0, 2]))
}

test "a distance that's too close to call counts against the size" {
  // The first is 0.3 nm under 1 mm, and the second 0.1 nm over 2 mm.
  (under_one, over_two) = (bent((305, 11), (693, 50)), bent((303, 20), (1696, 34)))
  expect crowded_end(over_two, under_one) == 0

  // These are each under 20 nm the other way, and that's enough.
  expect crowded_end(bent((1000, 63), (998, 2)), under_one) is none
  expect crowded_end(over_two, bent((500, 2), (500, 0))) is none
}

// A mark that was drawn on one point of a square, and has landed on the step from another.
fn slid(square: [Point], own: Size, step: Int, x: Int, y: Int) -> Landing {
  at = Point { x, y }
  Landing { own, step, past: squared_distance(point_at(square, step), at), at }
}

test "marks between points are measured from where they are, round a corner or across the start" {
  square = points(mm([(0, 0), (9, 0), (9, 9), (0, 9)]))
  gap = each(999, 1000)
  marks: List<Landing> = match each(0..3) {
    0 => [slid(square, 1, 0, 4000, 0), slid(square, 2, 0, 4000 + gap, 0)]
    1 => [slid(square, 1, 0, 8600, 0), slid(square, 2, 1, 9000, gap - 400)]
    else => [slid(square, 0, -1, 0, 400), slid(square, 1, 0, gap - 400, 0)]
  }

  expect find_crowded(square, square, marks) == if gap < 1000 { marks[0].own } else { none }
}
