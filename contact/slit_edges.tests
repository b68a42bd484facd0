// A slit and the edges of its piece. It may lie along an edge or end on one, but it can't swing or
// run out through one. Several checks share that job, so these tests go by what's drawn.

import random { Rng }
import /geometry { Point }
import /grading { Draft }
import /helpers/samples { mm, points }
import /helpers/shapes { slit_followed_by, square_with_hem }
import /helpers/sketches {
  each_listing, expect_only_l_runs_into_itself, marked, marks_in, moved, outline_in,
  runs_into_itself, sketch,
}
import /helpers/tracks { Track, any_sketch_of, moving, still }
import /problem { Place }

test "a slit can't swing out through the edge that it was cut from" {
  gap = each(0.0, 0.001, 0.05, 0.1)
  draft = moved(square_with_hem([(50.0, 0.0), (80.0, 5.0), (50.0 + gap, 0.0)]), [2], 0, -10)
  expect_only_l_runs_into_itself(draft)
}

test "a slit can't swing out of its piece, wherever the outline starts" {
  draft = sketch([(50, 0), (100, 0), (100, 100), (0, 100), (0, 0), (50, 0), (80, 5)])
  expect_only_l_runs_into_itself(each_listing(moved(draft, [6], 0, -10)))
}

// A straight slit from (100, 0) to a marked tip at this height, with a point 2 mm along each leg.
fn leaning_slit(near: F64, height: F64, rise: F64) -> Draft {
  slit = [(100.0, 0.0), (102.0, near), (300.0, height), (102.0, near), (100.0, 0.0)]
  outline = [(0.0, 0.0)][..] + slit + [(400.0, 0.0), (400.0, 200.0), (0.0, 200.0)]
  moved(marked(sketch(outline, [0, 1, 3, 5, 6, 7, 8]), [3]), [3], 0, rise)
}

test "a slit can't swing to just outside its edge" {
  draft = leaning_slit(0.5, 50.0, -59)
  expect marks_in("L", draft) fails :crosses_itself(Place { piece: "sketch", .. })
  expect marks_in("S", draft) == [Point { x: 300_000, y: 109_000 }]
  expect marks_in("L", leaning_slit(0.5, 50.0, -40)) == [Point { x: 300_000, y: 10_000 }]
}

test "a slit that was drawn just inside its edge can't swing out through it" {
  expect marks_in("L", leaning_slit(0.09, 9.0, -59)) fails :crosses_itself(_)
  expect marks_in("L", leaning_slit(0.09, 9.0, -5)) == [Point { x: 300_000, y: 4000 }]
}

test "a curved slit that leaves its edge smoothly can't swing out through it" {
  leg = List.filled_by(41, n => (100.0 + 5.0 * F64(n), F64(n * n) / 32.0))
  rest = [(400.0, 0.0), (400.0, 200.0), (0.0, 200.0)]
  outline = [(0.0, 0.0)][..] + leg + leg.reversed()[1..] + rest
  draft = moved(marked(sketch(outline, [0, 1, 41, 81, 82, 83, 84]), [41]), [41], 0, -80)
  expect marks_in("L", draft) fails :crosses_itself(Place { piece: "sketch", .. })
  expect marks_in("S", draft) == [Point { x: 300_000, y: 130_000 }]
}

// The points of one leg of a slit that starts at (0, 0), and ends 100 mm to the right. Its tip is
// at these heights in M and in L. With a power over 1, it's curved and leaves the x axis smoothly.
fn any_leaning_leg(edit rng: Rng, heights: (F64, F64), power: Int) -> List<Track> {
  count = if power == 1 { [1, 2, 50][rng.below(3)] } else { 70 + rng.below(50) }
  List.filled_by(count + 1, point => {
    share = F64(point) / F64(count)
    rise = share.powi(power)
    moving((100.0 * share, heights.0 * rise), 0.0, (heights.1 - heights.0) * rise)
  })
}

// Returns a height from 1 to 32 mm, with small ones the likeliest.
fn any_height(edit rng: Rng) -> F64 { 32.0.pow(rng.float()) }

test "a slit is refused just when it swings through its edge, however near they lie" (seed: u64) {
  var rng = random.new(seed)
  (power, is_through) = (1 + rng.below(3), rng.below(2) == 0)
  heights = (any_height(edit rng), any_height(edit rng) * if is_through { -1.0 } else { 1.0 })
  out = any_leaning_leg(edit rng, heights, power)
  back = any_leaning_leg(edit rng, heights, power).reversed()

  // Its edge is the hem, or a leg of another slit.
  edge = if rng.below(2) == 0 {
    still([(150.0, 0.0)])
  } else {
    still([(120.0, 0.0), (0.0, 0.0), (0.0, -50.0), (150.0, -50.0)])
  }

  rest = still([(150.0, 50.0), (-50.0, 50.0), (-50.0, 0.0)])
  expect runs_into_itself(any_sketch_of(edit rng, out + back[1..] + edge + rest)) == is_through
}

// A slit that lies along the hem, from 100 to its tip, point 2, at 300.
fn slit_along_hem() -> Draft {
  slit = [(100.0, 0.0), (300.0, 0.0), (100.0, 0.0)]
  rest = [(150.0, 0.0), (160.0, 0.0), (170.0, 0.0), (400.0, 0.0), (400.0, 200.0), (0.0, 200.0)]
  sketch([(0.0, 0.0)][..] + slit + rest)
}

test "a slit that was drawn along its edge can swing into the cloth, but not out of it" {
  draft = moved(slit_along_hem(), [2], 0, each(-1.0, -50.0))
  expect outline_in("L", draft) fails :crosses_itself(Place { piece: "sketch", .. })
  expect outline_in("S", draft) succeeds
}

test "an edge can't draw back from a short stretch of a slit that lies along it" {
  expect outline_in("L", moved(slit_along_hem(), [5], 0, 2)) fails :crosses_itself(_)
}

test "a slit that lies along its edge can slide along it, but not past the corner" {
  expect outline_in("L", moved(slit_along_hem(), [2], 20, 0)) succeeds
  expect outline_in("L", moved(slit_along_hem(), [2], 102, 0)) fails :crosses_itself(_)
}

test "a near repeat at a slit's mouth doesn't hide that the slit has left the cloth" {
  slit = [(99.95, 0.0), (100.0, 0.0), (300.0, 0.0), (100.0, 0.0)]
  outline = [(0.0, 0.0)][..] + slit + [(400.0, 0.0), (400.0, 200.0), (0.0, 200.0)]
  expect outline_in("L", moved(sketch(outline, [2, 3, 4]), [3], -50, -100)) fails :crosses_itself(_)
}

test "a corner can't draw back from a slit's tip, even as a short step there shrinks to nothing" {
  slit = [(0.0, 0.0), (40.0, 0.0), (10.0, 0.0)]
  outline = slit[..] + [(39.8, 0.0), (40.0, 0.0), (40.0, 40.0), (0.0, 40.0)]
  draft = moved(sketch(outline, [0, 1, 2, 4, 5]), [4], -20, 0)
  expect outline_in("L", draft) fails :crosses_itself(_)
}

test "a slit that leaves its edge smoothly can open, though that bares a very sharp point" {
  // The cloth under it is too thin to find for over a millimeter.
  leg = List.filled_by(201, n => (100.0 + F64(n), F64(n * n) / 800.0))
  outline = [(0.0, 0.0)][..] + leg + leg.reversed()[1..] + [(400.0, 0.0), (200.0, 200.0)]
  expect outline_in("L", moved(sketch(outline, [0, 1, 201, 401]), [1], 0, 5)) succeeds
}

test "a slit can't run out through the far edge" {
  expect_only_l_runs_into_itself(moved(slit_followed_by([(90, 0), (90, 54), (0, 54)]), [3], 0, 5))
}

test "a slit can't run out through a finely drawn edge, though merging shifts both of its legs" {
  legs = [(49.91, 0.0), (50.0, 0.0), (50.0, 50.0), (49.91, 50.0), (50.0, 0.0)]
  start = 51.0 + 0.015 * F64(each(0..7))
  far = List.filled_by(20, step => (start - 0.105 * F64(step), 54.0))
  outline = [(0.0, 0.0)][..] + legs + [(90.0, 0.0), (90.0, 54.0)] + far + [(0.0, 54.0)]
  expect_only_l_runs_into_itself(moved(sketch(outline, [2, 3, 4, 5]), [3, 4], 0, 45))
}

// A slit whose marked tip, point 2, is on the far edge.
fn tip_on_edge(x: F64, y: F64) -> Draft {
  slit = [(100.0, 0.0), (100.0, 100.0), (100.0, 0.0)]
  outline = [(0.0, 0.0)][..] + slit + [(200.0, 0.0), (200.0, 100.0), (0.0, 100.0)]
  moved(marked(sketch(outline), [2]), [2], x, y)
}

test "a slit's tip that was drawn on an edge can't go out through it" {
  expect marks_in("L", tip_on_edge(0, 20)) fails :crosses_itself(Place { piece: "sketch", .. })
  expect marks_in("S", tip_on_edge(0, 20)) == [Point { x: 100_000, y: 80_000 }]
}

test "a slit's tip that was drawn on an edge can move with it, or slide along it" {
  expect marks_in("L", moved(tip_on_edge(0, 20), [5, 6], 0, 20))
    == [Point { x: 100_000, y: 120_000 }]
  expect marks_in("L", tip_on_edge(20, 0)) == [Point { x: 120_000, y: 100_000 }]
}

test "a slit that swings out comes back if its mouth opens, as a thin point of cloth" {
  slit = sketch([(0, 0), (100, 0), (300, 50), (100, 0), (400, 0), (400, 200), (0, 200)])
  swung = moved(slit, [2], 0, -59)
  expect outline_in("L", swung) fails :crosses_itself(_)
  expect outline_in("L", moved(swung, [3], 10, 0))[2..4] == points(mm([(300, -9), (110, 0)]))
}
