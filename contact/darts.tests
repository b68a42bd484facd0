// Darts, whose legs were drawn apart. One is refused if its legs meet, and never while it stays
// clear.

import random { Rng }
import /geometry { Point }
import /grading { Draft, compile }
import /growth { Fit }
import /helpers/panels { between }
import /helpers/plain { is_clear }
import /helpers/shapes { square_with_hem }
import /helpers/sketches {
  Spot, expect_only_l_runs_into_itself, moved, outline_in, plus, runs_into_itself, sketch,
}
import /helpers/tracks { Track, any_sketch_of, moving, still }
import /problem { Place }

// A waist with a dart. In L, its left leg moves 0.2 mm toward its right one.
fn darted(width: F64) -> Draft {
  outline: List<Spot> = [(0, 0), (1, 0), (1, 0.9), (1.0 + width, 0), (2, 0), (2, 2), (0, 2)]
  moved(sketch(outline, [0, 1, 2]), [1], 0.2, 0)
}

test "a size is refused if a dart's legs would meet or cross" {
  expect outline_in("L", darted(0.201)) succeeds
  expect outline_in("L", darted(each(0.2, 0.199, 0.05))) fails :crosses_itself(Place { .. })
}

test "a side can't cut across a dart or a slit, even when the hem before it shrinks to nothing" {
  hem = [(0.0, 0.0), (60.0, 0.0), (100.0, 0.0), (100.0, 100.0)]
  waist = [(each(75.0, 70.0), 100.0), (85.0, 30.0), (70.0, 100.0), (0.0, 100.0)]
  draft = moved(sketch(hem[..] + waist, [1, 2, 3]), [2], each(-39.8, -39.95, -40.0), 0)
  expect outline_in("L", draft) fails :crosses_itself(_)
}

test "a dart isn't a slit just because its legs have points near its tip" {
  left = [(0.0, 0.0), (45.0, 0.0), (49.97, 49.7), (50.0, 50.0)]
  right = [(50.03, 49.7), (55.0, 0.0), (90.0, 0.0), (90.0, 90.0), (0.0, 90.0)]
  pattern = compile(moved(sketch(left[..] + right, [0, 1, 3, 6]), [1], 10, 0))
  expect pattern.size("L") fails :crosses_itself(_)
  expect pattern.blend(Fit { size: "M", toward_next: 900 }, []) succeeds
}

test "a dart at the end of a slit can't turn inside out, though its ends stay closed" {
  // The legs part so gently that the steps which touch are within 0.1 mm of each other.
  left = [(50.0, 0.0), (50.0, 9.0), (49.99, 10.0), (49.0, 30.0), (49.99, 49.0)]
  right = [(50.0, 50.0), (50.0, 49.5), (50.0, 9.5), (50.0, 9.0), (50.0, 0.0)]
  draft = moved(moved(square_with_hem(left[..] + right), [3, 5], 0.02, 0), [4], 2, 0)
  expect_only_l_runs_into_itself(draft)
}

test "a dart that stays clear is graded, though there's a slit on the far side of the piece" {
  dart = [(0.0, 0.0), (90.0, 0.0), (129.0, 95.0), (130.0, 100.0), (131.5, 99.0), (110.0, 0.0)]
  slit = [(250.0, 300.0), (250.0, 250.0), (250.0, 300.0)]
  outline = dart[..] + [(300.0, 0.0), (300.0, 300.0)] + slit + [(0.0, 300.0)]
  draft = moved(sketch(outline, [0, 1, 3, 5, 6]), [5], 5, 0)
  halfway = compile(draft).blend(Fit { size: "M", toward_next: 500 }, [])
  expect outline_in("M", draft) == draft.pieces[0].outline
  expect outline_in("S", draft)[4] == Point { x: 131_413, y: 99_000 }
  expect halfway.pieces[0].outline[4] == Point { x: 131_544, y: 99_000 }
  expect outline_in("L", draft)[4] == Point { x: 131_587, y: 99_000 }
}

test "a dart is graded though its legs come within 0.1 mm at a fine tip" {
  left = [(0.0, 0.0), (90.0, 0.0), (92.5, 22.1), (122.4, 108.9), (123.0, 110.0)]
  right = [(122.8, 109.4), (122.2, 107.6), (110.0, 0.0), (300.0, 0.0), (300.0, 300.0), (0.0, 300.0)]
  draft =
    moved(moved(moved(sketch(left[..] + right, [0, 1, 4, 7, 8]), [1], 2, -3), [4], 2, 1), [7], 1, 0)
  expect outline_in("L", draft) succeeds
}

// The points between a dart's tip and one end of its mouth. They bunch near the tip, and wander.
fn any_rough_leg(edit rng: Rng, tip: Track, mouth: Track) -> List<Track> {
  shares = List.filled_by(rng.below(3), _ => 0.1 * rng.float().powi(2)).sorted_by(share => share)
  shares.map(share => {
    (on_line, x, y) = (tip.toward(mouth, share), between(edit rng, -2.0, 2.0), rng.float())
    Track { drawn: plus(on_line.drawn, x, y), graded: plus(on_line.graded, x, y) }
  })
}

// A hem with a dart of any shape, whose tip and ends each have a move of their own.
fn any_darted_hem(edit rng: Rng) -> List<Track> {
  left = moving((40.0, 0.0), between(edit rng, -9.0, 9.0), 0.0)
  right = moving((60.0, 0.0), between(edit rng, -9.0, 9.0), 0.0)
  tip = moving((between(edit rng, 20.0, 80.0), 50.0), between(edit rng, -9.0, 9.0), 0.0)
  up = [left][..] + any_rough_leg(edit rng, tip, left).reversed()
  down = [tip][..] + any_rough_leg(edit rng, tip, right) + [right]
  still([(0.0, 0.0)]) + up + down + still([(120.0, 0.0), (120.0, 100.0)])
}

test "no dart that stays 0.3 mm clear runs into itself, whatever else is on the piece" (seed: u64) {
  var rng = random.new(seed)
  others: List<List<Track>> = [
    [],
    // A slit, a hole at the end of a slit, and a spike.
    still([(100.0, 100.0), (100.0, 80.0), (100.0, 100.0)]),
    still([(60.0, 100.0), (60.0, 90.0), (65.0, 80.0), (55.0, 80.0), (60.0, 90.0), (60.0, 100.0)]),
    still([(20.0, 100.0), (20.0, 110.0), (20.0, 100.0)]),
  ]

  for _ in 0..100 {
    (hem, corner) = (any_darted_hem(edit rng), still([(0.0, 100.0)]))
    if not is_clear((hem + corner).map(track => track.drawn), 0.3) { continue }
    if not is_clear((hem + corner).map(track => track.graded), 0.3) { continue }

    draft = any_sketch_of(edit rng, hem + others[rng.below(others.size)] + corner)
    expect not runs_into_itself(draft)
  }
}
