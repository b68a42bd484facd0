// An outline is a loop, so whether it's refused shouldn't depend on the point that it starts from.

import random
import ./grading { Draft, compile }
import ./helpers/sketches {
  Spot, each_listing, expect_only_l_runs_into_itself, marked, moved, relisted, sketch,
}

test "a fork's arms keep their order, wherever the outline starts" {
  square: List<Spot> = [(50, 0), (100, 0), (100, 100), (0, 100), (0, 0), (50, 0)]
  outline = [(50.0, 40.0), (55.0, 50.0), (50.0, 40.0)][..] + square + [(50.0, 40.0), (45.0, 50.0)]
  expect_only_l_runs_into_itself(each_listing(moved(sketch(outline), [10], 15, 0)))
}

// A 90 mm square with a slit up from its hem. One leg is a single step, and the other has points
// that stand off from it by these gaps, 5 mm apart. The middle one, point 7, moves by `shift`.
fn chord_and_leg(gaps: [F64; 9], shift: F64) -> Draft {
  leg = List.filled_by(gaps.size, step => (50.0 + gaps[step], 45.0 - 5.0 * F64(step)))
  rest = [(50.0, 0.0), (90.0, 0.0), (90.0, 90.0), (0.0, 90.0)]
  moved(sketch([(0.0, 0.0), (50.0, 0.0), (50.0, 50.0)][..] + leg + rest), [7], shift, 0)
}

test "an overlap that only shows beside one step is found, wherever the outline starts" {
  expect_only_l_runs_into_itself(
    each_listing(chord_and_leg([0, 0, 0, -0.02, -0.02, -0.02, 0, 0, 0], -0.1))
  )
}

test "a leg that stands off a chord can come to touch it, wherever the outline starts" {
  draft = chord_and_leg([0, 0.15, 0.2, 0.25, 0.3, 0.25, 0.2, 0.15, 0], -0.31)
  expect compile(each_listing(draft)).size("L") succeeds
}

// Returns the points of L, sorted, or none if it's refused.
fn outcome(draft: Draft) -> List<(Int, Int)>? {
  garment = compile(draft).size("L") catch _ { return none }
  garment.pieces[0].outline.map(point => (Int(point.x), Int(point.y))).sorted()
}

test "a scribble has the same outcome from every start" (seed: u64) {
  var rng = random.new(seed)
  for _ in 0..10 {
    // A square with a few slits, spikes, darts and repeats, whose points are on a small grid.
    var outline: List<Spot> = [(0, 0), (20, 0), (40, 0), (40, 40), (0, 40)]
    for _ in 0..1 + rng.below(3) {
      at = rng.below(outline.size)
      from = outline[at]
      to = (10.0 * F64(rng.below(5)), 10.0 * F64(rng.below(5) - 1))
      for point in [[from, to][..], [to], [from]][rng.below(3)] { outline.insert(at + 1, point) }
    }

    moving = List.filled_by(1 + rng.below(2), _ => Size(rng.below(outline.size)))
    (x, y) = (5.0 * F64(rng.below(9) - 4), 5.0 * F64(rng.below(9) - 4))
    notches = List.filled_by(rng.below(3), _ => Size(rng.below(outline.size)))
    draft = marked(moved(sketch(outline), moving, x, y), notches)
    expected = outcome(draft)
    for start in 1..outline.size { expect outcome(relisted(draft, start, 1)) == expected }
  }
}
