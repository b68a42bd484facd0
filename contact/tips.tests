// Tips, spikes and overshot corners. They can stay on what they were drawn touching, slide along it
// or part from it, but they can't go on through it.

import random { Rng }
import /geometry { Point }
import /grading { Draft, compile }
import /growth { Fit }
import /helpers/panels { between }
import /helpers/samples { mm, points }
import /helpers/shapes { square_with_hem }
import /helpers/sketches {
  Spot, expect_only_l_runs_into_itself, moved, outline_in, runs_into_itself, sketch,
}
import /helpers/tracks { Track, any_sketch_of, moving, still, with_more_points }
import /problem { Place }

// A piece with an opening, whose two tips meet at points 3 and 6.
fn touching_tips(right: (F64, F64), left: (F64, F64)) -> Draft {
  opening = [(100.0, 200.0), (170.0, 100.0), (30.0, 100.0), (100.0, 200.0)]
  outline = [(0.0, 0.0), (200.0, 0.0), (200.0, 130.0)][..] + opening + [(0.0, 130.0)]
  moved(moved(sketch(outline), [3], right.0, right.1), [6], left.0, left.1)
}

test "two tips of cloth that were drawn touching can part, but can't cross" {
  move = each(7, 15, 30)
  draft = touching_tips((-F64(move), 0), (F64(move), 0))
  expect outline_in("L", draft) fails :crosses_itself(Place { piece: "sketch", .. })
  expect outline_in("S", draft)[3] == Point { x: 100_000 + 1000 * move, y: 200_000 }
}

test "two tips of cloth that were drawn touching can stay together" {
  expect outline_in(each("S", "L"), touching_tips((0, 15), (0, 15))) succeeds
}

// What a tip is drawn touching.
type Contact = slit_on_edge | slit_on_slit | spike_on_edge | tip_on_tip

// A piece with a tip at (50, 50), which goes on through what it touches by `depth`, or parts from
// it if that's negative.
fn any_contact(edit rng: Rng, contact: Contact, depth: F64) -> List<Track> {
  tip = [moving((50.0, 50.0), 0.0, depth)][..]

  // A slit may be a narrow dart, and a spike may have a little cloth in it.
  (base, width) = (between(edit rng, 5.0, 95.0), [0.0, 0.0, 0.05, 0.5][rng.below(4)])
  slit = still([(0.0, 0.0), (base, 0.0)]) + tip + still([(base + width, 0.0), (100.0, 0.0)])
  match contact {
    :slit_on_edge => slit + still([(100.0, 50.0), (0.0, 50.0)])
    :slit_on_slit => {
      slit + still([(100.0, 99.0), (0.0, 99.0), (0.0, 50.0), (90.0, 50.0), (0.0, 50.0)])
    }
    :spike_on_edge => {
      below = still([(0.0, -9.0), (100.0, -9.0), (100.0, 0.0), (base + width, 0.0)])
      above =
        still([(base, 0.0), (2.0, 0.0), (2.0, 50.0), (100.0, 50.0), (100.0, 99.0), (0.0, 99.0)])
      below + tip + above
    }
    :tip_on_tip => {
      // They meet at a slant, so it takes a longer move to come out of the other's far side.
      (outer, inner) = (between(edit rng, 70.0, 90.0), between(edit rng, 100.0, 120.0))
      rising = [moving((50.0, 50.0), 0.0, if depth > 0.0 { 2.0 + depth } else { depth })][..]
      lower = still([(outer, 0.0)]) + rising + still([(inner, 10.0)])
      upper = still([(inner, 90.0), (50.0, 50.0), (outer, 100.0)])
      lower + upper + still([(150.0, 100.0), (150.0, 0.0)])
    }
  }
}

test "a tip is refused just when it goes on through what it was drawn touching" (
  seed: u64,
  contact: Contact,
) {
  var rng = random.new(seed)
  depth = [-1.0, 0.0, 1.0, 1.0][rng.below(4)] * 30.0.pow(rng.float())
  plain = any_contact(edit rng, contact, depth)
  tracks = with_more_points(edit rng, plain)
  expect runs_into_itself(any_sketch_of(edit rng, tracks)) == (depth > 0.0)
}

test "a spike of no width can widen, but can't turn inside out" {
  draft = moved(square_with_hem([(50.0, 0.0), (50.0, -50.0), (50.0, 0.0)]), [1], 10, 0)
  expect_only_l_runs_into_itself(draft)
}

test "a spike that was drawn with no width can swing and grow, even in line with an edge" {
  outline = [(0.0, 0.0), (120.0, 0.0), (100.0, 0.0), (100.0, 100.0), (0.0, 100.0)]
  draft = moved(sketch(outline), [1], each(2, 50), 0)
  expect outline_in("L", draft) succeeds

  spike = [(0.0, 0.0), (50.0, 0.0), (90.0, -2.0), (50.0, 0.0), (100.0, 0.0), (0.0, 100.0)]
  expect outline_in("L", moved(sketch(spike, [1, 2, 3]), [2], 0, -30)) succeeds
}

// A hem that goes on for 0.3 mm past its corner, point 2.
const overshot = [(0.0, 0.0), (200.3, 9.013), (200.0, 9.0), (200.0, 300.0), (0.0, 300.0)]

test "a corner that was drawn overshooting can come to cross by a rounding error" {
  draft = moved(sketch(overshot, [0, 2, 3, 4]), [2, 3], 10, 0)
  expect outline_in("S", draft)[1] == Point { x: 190_315, y: 9013 }
  expect outline_in("L", draft)[1] == Point { x: 210_285, y: 9013 }
}

test "the hem of an overshot corner can't plainly cross its side" {
  expect outline_in("L", moved(sketch(overshot), [1], 10, 5)) fails :crosses_itself(_)
}

test "an overshoot that was drawn with a sliver of cloth in it can cross by as much" {
  outline = [(0.0, 0.0), (102.0, 0.0), (100.0, 0.03), (100.0, 90.0), (0.0, 90.0)]
  draft = moved(sketch(outline, [0, 1, 2, 3]), [2], 0, -0.06)
  expect outline_in("L", draft)[2] == Point { x: 100_000, y: -30 }
}

test "an overshot corner can slide along a finely drawn hem" {
  hem = List.filled_by(103, x => (F64(x), 0.0))
  draft = sketch(hem + [(100.0, 0.0), (100.0, 90.0), (0.0, 90.0)], [0, 102, 103, 104])
  expect outline_in("L", moved(draft, [103], each(-3, 1), 0)) succeeds
}

// A place along a slanted edge from (0, 0), which slides along it by `slide`. It may be a little
// off the edge, by a different amount in each size.
fn any_near_edge(edit rng: random.Rng, slope: F64, x: F64, slide: F64) -> Track {
  noise = [0.0, 0.001, 0.04][rng.below(3)]
  drawn = (x, slope * x + between(edit rng, -noise, noise))
  Track { drawn, graded: (x + slide, slope * (x + slide) + between(edit rng, -noise, noise)) }
}

test "a point that stays within 0.1 mm of the edge that it was drawn on is never refused" (
  seed: u64,
) {
  var rng = random.new(seed)
  (slope, count) = (between(edit rng, -0.3, 0.3), [1, 3, 200][rng.below(3)])
  edge = List.filled_by(count + 1, point => 100.0 * F64(point) / F64(count))
  hem = still(edge.map(x => (x, slope * x)))

  // It's the corner that the hem overshoots, or the tip of a slit or a dart from the far side.
  rest = if rng.below(2) == 0 {
    overshoot = 0.02 * 100.0.pow(rng.float())
    slide = overshoot * between(edit rng, -0.3, 0.3)
    [any_near_edge(edit rng, slope, 100.0 - overshoot, slide)][..] + still([(99.0, 90.0)])
  } else {
    (x, slide) = (between(edit rng, 30.0, 70.0), between(edit rng, -20.0, 20.0))
    tip = [any_near_edge(edit rng, slope, x, slide)][..]
    mouth = [50.0, 40.0][rng.below(2)]
    still([(100.0, 90.0), (50.0, 90.0)]) + tip + still([(mouth, 90.0)])
  }

  expect not runs_into_itself(any_sketch_of(edit rng, hem + rest + still([(0.0, 90.0)])))
}

test "a tab can narrow, but is refused once it has no width" {
  tab: List<Spot> = [(0, 0), (100, 0), (100, -30), (110, -30), (110, 0)]
  rest: List<Spot> = [(200, 0), (200, 100), (0, 100)]
  pattern = compile(moved(sketch(tab + rest), [3, 4], -10, 0))
  expect pattern.size("L") fails :crosses_itself(_)
  expect pattern.blend(Fit { size: "M", toward_next: 900 }, []).pieces[0].outline[3..5]
    == points(mm([(101, -30), (101, 0)]))
}
