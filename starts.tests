// An outline is a loop, so whether it's refused shouldn't depend on the point that it starts from.

import random
import ./grading { Draft, compile }
import ./helpers/samples { keyed, mm, renumber }

// The same draft, with its one piece listed from another point, and perhaps backward.
fn relisted(draft: Draft, start: Int, direction: Int) -> Draft {
  var changed = copy draft
  renumber(edit changed.pieces[0], start, direction)
  changed
}

// A test that calls this runs for each start, in both directions.
fn each_listing(draft: Draft) -> Draft {
  relisted(draft, each(0..draft.pieces[0].outline.size), each(1, -1))
}

fn expect_only_l_refused(draft: Draft) {
  pattern = compile(each_listing(draft))
  expect pattern.size("L") fails :crosses_itself(_)
  expect pattern.size("S") succeeds
}

test "a slit can't swing out of its piece, wherever the outline starts" {
  outline = mm([(50, 0), (100, 0), (100, 100), (0, 100), (0, 0), (50, 0), (80, 5)])
  expect_only_l_refused(keyed(outline, [6], (0, -10_000)))
}

test "a fork's arms keep their order, wherever the outline starts" {
  square = [(50, 0), (100, 0), (100, 100), (0, 100), (0, 0), (50, 0)]
  outline = mm([(50, 40), (55, 50), (50, 40)][..] + square + [(50, 40), (45, 50)])
  expect_only_l_refused(keyed(outline, [10], (15_000, 0)))
}

// A 90 mm square with a slit up from its hem. One leg is a single step, and the other has points
// that stand off from it by these gaps, 5 mm apart. The middle one, point 7, moves by `shift`.
fn chord_and_leg(gaps: [Int; 9], shift: Int) -> Draft {
  leg = List.filled_by(gaps.size, step => (50_000 + gaps[step], 45_000 - 5000 * step))
  outline = mm([(0, 0), (50, 0), (50, 50)]) + leg + mm([(50, 0), (90, 0), (90, 90), (0, 90)])
  keyed(outline, [7], (shift, 0))
}

test "an overlap that only shows beside one step is found, wherever the outline starts" {
  expect_only_l_refused(chord_and_leg([0, 0, 0, -20, -20, -20, 0, 0, 0], -100))
}

test "a leg that stands off a chord can come to touch it, wherever the outline starts" {
  draft = chord_and_leg([0, 150, 200, 250, 300, 250, 200, 150, 0], -310)
  expect compile(each_listing(draft)).size("L") succeeds
}

// Returns the points of L, sorted, or none if it's refused.
fn outcome(draft: Draft) -> List<(Int, Int)>? {
  garment = compile(draft).size("L") catch _ { return none }
  garment.pieces[0].outline.map(point => (Int(point.x), Int(point.y))).sorted()
}

test "a scribble has the same outcome from every start" (seed: u64) {
  var rng = random.new(seed)
  for _ in 0..10 {
    // A square with a few slits, spikes, darts and repeats, whose points are on a small grid.
    var outline = mm([(0, 0), (20, 0), (40, 0), (40, 40), (0, 40)])
    for _ in 0..1 + rng.below(3) {
      at = rng.below(outline.size)
      from = outline[at]
      to = (10_000 * rng.below(5), 10_000 * (rng.below(5) - 1))
      for point in [[from, to][..], [to], [from]][rng.below(3)] { outline.insert(at + 1, point) }
    }

    moving = List.filled_by(1 + rng.below(2), _ => Size(rng.below(outline.size)))
    move = (5000 * (rng.below(9) - 4), 5000 * (rng.below(9) - 4))
    marked = List.filled_by(rng.below(3), _ => Size(rng.below(outline.size)))
    draft = keyed(outline, moving, move, marked)
    expected = outcome(draft)
    for start in 1..outline.size { expect outcome(relisted(draft, start, 1)) == expected }
  }
}
