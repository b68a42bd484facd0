// An outline is a loop, so whether it's refused shouldn't depend on the point that it starts from.

import random
import ./grading { Draft, compile }
import ./helpers/sketches { Spot, marked, moved, relisted, sketch }

// Returns the points of L, sorted, or none if it's refused.
fn outcome(draft: Draft) -> List<(Int, Int)>? {
  garment = compile(draft).size("L") catch _ { return none }
  garment.pieces[0].outline.map(point => (Int(point.x), Int(point.y))).sorted()
}

test "a scribble has the same outcome from every start" (seed: u64) {
  var rng = random.new(seed)
  for _ in 0..10 {
    // A square with a few slits, spikes, darts and repeats, whose points are on a small grid.
    var outline: List<Spot> = [(0, 0), (20, 0), (40, 0), (40, 40), (0, 40)]
    for _ in 0..1 + rng.below(3) {
      at = rng.below(outline.size)
      from = outline[at]
      to = (10.0 * F64(rng.below(5)), 10.0 * F64(rng.below(5) - 1))
      for point in [[from, to][..], [to], [from]][rng.below(3)] { outline.insert(at + 1, point) }
    }

    moving = List.filled_by(1 + rng.below(2), _ => Size(rng.below(outline.size)))
    (x, y) = (5.0 * F64(rng.below(9) - 4), 5.0 * F64(rng.below(9) - 4))
    notches = List.filled_by(rng.below(3), _ => Size(rng.below(outline.size)))
    draft = marked(moved(sketch(outline), moving, x, y), notches)
    expected = outcome(draft)
    for start in 1..outline.size { expect outcome(relisted(draft, start, 1)) == expected }
  }
}
