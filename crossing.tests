import random { Rng }
import ./grading { Draft }
import ./helpers/panels { between }
import ./helpers/sketches { moved, outline_in, runs_into_itself, sketch }
import ./helpers/tracks { Track, any_sketch_of, moving, still, with_more_points }
import ./problem { Place }

// A piece with an opening, whose two tips meet at points 3 and 6.
fn touching_tips(right: (F64, F64), left: (F64, F64)) -> Draft {
  opening = [(100.0, 200.0), (170.0, 100.0), (30.0, 100.0), (100.0, 200.0)]
  outline = [(0.0, 0.0), (200.0, 0.0), (200.0, 130.0)][..] + opening + [(0.0, 130.0)]
  moved(moved(sketch(outline), [3], right.0, right.1), [6], left.0, left.1)
}

test "two tips of cloth that were drawn touching can part, but can't cross" {
  move = each(7, 15, 30)
  draft = touching_tips((-F64(move), 0), (F64(move), 0))
  expect outline_in("L", draft) fails :crosses_itself(Place { piece: "sketch", .. })
  expect outline_in("S", draft)[3] == Point { x: 100_000 + 1000 * move, y: 200_000 }
}

test "they can also stay together" {
  expect outline_in(each("S", "L"), touching_tips((0, 15), (0, 15))) succeeds
}

// What a tip is drawn touching.
type Contact = slit_on_edge | slit_on_slit | spike_on_edge | tip_on_tip

// A piece with a tip at (50, 50), which goes on through what it touches by `depth`, or parts from
// it if that's negative.
fn any_contact(edit rng: Rng, contact: Contact, depth: F64) -> List<Track> {
  tip = [moving((50.0, 50.0), 0.0, depth)][..]

  // A slit may be a narrow dart, and a spike may have a little cloth in it.
  (base, width) = (between(edit rng, 5.0, 95.0), [0.0, 0.0, 0.05, 0.5][rng.below(4)])
  slit = still([(0.0, 0.0), (base, 0.0)]) + tip + still([(base + width, 0.0), (100.0, 0.0)])
  match contact {
    :slit_on_edge => slit + still([(100.0, 50.0), (0.0, 50.0)])
    :slit_on_slit => {
      slit + still([(100.0, 99.0), (0.0, 99.0), (0.0, 50.0), (90.0, 50.0), (0.0, 50.0)])
    }
    :spike_on_edge => {
      below = still([(0.0, -9.0), (100.0, -9.0), (100.0, 0.0), (base + width, 0.0)])
      above =
        still([(base, 0.0), (2.0, 0.0), (2.0, 50.0), (100.0, 50.0), (100.0, 99.0), (0.0, 99.0)])
      below + tip + above
    }
    :tip_on_tip => {
      // They meet at a slant, so it takes a longer move to come out of the other's far side.
      (outer, inner) = (between(edit rng, 70.0, 90.0), between(edit rng, 100.0, 120.0))
      rising = [moving((50.0, 50.0), 0.0, if depth > 0.0 { 2.0 + depth } else { depth })][..]
      lower = still([(outer, 0.0)]) + rising + still([(inner, 10.0)])
      upper = still([(inner, 90.0), (50.0, 50.0), (outer, 100.0)])
      lower + upper + still([(150.0, 100.0), (150.0, 0.0)])
    }
  }
}

test "a tip is refused just when it goes on through what it was drawn touching" (
  seed: u64,
  contact: Contact,
) {
  var rng = random.new(seed)
  depth = [-1.0, 0.0, 1.0, 1.0][rng.below(4)] * 30.0.pow(rng.float())
  plain = any_contact(edit rng, contact, depth)
  tracks = with_more_points(edit rng, plain)
  expect runs_into_itself(any_sketch_of(edit rng, tracks)) == (depth > 0.0)
}
