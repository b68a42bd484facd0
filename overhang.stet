// Finds where grading has pushed a jog in an edge over, so that the edge doubles back. A jog runs
// across its edge, so it can lie right over without turning by a right angle.

import ./geometry { Point, same_spot }
import ./merged { Merged }
import ./step { Step, are_opposed }

// The way from one point of an outline to another.
type Chord { drawn: Step, graded: Step }

// Its ends count along the merged outline.
fn chord(drawn: [Point], graded: [Point], merged: Merged, from: Size, to: Size) -> Chord {
  (start, end) = (merged.in_drawn[merged.sources[from]], merged.in_drawn[merged.sources[to]])
  Chord {
    drawn: Step { from: drawn[start], to: drawn[end] },
    graded: Step { from: graded[merged.in_graded[from]], to: graded[merged.in_graded[to]] },
  }
}

// Whether it has turned by more than 45 degrees.
fn Chord.has_swung(self) -> Bool { @drawn.dot(@graded) < @drawn.cross(@graded).abs() }

fn Chord.has_closed_on(self, other: Chord) -> Bool {
  are_opposed(@graded, other.graded) and not are_opposed(@drawn, other.drawn)
}

// Returns the first point of a jog that has swung round, and has come to lie back along
// the steps on both sides of it.
pub fn find_overhang(drawn: [Point], graded: [Point], merged: Merged) -> Size? {
  count = merged.in_graded.size
  var steady = List.filled_by(count, start => start)
  steady.retain(start => not chord(drawn, graded, merged, start, (start + 1) % count).has_swung())

  for index, before in steady {
    (from, to) = ((before + 1) % count, steady[(index + 1) % steady.size])
    jog = chord(drawn, graded, merged, from, to)

    // Merging can shift each of its ends by 0.1 mm.
    if jog.graded.length() > F64(2 * same_spot)
        and jog.has_swung()
        and jog.has_closed_on(chord(drawn, graded, merged, before, from))
        and jog.has_closed_on(chord(drawn, graded, merged, to, (to + 1) % count)) {
      return merged.in_graded[from]
    }
  }

  none
}
