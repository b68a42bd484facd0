// Finds where grading has pushed a jog in an edge over, so that the edge doubles back. A jog runs
// across its edge, so it can lie right over without turning by a right angle.

import ./geometry { same_spot }
import ./merged { Merged }
import ./step { Step, are_opposed }

// The way from one point of an outline to another.
type Chord { drawn: Step, graded: Step }

fn chord(outline: Merged, from: Size, to: Size) -> Chord {
  (start, end) = (outline.sources[from], outline.sources[to])
  Chord {
    drawn: Step { from: outline.drawn[start], to: outline.drawn[end] },
    graded: Step { from: outline.graded[from], to: outline.graded[to] },
  }
}

// Whether it has turned by more than 45 degrees.
fn Chord.has_swung(self) -> Bool { @drawn.dot(@graded) < @drawn.cross(@graded).abs() }

fn Chord.has_closed_on(self, other: Chord) -> Bool {
  are_opposed(@graded, other.graded) and not are_opposed(@drawn, other.drawn)
}

// Returns the first point of a run of steps that has swung round, and has come to lie back along
// the steps on both sides of it.
pub fn find_overhang(outline: Merged) -> Size? {
  count = outline.graded.size
  var steady = List.filled_by(count, start => start)
  steady.retain(start => not chord(outline, start, (start + 1) % count).has_swung())

  for index, before in steady {
    (from, to) = ((before + 1) % count, steady[(index + 1) % steady.size])
    run = chord(outline, from, to)

    // Merging can shift each of its ends by 0.1 mm.
    if run.graded.length() > F64(2 * same_spot)
        and run.has_swung()
        and run.has_closed_on(chord(outline, before, from))
        and run.has_closed_on(chord(outline, to, (to + 1) % count)) {
      return outline.positions[from]
    }
  }

  none
}
