// Sketches that are given by where each point is in M and in L, which suits generated ones.

import math { tau }
import random { Rng }
import /grading { Draft }
import ./sketches { Spot, moved, partway, plus, relisted, sketch, turned }

// Where one point is in M and in L.
pub data Track { drawn: Spot, graded: Spot }

pub fn moving(spot: Spot, x: F64, y: F64) -> Track {
  Track { drawn: spot, graded: plus(spot, x, y) }
}

pub fn still(spots: [Spot]) -> List<Track> { spots.map(spot => moving(spot, 0, 0)) }

pub fn Track.toward(self, other: Track, share: F64) -> Track {
  Track {
    drawn: partway(@drawn, other.drawn, share),
    graded: partway(@graded, other.graded, share),
  }
}

// The same outline, with more points on some of its steps.
pub fn with_more_points(edit rng: Rng, tracks: [Track]) -> List<Track> {
  var more = List<Track>()
  for index, from in tracks {
    count = [0, 0, 1, 3][rng.below(4)]
    shares = List.filled_by(count, _ => F64(1 + rng.below(15)) / 16.0).sorted_by(share => share)
    more.push(from)
    for share in shares {
      more.push(from.toward(tracks[(index + 1) % tracks.size], share))
    }
  }

  more
}

// A sketch whose points follow these tracks. Half of them are turned to any angle, and each is
// listed from any start, in either direction.
pub fn any_sketch_of(edit rng: Rng, tracks: [Track]) -> Draft {
  angle = if rng.below(2) == 0 { 0.0 } else { tau * rng.float() }
  outline = tracks.map(track => turned(track.drawn, angle))
  var draft = sketch(outline)
  for point, (x, y) in outline {
    graded = turned(tracks[point].graded, angle)
    draft = moved(draft, [point], graded.0 - x, graded.1 - y)
  }

  relisted(draft, rng.below(tracks.size), 2 * rng.below(2) - 1)
}
