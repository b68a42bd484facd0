// Pieces that are given by where each point is in M and in L, and plain ways to judge them. Places
// are in millimeters.

import math { tau }
import random { Rng }
import /grading { Draft, compile }
import ./sketches { Spot, moved, relisted, sketch, turned, whole }

pub fn plus(spot: Spot, x: F64, y: F64) -> Spot { (spot.0 + x, spot.1 + y) }

pub fn partway(from: Spot, to: Spot, share: F64) -> Spot {
  plus(from, share * (to.0 - from.0), share * (to.1 - from.1))
}

// Where one point is in M and in L.
pub data Track { drawn: Spot, graded: Spot }

pub fn moving(spot: Spot, x: F64, y: F64) -> Track {
  Track { drawn: spot, graded: plus(spot, x, y) }
}

pub fn still(spots: [Spot]) -> List<Track> { spots.map(spot => moving(spot, 0, 0)) }

pub fn Track.toward(self, other: Track, share: F64) -> Track {
  Track {
    drawn: partway(@drawn, other.drawn, share),
    graded: partway(@graded, other.graded, share),
  }
}

// The same outline, with more points on some of its steps.
pub fn with_more_points(edit rng: Rng, tracks: [Track]) -> List<Track> {
  var more = List<Track>()
  for index, from in tracks {
    count = [0, 0, 1, 3][rng.below(4)]
    shares = List.filled_by(count, _ => F64(1 + rng.below(15)) / 16.0).sorted_by(share => share)
    more.push(from)
    for share in shares {
      more.push(from.toward(tracks[(index + 1) % tracks.size], share))
    }
  }

  more
}

// A sketch whose points follow these tracks. Half of them are turned to any angle, and each is
// listed from any start, in either direction.
pub fn any_sketch_of(edit rng: Rng, tracks: [Track]) -> Draft {
  angle = if rng.below(2) == 0 { 0.0 } else { tau * rng.float() }
  outline = tracks.map(track => turned(track.drawn, angle))
  var draft = sketch(outline)
  for point, (x, y) in outline {
    graded = turned(tracks[point].graded, angle)
    draft = moved(draft, [point], graded.0 - x, graded.1 - y)
  }

  relisted(draft, rng.below(tracks.size), 2 * rng.below(2) - 1)
}

// Whether L is refused for that reason, and not another.
pub fn runs_into_itself(draft: Draft) -> Bool {
  _ = compile(draft).size("L") catch problem { return problem is :crosses_itself(_) }
  false
}

// How far a spot is from the step between two others.
fn distance_to_step(spot: Spot, from: Spot, to: Spot) -> F64 {
  (x, y) = (to.0 - from.0, to.1 - from.1)
  along = (spot.0 - from.0) * x + (spot.1 - from.1) * y
  share = if from == to { 0.0 } else { along / (x * x + y * y) }
  nearest = partway(from, to, share.clamp(0.0, 1.0))
  (nearest.0 - spot.0).hypot(nearest.1 - spot.1)
}

fn leftward_of(spot: Spot, from: Spot, to: Spot) -> F64 {
  (to.0 - from.0) * (spot.1 - from.1) - (to.1 - from.1) * (spot.0 - from.0)
}

// Whether an outline crosses nothing, and each point is this far from every step but its own two.
pub fn is_clear(outline: [Spot], gap: F64) -> Bool {
  for i, a in outline {
    for j, c in outline {
      (b, d) = (outline[(i + 1) % outline.size], outline[(j + 1) % outline.size])
      if i == j or i == (j + 1) % outline.size { continue }

      crosses = leftward_of(c, a, b) * leftward_of(d, a, b) < 0.0
        and leftward_of(a, c, d) * leftward_of(b, c, d) < 0.0
      if crosses or distance_to_step(a, c, d) < gap { return false }
    }
  }

  true
}

// How many layers of cloth there are at a place. It's negative where the piece is inside out.
fn layers_at(outline: [Spot], place: Spot) -> Int {
  var turns = 0, area = 0.0
  for index, from in outline {
    to = outline[(index + 1) % outline.size]
    area += leftward_of((0.0, 0.0), from, to)
    if from.1 <= place.1 < to.1 and leftward_of(place, from, to) > 0.0 { turns += 1 }
    if to.1 <= place.1 < from.1 and leftward_of(place, from, to) < 0.0 { turns -= 1 }
  }

  if area > 0.0 { turns } else { -turns }
}

// A place on an outline, and the two that are some way to its left and to its right.
type Probe { at: Spot, sides: [Spot; 2] }

fn probes(outline: [Spot], spacing: F64, offset: F64) -> List<Probe> {
  var found = List<Probe>()
  for index, from in outline {
    to = outline[(index + 1) % outline.size]
    length = (to.0 - from.0).hypot(to.1 - from.1)
    (x, y) = (offset * (from.1 - to.1) / length, offset * (to.0 - from.0) / length)
    count = whole((length / spacing).ceil())
    for taken in 0..count {
      at = partway(from, to, (F64(taken) + 0.5) / F64(count))
      found.push(Probe { at, sides: [plus(at, x, y), plus(at, -x, -y)] })
    }
  }

  found
}

// Whether a circle this wide fits where the cloth is doubled or inside out.
pub fn has_overlap(outline: [Spot], width: F64) -> Bool {
  probes(outline, 1.0, 0.501 * width).any(probe => probe.sides.any(center => {
    [0, 1, 2, 3, 4, 5, 6, 7, 8, 9, 10, 11].all(hour => {
      angle = tau * (F64(hour) + 0.1) / 12.0
      layers_at(
        outline,
        plus(center, width / 2.0 * angle.cos(), width / 2.0 * angle.sin()),
      ) is not (0 | 1)
    })
  }))
}

// Whether some of an outline is this far from all cloth.
pub fn has_slit_outside(outline: [Spot], distance: F64) -> Bool {
  var on_cloth = List<Spot>(), bare = List<Spot>()
  for probe in probes(outline, 0.2, 1e-6) {
    has_cloth = probe.sides.any(side => layers_at(outline, side) > 0)
    if has_cloth { on_cloth.push(probe.at) } else { bare.push(probe.at) }
  }

  bare.any(a => on_cloth.all(b => (a.0 - b.0).hypot(a.1 - b.1) > distance))
}
