// Pieces that are given by where each point is in M and in L, and plain ways to judge them. Places
// are in millimeters.

import math { tau }
import random { Rng }
import /grading { Draft, compile }
import ./panels { turned }
import ./samples { draft_of, even_rule, key, piece_of, renumber }
import ./sketches { whole }

pub data Spot { x: F64, y: F64 }

pub fn spot(x: F64, y: F64) -> Spot { Spot { x, y } }

pub fn Spot.plus(self, x: F64, y: F64) -> Spot { spot(@x + x, @y + y) }

pub fn Spot.toward(self, other: Spot, share: F64) -> Spot {
  @plus(share * (other.x - @x), share * (other.y - @y))
}

// Where one point is in M and in L.
pub data Track { drawn: Spot, graded: Spot }

pub fn Spot.moving(self, x: F64, y: F64) -> Track { Track { drawn: self, graded: @plus(x, y) } }

pub fn still(spots: [(F64, F64)]) -> List<Track> {
  spots.map(((x, y)) => spot(x, y).moving(0.0, 0.0))
}

pub fn Track.toward(self, other: Track, share: F64) -> Track {
  Track { drawn: @drawn.toward(other.drawn, share), graded: @graded.toward(other.graded, share) }
}

// The same outline, with more points on some of its steps.
pub fn with_more_points(edit rng: Rng, tracks: [Track]) -> List<Track> {
  var more = List<Track>()
  for index, from in tracks {
    count = [0, 0, 1, 3][rng.below(4)]
    shares = List.filled_by(count, _ => F64(1 + rng.below(15)) / 16.0).sorted_by(share => share)
    more.push(from)
    for share in shares {
      more.push(from.toward(tracks[(index + 1) % tracks.size], share))
    }
  }

  more
}

// A draft of one piece, "tracked", whose every point is a key. Half of them are turned to any
// angle, and each is listed from any start, in either direction.
pub fn any_listing(edit rng: Rng, tracks: [Track]) -> Draft {
  angle = if rng.below(2) == 0 { 0.0 } else { tau * rng.float() }
  outline = tracks.map(track => turned((track.drawn.x, track.drawn.y), angle))
  rules = List.filled_by(tracks.size, point => {
    (x, y) = turned((tracks[point].graded.x, tracks[point].graded.y), angle)
    even_rule("{point}", "hip", x - outline[point].0, y - outline[point].1)
  })

  var drawn = piece_of("tracked", outline, List.filled_by(tracks.size, at => key(at, ["{at}"])))
  renumber(edit drawn, rng.below(tracks.size), 2 * rng.below(2) - 1)
  Draft { ..draft_of([drawn]), rules }
}

// Whether L is refused for that reason, and not another.
pub fn runs_into_itself(draft: Draft) -> Bool {
  _ = compile(draft).size("L") catch problem { return problem is :crosses_itself(_) }
  false
}

// How far a place is from the step between two others.
pub fn Spot.distance_to(self, from: Spot, to: Spot) -> F64 {
  (x, y) = (to.x - from.x, to.y - from.y)
  share = if from == to { 0.0 } else { ((@x - from.x) * x + (@y - from.y) * y) / (x * x + y * y) }
  nearest = from.toward(to, share.clamp(0.0, 1.0))
  (nearest.x - @x).hypot(nearest.y - @y)
}

fn Spot.leftward_of(self, from: Spot, to: Spot) -> F64 {
  (to.x - from.x) * (@y - from.y) - (to.y - from.y) * (@x - from.x)
}

// Whether an outline crosses nothing, and each point is this far from every step but its own two.
pub fn is_clear(outline: [Spot], gap: F64) -> Bool {
  for i, a in outline {
    for j, c in outline {
      (b, d) = (outline[(i + 1) % outline.size], outline[(j + 1) % outline.size])
      if i == j or i == (j + 1) % outline.size { continue }

      crosses = c.leftward_of(a, b) * d.leftward_of(a, b) < 0.0
        and a.leftward_of(c, d) * b.leftward_of(c, d) < 0.0
      if crosses or a.distance_to(c, d) < gap { return false }
    }
  }

  true
}

// How many layers of cloth there are at a place. It's negative where the piece is inside out.
fn layers_at(outline: [Spot], place: Spot) -> Int {
  var turns = 0, area = 0.0
  for index, from in outline {
    to = outline[(index + 1) % outline.size]
    area += spot(0.0, 0.0).leftward_of(from, to)
    if from.y <= place.y < to.y and place.leftward_of(from, to) > 0.0 { turns += 1 }
    if to.y <= place.y < from.y and place.leftward_of(from, to) < 0.0 { turns -= 1 }
  }

  if area > 0.0 { turns } else { -turns }
}

// A place on an outline, and the two that are some way to its left and to its right.
type Probe { at: Spot, sides: [Spot; 2] }

fn probes(outline: [Spot], spacing: F64, offset: F64) -> List<Probe> {
  var found = List<Probe>()
  for index, from in outline {
    to = outline[(index + 1) % outline.size]
    length = (to.x - from.x).hypot(to.y - from.y)
    (x, y) = (offset * (from.y - to.y) / length, offset * (to.x - from.x) / length)
    count = whole((length / spacing).ceil())
    for taken in 0..count {
      at = from.toward(to, (F64(taken) + 0.5) / F64(count))
      found.push(Probe { at, sides: [at.plus(x, y), at.plus(-x, -y)] })
    }
  }

  found
}

// Whether a circle this wide fits where the cloth is doubled or inside out.
pub fn has_overlap(outline: [Spot], width: F64) -> Bool {
  probes(outline, 1.0, 0.501 * width).any(probe => probe.sides.any(center => {
    [0, 1, 2, 3, 4, 5, 6, 7, 8, 9, 10, 11].all(hour => {
      angle = tau * (F64(hour) + 0.1) / 12.0
      layers_at(
        outline,
        center.plus(width / 2.0 * angle.cos(), width / 2.0 * angle.sin()),
      ) is not (0 | 1)
    })
  }))
}

// Whether some of an outline is this far from all cloth.
pub fn has_slit_outside(outline: [Spot], distance: F64) -> Bool {
  var on_cloth = List<Spot>(), bare = List<Spot>()
  for probe in probes(outline, 0.2, 1e-6) {
    has_cloth = probe.sides.any(side => layers_at(outline, side) > 0)
    if has_cloth { on_cloth.push(probe.at) } else { bare.push(probe.at) }
  }

  bare.any(a => on_cloth.all(b => (a.x - b.x).hypot(a.y - b.y) > distance))
}
