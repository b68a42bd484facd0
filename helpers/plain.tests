// Slow, plain ways to measure an outline, in floats. The tests judge the library by these, so they
// mustn't call any of its code. Those that take Points work in micrometers, and those that take
// Spots in millimeters.

import math { tau }
import /geometry { Point }
import ./sketches { Spot, partway, plus, whole }

pub fn distance(a: Point, b: Point) -> F64 { F64(a.x - b.x).hypot(F64(a.y - b.y)) }

// The length from one point to another, forward (1) or backward (-1). To itself, that's zero.
pub fn length_along(outline: [Point], from: Int, to: Int, direction: Int = 1) -> F64 {
  var walked = 0.0, at = from
  while at != to {
    next = (at + direction).floor_mod(outline.size)
    walked += distance(outline[at], outline[next])
    at = next
  }

  walked
}

pub fn whole_length(outline: [Point]) -> F64 {
  length_along(outline, 0, 1) + length_along(outline, 1, 0)
}

// How far a spot is from the step between two others.
fn distance_to_step(spot: Spot, from: Spot, to: Spot) -> F64 {
  (x, y) = (to.0 - from.0, to.1 - from.1)
  along = (spot.0 - from.0) * x + (spot.1 - from.1) * y
  share = if from == to { 0.0 } else { along / (x * x + y * y) }
  nearest = partway(from, to, share.clamp(0.0, 1.0))
  (nearest.0 - spot.0).hypot(nearest.1 - spot.1)
}

fn leftward_of(spot: Spot, from: Spot, to: Spot) -> F64 {
  (to.0 - from.0) * (spot.1 - from.1) - (to.1 - from.1) * (spot.0 - from.0)
}

// Whether an outline crosses nothing, and each point is this far from every step but its own two.
pub fn is_clear(outline: [Spot], gap: F64) -> Bool {
  for i, a in outline {
    for j, c in outline {
      (b, d) = (outline[(i + 1) % outline.size], outline[(j + 1) % outline.size])
      if i == j or i == (j + 1) % outline.size { continue }

      crosses = leftward_of(c, a, b) * leftward_of(d, a, b) < 0.0
        and leftward_of(a, c, d) * leftward_of(b, c, d) < 0.0
      if crosses or distance_to_step(a, c, d) < gap { return false }
    }
  }

  true
}

// Whether no step of an outline comes within `gap` of a spot.
pub fn stays_away(outline: [Spot], spot: Spot, gap: F64) -> Bool {
  for index, from in outline {
    if distance_to_step(spot, from, outline[(index + 1) % outline.size]) < gap { return false }
  }

  true
}

// How many times an outline goes around a spot, counting the way from x to y as positive. It adds
// up the angle that each step sweeps, which isn't how the library does it.
pub fn plain_winding(outline: [Spot], spot: Spot) -> Int {
  bearings = outline.map(((x, y)) => (y - spot.1).atan2(x - spot.0))
  var swept = 0.0
  for index, from in bearings {
    swept += wrapped(bearings[(index + 1) % bearings.size] - from)
  }

  whole(swept / tau)
}

// The same angle, from -pi to pi.
pub fn wrapped(angle: F64) -> F64 { angle - tau * (angle / tau).round() }

// How many layers of cloth there are at a spot. It's negative where the piece is inside out.
pub fn layers_at(outline: [Spot], spot: Spot) -> Int {
  var area = 0.0
  for index, from in outline {
    area += leftward_of((0, 0), from, outline[(index + 1) % outline.size])
  }

  plain_winding(outline, spot) * if area > 0.0 { 1 } else { -1 }
}

// A place on an outline, and the two that are some way to its left and to its right.
type Probe { at: Spot, sides: [Spot; 2] }

fn probes(outline: [Spot], spacing: F64, offset: F64) -> List<Probe> {
  var found = List<Probe>()
  for index, from in outline {
    to = outline[(index + 1) % outline.size]
    length = (to.0 - from.0).hypot(to.1 - from.1)
    (x, y) = (offset * (from.1 - to.1) / length, offset * (to.0 - from.0) / length)
    count = whole((length / spacing).ceil())
    for taken in 0..count {
      at = partway(from, to, (F64(taken) + 0.5) / F64(count))
      found.push(Probe { at, sides: [plus(at, x, y), plus(at, -x, -y)] })
    }
  }

  found
}

// Whether a circle this wide fits where the cloth is doubled or inside out.
pub fn has_overlap(outline: [Spot], width: F64) -> Bool {
  probes(outline, 1.0, 0.501 * width).any(probe => probe.sides.any(center => {
    [0, 1, 2, 3, 4, 5, 6, 7, 8, 9, 10, 11].all(hour => {
      angle = tau * (F64(hour) + 0.1) / 12.0
      layers_at(
        outline,
        plus(center, width / 2.0 * angle.cos(), width / 2.0 * angle.sin()),
      ) is not (0 | 1)
    })
  }))
}

// Whether some of an outline is this far from all cloth.
pub fn has_slit_outside(outline: [Spot], distance: F64) -> Bool {
  var on_cloth = List<Spot>(), bare = List<Spot>()
  for probe in probes(outline, 0.2, 1e-6) {
    has_cloth = probe.sides.any(side => layers_at(outline, side) > 0)
    if has_cloth { on_cloth.push(probe.at) } else { bare.push(probe.at) }
  }

  bare.any(a => on_cloth.all(b => (a.0 - b.0).hypot(a.1 - b.1) > distance))
}
