// Makes up pieces like real ones, with finely drawn curves, repeated points, a dart and a slit.

import math { pi, tau }
import random { Rng }
import /geometry { Move, Point }
import /grading { Draft }
import /growth { Rule }
import /piece { KeyPoint, Mark, Piece }
import /seam { Edge, Seam }
import ./samples { renumber }
import ./sketches { Spot, point_of, turned }

// A mistake in the rules that spoils both S and L.
pub type Flaw = slit_overlaps | dart_overlaps | notches_swap

// A key point before the piece is turned, and how the outline goes on from it to the next one.
type Landmark {
  at: Spot,
  // The landmarks with one name share their rules.
  name: Text,
  // How far the middle of the next edge stands off to the left.
  bow: F64 = 0.0,
  // A move of its own, the same in S and in L.
  shift: Spot = (0.0, 0.0),
}

pub fn between(edit rng: Rng, low: F64, high: F64) -> F64 { low + (high - low) * rng.float() }

// Returns 0 half of the time.
fn maybe(edit rng: Rng, low: F64, high: F64) -> F64 {
  if rng.below(2) == 0 { 0.0 } else { between(edit rng, low, high) }
}

// A panel 250 mm by 400 mm, from the center of its hem.
fn any_landmarks(edit rng: Rng, flaw: Flaw?) -> List<Landmark> {
  (slit_bow, dart_bow) = (maybe(edit rng, -6.0, 6.0), maybe(edit rng, -1.0, 2.0))
  dart = between(edit rng, 16.0, 30.0)
  excess = between(edit rng, 1.0, 8.0)
  slit_shift = if flaw == :slit_overlaps { excess + 2.0 } else { -maybe(edit rng, 0.0, 8.0) }
  dart_shift = if flaw == :dart_overlaps { -dart - excess } else { maybe(edit rng, -4.0, 4.0) }
  notch_shift = if flaw == :notches_swap { excess } else { -maybe(edit rng, 0.0, 8.0) }
  [
    Landmark { at: (0.0, 0.0), name: "center hem" },
    Landmark { at: (80.0, 0.0), name: "slit", bow: slit_bow, shift: (slit_shift, 0.0) },
    Landmark { at: (80.0 + maybe(edit rng, -50.0, 50.0), 120.0), name: "slit tip", bow: -slit_bow },
    Landmark { at: (80.0, 0.0), name: "slit" },
    Landmark { at: (170.0, 0.0), name: "notch", shift: (notch_shift, 0.0) },
    Landmark { at: (170.0, 0.0), name: "notch" },
    Landmark { at: (250.0, 0.0), name: "side hem", bow: between(edit rng, -25.0, 10.0) },
    Landmark { at: (220.0, 400.0), name: "side waist", bow: maybe(edit rng, 0.0, 3.0) },
    Landmark { at: (130.0 + dart, 395.0), name: "dart", bow: -dart_bow, shift: (dart_shift, 0.0) },
    Landmark { at: (130.0 + dart / 2.0, 280.0), name: "dart tip", bow: -dart_bow },
    Landmark { at: (130.0, 395.0), name: "dart" },
    Landmark { at: (70.0, 390.0), name: "neck", bow: between(edit rng, 5.0, 20.0) },
    Landmark { at: (0.0, 330.0), name: "center neck" },
  ]
}

// Adds an edge's points, from its landmark up to the next. They're unevenly spaced, and some
// repeat.
fn add_edge(edit rng: Rng, edit outline: List<Point>, from: Landmark, to: Spot, angle: F64) {
  (x, y) = (to.0 - from.at.0, to.1 - from.at.1)
  length = x.hypot(y)
  count = if length == 0.0 {
    1
  } else if from.bow == 0.0 {
    1 + rng.below(8)
  } else {
    8 + rng.below(50)
  }

  var shares = List.filled_by(count, step => {
    if step == 0 { 0.0 } else { (F64(step) + between(edit rng, -0.49, 0.49)) / F64(count) }
  })

  // Some edges end in a run of steps that are each under 0.1 mm.
  if length > 0.0 and rng.below(4) == 0 {
    shares.extend(List.filled_by(20, step => 1.0 - F64(20 - step) * 0.04 / length))
  }

  for share in shares {
    out = if from.bow == 0.0 { 0.0 } else { from.bow * (pi * share).sin() / length }
    at = point_of(turned((from.at.0 + share * x - out * y, from.at.1 + share * y + out * x), angle))
    outline.push(at)
    if length > 0.0 and rng.below(10) == 0 {
      outline.push(Point { x: at.x + rng.below(5) - 2, y: at.y + rng.below(5) - 2 })
    }
  }
}

fn rule_of(name: Str, zone: Str, steps: [Spot], angle: F64) -> Rule {
  moves = steps.map(step => point_of(turned(step, angle))).map(to => Move { x: to.x, y: to.y })
  Rule { name, zone, steps: moves }
}

// A draft in S, M and L, drawn in M, whose one piece is turned to any angle.
pub fn any_panel(edit rng: Rng, flaw: Flaw? = none) -> Draft {
  landmarks = any_landmarks(edit rng, flaw)
  angle = if rng.below(2) == 0 { F64(rng.below(4)) * tau / 4.0 } else { tau * rng.float() }
  var drawn = Piece { name: "panel", outline: [], keys: [] }, rules = List<Rule>()
  for index, landmark in landmarks {
    names: List<Text> = ["{landmark.name} across", "{landmark.name} up", "shift {index}"]
    if not rules.any(rule => rule.name == names[0]) {
      // A size is about 4% wider and 2% longer than the last, and no two landmarks grow quite
      // alike.
      across = List.filled_by(2, _ => (0.04 * landmark.at.0 + between(edit rng, -2.0, 2.0), 0.0))
      up = List.filled_by(2, _ => (0.0, 0.02 * landmark.at.1 + between(edit rng, -2.0, 2.0)))
      rules.push(
        rule_of(names[0], if landmark.at.1 < 200.0 { "hip" } else { "waist" }, across, angle)
      )
      rules.push(rule_of(names[1], "height", up, angle))
    }

    shift = landmark.shift
    rules.push(rule_of(names[2], "hip", [(-shift.0, -shift.1), shift], angle))
    drawn.keys.push(KeyPoint { point: drawn.outline.size, rules: names })
    add_edge(
      edit rng,
      edit drawn.outline,
      landmark,
      landmarks[(index + 1) % landmarks.size].at,
      angle,
    )
  }

  renumber(edit drawn, rng.below(drawn.outline.size), 2 * rng.below(2) - 1)
  drawn.marks = drawn.keys.map(key => Mark { name: "notch", point: key.point })

  // The dart's legs are sewn together. Which way they run depends on the outline's direction.
  ends = [8, 9, 10][..].map(index => drawn.keys[index].point)
  legs = [0, 1][..].map(leg => {
    (a, b) = (ends[leg], ends[leg + 1])
    is_forward = (b - a).floor_mod(drawn.outline.size) < (a - b).floor_mod(drawn.outline.size)
    if is_forward {
      Edge { piece: "panel", from: a, to: b }
    } else {
      Edge { piece: "panel", from: b, to: a }
    }
  })

  Draft {
    sizes: ["S", "M", "L"],
    base_size: "M",
    zones: ["waist", "hip", "height"],
    rules,
    pieces: [drawn],
    seams: [Seam { name: "dart", first: [legs[0]], second: [legs[1]], allowance: rng.below(500) }],
  }
}
