// Tries two notches that were drawn close together, on an edge at any angle.

import math { tau }
import random { Rng }
import ./grading { Draft, compile }
import ./helpers/panels { turned }
import ./helpers/samples { draft_of, even_rule, key, keyed, mm, piece_of, points }
import ./piece { Mark }
import ./problem { Place }

// A 100 mm square with this run of points from the middle of its hem, and a notch at each end of
// the run. In L the first notch moves by `move`, and in S the other way. These are in millimeters.
fn notched(edit rng: Rng, run: [(F64, F64)], move: (F64, F64)) -> Draft {
  end = run[run.size - 1].1
  corners = [(50.0, end), (50.0, 100.0), (-50.0, 100.0)]
  (angle, flip) = (tau * rng.float(), if rng.below(2) == 0 { 1.0 } else { -1.0 })
  outline = ([(-50.0, 0.0)][..] + run + corners).map(((x, y)) => turned((x, flip * y), angle))

  var drawn = piece_of("hem", outline, [key(0), key(1, ["move"]), key(run.size)])
  drawn.marks = [Mark { name: "first", point: 1 }, Mark { name: "second", point: run.size }]
  (x, y) = turned((move.0, flip * move.1), angle)
  Draft { ..draft_of([drawn]), rules: [even_rule("move", "hip", x, y)] }
}

test "notches on either side of a jog can part, but one can't overhang the other" (seed: u64) {
  var rng = random.new(seed)
  height = (0.05 + 3.0 * rng.float().powi(2)) * F64(2 * rng.below(2) - 1)
  steps = 1 + rng.below(5)
  run = List.filled_by(steps + 1, at => (0.0, height * F64(at) / F64(steps)))

  pattern = compile(notched(edit rng, run, (height.abs() * (3.5 + 3.0 * rng.float()), 0.0)))
  expect pattern.size("L") fails :folded(_)
  expect pattern.size("S") succeeds
}

test "notches within 0.1 mm can part just in their order, whichever way they were drawn" (
  seed: u64,
) {
  var rng = random.new(seed)
  (gap, angle) = (0.098 * rng.float().powi(3), tau * rng.float())
  run = [(0.0, 0.0), (gap * angle.cos(), gap * angle.sin())]

  distance = 0.5 + 20.0 * rng.float()
  pattern = compile(notched(edit rng, run, (distance, distance * (rng.float() - 0.5))))
  expect pattern.size("L") fails :folded(_)
  expect pattern.size("S") succeeds
}

test "notches can't pass each other, however finely the edge between them is drawn" (seed: u64) {
  var rng = random.new(seed)
  (steps, spacing) = (1 + rng.below(100), 0.002 + 0.15 * rng.float())
  run = List.filled_by(steps + 1, at => (spacing * F64(at), 0.0))

  excess = 0.01 + 10.0 * rng.float().powi(4)
  pattern = compile(notched(edit rng, run, (spacing * F64(steps) + excess, 0.0)))
  expect pattern.size("L") fails :folded(_)
  expect pattern.size("S") succeeds
}

test "a notch can land on the next just if they were drawn within 0.1 mm" (seed: u64) {
  var rng = random.new(seed)
  (x, y) = (rng.below(121), rng.below(121) - 60)
  outline = [(0, 0), (5000, 0), (5000 + x, y), (9000, 0), (9000, 9000), (0, 9000)]
  var drawn = piece_of("hem", outline, [key(0), key(1, ["move"]), key(2)])
  drawn.marks = [Mark { name: "first", point: 1 }, Mark { name: "second", point: 2 }]

  pattern = compile(Draft { ..draft_of([drawn]), rules: [even_rule("move", "hip", x, y)] })
  if F64(x).hypot(F64(y)) <= 100.0 {
    expect pattern.size("L") succeeds
  } else {
    expect pattern.size("L") fails :marks_meet(_)
  }
}

test "marks on a dart's doubled tip can part, but can't trade places" {
  half = each(10, 4)
  dart = [(100 - half, 0), (100, 100), (100, 100), (100 + half, 0)]
  outline = mm([(0, 0)][..] + dart + [(200, 0), (200, 200), (0, 200)])
  pattern = compile(keyed(outline, [2], (90, 0), [2, 3]))
  expect pattern.size("L") fails :folded(Place { piece: "keyed", point: 2 })
  expect pattern.size("S").pieces[0].marks.map(mark => mark.at)
    == points([(99_910, 100_000), (100_000, 100_000)])
}

// A 300 mm square with these legs up from the middle of its hem, each listed from its mouth to
// their doubled tip. In L the first leg moves `shift` to the right, and in S to the left. These are
// in millimeters. The piece is turned to any angle, and may be mirrored.
fn doubled_tip(edit rng: Rng, first: [(F64, F64)], second: [(F64, F64)], shift: F64) -> Draft {
  corners = [(150.0, 0.0), (150.0, 300.0), (-150.0, 300.0), (-150.0, 0.0)]
  (angle, flip) = (tau * rng.float(), if rng.below(2) == 0 { 1.0 } else { -1.0 })
  outline = (first + second.reversed() + corners).map(((x, y)) => turned((x, flip * y), angle))
  moving = List.filled_by(first.size, point => Size(point))
  keyed(outline, moving, turned((shift, 0.0), angle), [first.size - 1, first.size])
}

// The ends of some equal steps along a path, which goes from 0 to 1.
fn drawn_in(steps: Int, path: fn(F64) -> (F64, F64)) -> List<(F64, F64)> {
  List.filled_by(steps + 1, at => path(F64(at) / F64(steps)))
}

test "nor can they on any dart, however narrow or finely drawn" (seed: u64) {
  var rng = random.new(seed)
  depth = 20.0 + 180.0 * rng.float()
  half = depth * (0.01 + 0.2 * rng.float().powi(3))
  legs = [-half, half][..].map(mouth => {
    drawn_in(1 + rng.below(1 << rng.below(7)), share => (mouth * (1.0 - share), depth * share))
  })

  pattern = compile(doubled_tip(edit rng, legs[0], legs[1], 0.01 + 0.08 * rng.float()))
  expect pattern.size("L") fails :folded(_)
  expect pattern.size("S") succeeds
}

test "nor on a sharp point of cloth" (seed: u64) {
  var rng = random.new(seed)
  (half, depth) = (0.6 + 10.0 * rng.float().powi(2), -20.0 - 180.0 * rng.float())
  (first, second) = ([(-half, 0.0), (0.0, depth)], [(half, 0.0), (0.0, depth)])
  pattern = compile(doubled_tip(edit rng, first, second, 0.01 + 0.08 * rng.float()))
  expect pattern.size("L") fails :folded(_)
  expect pattern.size("S") succeeds
}

test "a curved slit with a doubled tip opens into a slot, whichever way its chords cross" (
  seed: u64,
) {
  var rng = random.new(seed)
  (bow, depth) = (40.0 * rng.float() - 20.0, 100.0 + 50.0 * rng.float())
  legs = List.filled_by(2, _ => {
    drawn_in(4 + rng.below(1 << rng.below(7)), share => (bow * share * share, depth * share))
  })

  expect compile(doubled_tip(edit rng, legs[0], legs[1], 1.0 + 5.0 * rng.float()))
    .size("S") succeeds
}
