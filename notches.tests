// Tries two notches that were drawn close together, on an edge at any angle.

import math { tau }
import random { Rng }
import ./grading { Draft, compile }
import ./panels { turned }
import ./piece { Mark }
import ./problem { Place }
import ./samples { draft_of, even_rule, key, keyed, mm, points }

// A 100 mm square with this run of points from the middle of its hem, and a notch at each end of
// the run. In L the first notch moves by `move`, and in S the other way. These are in millimeters.
fn notched(edit rng: Rng, run: [(F64, F64)], move: (F64, F64)) -> Draft {
  end = run[run.size - 1].1
  corners = [(50.0, end), (50.0, 100.0), (-50.0, 100.0)]
  (angle, flip) = (tau * rng.float(), if rng.below(2) == 0 { 1.0 } else { -1.0 })
  outline = ([(-50.0, 0.0)][..] + run + corners).map(((x, y)) => turned((x, flip * y), angle))

  var drawn = samples.piece("hem", outline, [key(0), key(1, ["move"]), key(run.size)])
  drawn.marks = [Mark { name: "first", point: 1 }, Mark { name: "second", point: run.size }]
  (x, y) = turned((move.0, flip * move.1), angle)
  Draft { ..draft_of([drawn]), rules: [even_rule("move", "hip", x, y)] }
}

test "notches on either side of a jog can part, but one can't overhang the other" (seed: u64) {
  var rng = random.new(seed)
  height = (0.05 + 3.0 * rng.float().powi(2)) * F64(2 * rng.below(2) - 1)
  steps = 1 + rng.below(5)
  run = List.filled_by(steps + 1, at => (0.0, height * F64(at) / F64(steps)))

  pattern = compile(notched(edit rng, run, (height.abs() * (3.5 + 3.0 * rng.float()), 0.0)))
  expect pattern.size("L") fails :folded(_)
  expect pattern.size("S") succeeds
}

test "notches within 0.1 mm can part just in their order, whichever way they were drawn" (
  seed: u64,
) {
  var rng = random.new(seed)
  (gap, angle) = (0.098 * rng.float().powi(3), tau * rng.float())
  run = [(0.0, 0.0), (gap * angle.cos(), gap * angle.sin())]

  distance = 0.5 + 20.0 * rng.float()
  pattern = compile(notched(edit rng, run, (distance, distance * (rng.float() - 0.5))))
  expect pattern.size("L") fails :folded(_)
  expect pattern.size("S") succeeds
}

test "notches can't pass each other, however finely the edge between them is drawn" (seed: u64) {
  var rng = random.new(seed)
  (steps, spacing) = (1 + rng.below(100), 0.002 + 0.15 * rng.float())
  run = List.filled_by(steps + 1, at => (spacing * F64(at), 0.0))

  excess = 0.01 + 10.0 * rng.float().powi(4)
  pattern = compile(notched(edit rng, run, (spacing * F64(steps) + excess, 0.0)))
  expect pattern.size("L") fails :folded(_)
  expect pattern.size("S") succeeds
}

test "a notch can land on the next just if they were drawn within 0.1 mm" (seed: u64) {
  var rng = random.new(seed)
  (x, y) = (rng.below(121), rng.below(121) - 60)
  outline = [(0, 0), (5000, 0), (5000 + x, y), (9000, 0), (9000, 9000), (0, 9000)]
  var drawn = samples.piece("hem", outline, [key(0), key(1, ["move"]), key(2)])
  drawn.marks = [Mark { name: "first", point: 1 }, Mark { name: "second", point: 2 }]

  pattern = compile(Draft { ..draft_of([drawn]), rules: [even_rule("move", "hip", x, y)] })
  if F64(x).hypot(F64(y)) <= 100.0 {
    expect pattern.size("L") succeeds
  } else {
    expect pattern.size("L") fails :marks_meet(_)
  }
}

test "marks on a dart's doubled tip can part, but can't trade places" {
  half = each(10, 4)
  dart = [(100 - half, 0), (100, 100), (100, 100), (100 + half, 0)]
  outline = mm([(0, 0)][..] + dart + [(200, 0), (200, 200), (0, 200)])
  pattern = compile(keyed(outline, [2], (90, 0), [2, 3]))
  expect pattern.size("L") fails :folded(Place { piece: "keyed", point: 2 })
  expect pattern.size("S").pieces[0].marks.map(mark => mark.at)
    == points([(99_910, 100_000), (100_000, 100_000)])
}
