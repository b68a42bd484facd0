// Tries two notches that were drawn close together, on an edge at any angle.

import math { tau }
import random { Rng }
import ./geometry { Point }
import ./grading { Draft, compile }
import ./helpers/samples { points }
import ./helpers/sketches {
  Spot, at_point, marked, marks_in, moved, outline_in, sketch, spot_of, turned,
}

// A turn to any angle, which may come after a reflection.
type Pose { angle: F64, flip: F64 }

fn any_pose(edit rng: Rng) -> Pose {
  Pose { angle: tau * rng.float(), flip: if rng.below(2) == 0 { 1.0 } else { -1.0 } }
}

fn Pose.of(self, spot: Spot) -> Spot { turned((spot.0, @flip * spot.1), @angle) }

// A 100 mm square with this run of points from the middle of its hem, and a notch at each end of
// the run. The first notch has this move.
fn any_notched_square(edit rng: Rng, run: [Spot], move: Spot) -> Draft {
  end = run[run.size - 1].1
  outline = [(-50.0, 0.0)][..] + run + [(50.0, end), (50.0, 100.0), (-50.0, 100.0)]
  pose = any_pose(edit rng)
  (x, y) = pose.of(move)
  marked(moved(sketch(outline.map(spot => pose.of(spot)), [0, 1, run.size]), [1], x, y), [
    1,
    run.size,
  ])
}

test "notches on either side of a jog can part, but one can't overhang the other" (seed: u64) {
  var rng = random.new(seed)
  height = (0.05 + 3.0 * rng.float().powi(2)) * F64(2 * rng.below(2) - 1)
  steps = 1 + rng.below(5)
  run = List.filled_by(steps + 1, at => (0.0, height * F64(at) / F64(steps)))

  pattern =
    compile(any_notched_square(edit rng, run, (height.abs() * (3.5 + 3.0 * rng.float()), 0.0)))
  expect pattern.size("L") fails :folded(_)
  expect pattern.size("S") succeeds
}

test "notches within 0.1 mm can part just in their order, whichever way they were drawn" (
  seed: u64,
) {
  var rng = random.new(seed)
  (gap, angle) = (0.098 * rng.float().powi(3), tau * rng.float())
  run = [(0.0, 0.0), (gap * angle.cos(), gap * angle.sin())]

  distance = 0.5 + 20.0 * rng.float()
  pattern = compile(any_notched_square(edit rng, run, (distance, distance * (rng.float() - 0.5))))
  expect pattern.size("L") fails :folded(_)
  expect pattern.size("S") succeeds
}

test "notches can't pass each other, however finely the edge between them is drawn" (seed: u64) {
  var rng = random.new(seed)
  (steps, spacing) = (1 + rng.below(100), 0.002 + 0.15 * rng.float())
  run = List.filled_by(steps + 1, at => (spacing * F64(at), 0.0))

  excess = 0.01 + 10.0 * rng.float().powi(4)
  pattern = compile(any_notched_square(edit rng, run, (spacing * F64(steps) + excess, 0.0)))
  expect pattern.size("L") fails :folded(_)
  expect pattern.size("S") succeeds
}

test "a notch can land on the next just if they were drawn within 0.1 mm" (seed: u64) {
  var rng = random.new(seed)
  (x, y) = (rng.below(121), rng.below(121) - 60)
  (across, up) = spot_of(Point { x, y })
  outline = [(0.0, 0.0), (5.0, 0.0), (5.0 + across, up), (9.0, 0.0), (9.0, 9.0), (0.0, 9.0)]
  pattern = compile(marked(moved(sketch(outline, [0, 1, 2]), [1], across, up), [1, 2]))
  if F64(x).hypot(F64(y)) <= 100.0 {
    expect pattern.size("L") succeeds
  } else {
    expect pattern.size("L") fails :marks_meet(_)
  }
}

test "marks on a dart's doubled tip can part, but can't trade places" {
  half = each(10.0, 4.0)
  dart = [(100.0 - half, 0.0), (100.0, 100.0), (100.0, 100.0), (100.0 + half, 0.0)]
  outline = [(0.0, 0.0)][..] + dart + [(200.0, 0.0), (200.0, 200.0), (0.0, 200.0)]
  draft = marked(moved(sketch(outline), [2], 0.09, 0), [2, 3])
  expect marks_in("L", draft) fails :folded(at_point(2))
  expect marks_in("S", draft) == points([(99_910, 100_000), (100_000, 100_000)])
}

// A 300 mm square with these legs up from the middle of its hem, each listed from its mouth to
// their doubled tip. In L the first leg moves `shift` to the right, and in S to the left.
fn doubled_tip(edit rng: Rng, first: [Spot], second: [Spot], shift: F64) -> Draft {
  corners = [(150.0, 0.0), (150.0, 300.0), (-150.0, 300.0), (-150.0, 0.0)]
  pose = any_pose(edit rng)
  outline = (first + second.reversed() + corners).map(spot => pose.of(spot))
  (x, y) = pose.of((shift, 0.0))
  first_leg = List.filled_by(first.size, point => Size(point))
  marked(moved(sketch(outline), first_leg, x, y), [first.size - 1, first.size])
}

// The ends of some equal steps along a path, which goes from 0 to 1.
fn drawn_in(steps: Int, path: fn(F64) -> Spot) -> List<Spot> {
  List.filled_by(steps + 1, at => path(F64(at) / F64(steps)))
}

test "marks on the doubled tip of any dart, however narrow or fine, can't trade places" (
  seed: u64,
) {
  var rng = random.new(seed)
  depth = 20.0 + 180.0 * rng.float()
  half = depth * (0.01 + 0.2 * rng.float().powi(3))
  legs = [-half, half][..].map(mouth => {
    drawn_in(1 + rng.below(1 << rng.below(7)), share => (mouth * (1.0 - share), depth * share))
  })

  pattern = compile(doubled_tip(edit rng, legs[0], legs[1], 0.01 + 0.08 * rng.float()))
  expect pattern.size("L") fails :folded(_)
  expect pattern.size("S") succeeds
}

test "marks on the doubled tip of a sharp point of cloth can't trade places" (seed: u64) {
  var rng = random.new(seed)
  (half, depth) = (0.6 + 10.0 * rng.float().powi(2), -20.0 - 180.0 * rng.float())
  (first, second) = ([(-half, 0.0), (0.0, depth)], [(half, 0.0), (0.0, depth)])
  pattern = compile(doubled_tip(edit rng, first, second, 0.01 + 0.08 * rng.float()))
  expect pattern.size("L") fails :folded(_)
  expect pattern.size("S") succeeds
}

test "a curved slit with a doubled tip opens into a slot, whichever way its chords cross" (
  seed: u64,
) {
  var rng = random.new(seed)
  (bow, depth) = (40.0 * rng.float() - 20.0, 100.0 + 50.0 * rng.float())
  legs = List.filled_by(2, _ => {
    drawn_in(4 + rng.below(1 << rng.below(7)), share => (bow * share * share, depth * share))
  })

  expect compile(doubled_tip(edit rng, legs[0], legs[1], 1.0 + 5.0 * rng.float()))
    .size("S") succeeds
}

test "a slit can close though it has a notch on each side of its mouth" {
  slit = sketch([(0, 0), (5, 0), (5, 5), (5.05, 0), (9, 0), (9, 9), (0, 9)], [0, 1, 2])
  expect outline_in("L", marked(moved(slit, [1], 0.05, 0), [1, 3])) succeeds
}

// A hem with two notches, the second of which is (x, y) from the first. In L the first moves 10 mm
// to the right, and in S to the left.
fn twin_notches(x: F64, y: F64) -> Draft {
  outline = [(0.0, 0.0), (50.0, 0.0), (50.0 + x, y), (100.0, 0.0), (100.0, 100.0), (0.0, 100.0)]
  marked(moved(sketch(outline, [0, 1, 2, 3]), [1], 10, 0), [1, 2])
}

test "marks that were drawn on one spot can part, but only in their order" {
  draft = twin_notches(0, each(0.0, 0.001, -0.1))
  expect marks_in("L", draft) fails :folded(at_point(1))
  expect marks_in("S", draft).map(mark => mark.x) == [40_000, 50_000]
}

test "a near repeat that was drawn backward can't grow into an edge that doubles back" {
  expect marks_in("L", twin_notches(-0.001, 0)) fails :folded(at_point(1))
}

test "marks on a near repeat that was drawn backward can part in their order" {
  expect marks_in("S", twin_notches(-0.001, 0)).map(mark => mark.x) == [40_000, 49_999]
}

test "marks on either side of a small jog can part, but can't pass each other" {
  draft = twin_notches(0, each(0.101, -0.101, 0.5, 2.0))
  expect marks_in("L", draft) fails :folded(at_point(1))
  expect marks_in("S", draft).map(mark => mark.x) == [40_000, 50_000]
}

test "a step in an edge can be undercut, and an overhang that was drawn can grow" {
  expect marks_in("L", each(twin_notches(0, 6), twin_notches(-6, 3.5))) succeeds
}
