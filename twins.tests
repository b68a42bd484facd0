import math { pi }
import ./geometry { max_coordinate }
import ./helpers/samples { points }

// Whether it's a swap when an outline arrives from the left at a doubled point, leaves toward
// `next`, and the second twin moves by `move`.
fn is_swap(next: (Int, Int), move: (Int, Int)) -> Bool {
  drawn = points([(-9000, 0), (0, 0), (0, 0), next, (-9000, 9000)])
  find_swap(drawn, points([(-9000, 0), (0, 0), move, next, (-9000, 9000)])) == 1
}

test is_swap {
  // On a straight edge, the step can go as far as sideways.
  (9000, 0), (1, 0)          => false
  (9000, 0), (0, -500)       => false
  (9000, 0), (-1, 0)         => true
  (9000, 0), (-1, 500)       => true
  // A corner can be cut off, but neither of its edges can double back.
  (0, 9000), (500, 500)      => false
  (0, 9000), (-500, 0)       => true
  (0, 9000), (0, -500)       => true
  // At a sharp corner, the second twin can go on along the edge that leaves.
  (-8000, 4000), (-800, 400) => false
  (-8000, 4000), (-800, 0)   => true
  // Short legs that cross by 1 mm in 10 are judged too, but any closer and they're a slit's.
  (-8000, 800), (0, -500)    => true
  (-8000, 799), (0, -500)    => false
}

// Whether a doubled tip is let off as a slit's, if its legs are this long and their ends this far
// apart. They've crossed if that's negative.
fn is_let_off(length: Int, gap: Int, is_backward: Bool) -> Bool {
  var drawn = points([(0, 0), (0, length), (0, length), (gap, 0), (900_000, 0), (0, 900_000)])
  drawn.push(Point { x: -900_000, y: 0 })
  var graded = copy drawn
  graded[1].x = gap
  if is_backward {
    drawn.reverse()
    graded.reverse()
  }

  find_swap(drawn, graded) is none
}

test "a slit's legs are within 0.1 mm or cross by up to 1 mm, at their ends or 10 mm from the tip" {
  (gap, is_backward) = (each(100, -1000), each(false, true))
  expect is_let_off(each(10_001, 300_000), gap, is_backward)
  expect not is_let_off(each(10_001, 300_000), gap + gap.sign(), is_backward)
  expect is_let_off(1001, gap / 10, is_backward)
  expect not is_let_off(999, gap / 10, is_backward)
}

type Nearby = Int where -9000 <= it <= 9000

fn angle_between(a: (Int, Int), b: (Int, Int)) -> F64 {
  apart = (F64(a.1).atan2(F64(a.0)) - F64(b.1).atan2(F64(b.0))).abs()
  if apart > pi { 2.0 * pi - apart } else { apart }
}

test "a swap is a step that's nearer to the way back than to the way on" (
  next: (Nearby, Nearby),
  move: (Nearby, Nearby),
) {
  // This keeps `next` off the twins' spot.
  way_on = (next.0 * 200, next.1 * 200)
  step = (Int(move.0), Int(move.1))
  if way_on == (0, 0) or step == (0, 0) { return }

  lead = angle_between(step, way_on) - angle_between(step, (-1, 0))

  // The leg that arrives is 9 mm long, so it's judged as if it were 10.
  (x, y) = way_on
  has_crossed = (y > 0) == (x + y + 9000 > 0)
  is_slit = angle_between(way_on, (-1, 0)) < (if has_crossed { 0.1 } else { 0.01 }).atan() - 1e-12
  expect is_swap(way_on, step) == (lead > 1e-12 and not is_slit)
}

test "twins are found across the outline's start, and among other repeats" {
  drawn = points([(0, 0), (3, -2), (9000, 0), (0, 9000), (-9000, 0), (2, 2), (0, 0)])
  var graded = copy drawn
  graded[6].x = 1
  expect find_swap(drawn, graded) == 6

  graded[6].x = -1
  expect find_swap(drawn, graded) is none
}

test "a near repeat that only rounding has changed isn't a swap" {
  drawn = points([(-9000, 0), (0, 0), (0, 1), (9000, 0), (0, 9000)])
  expect find_swap(drawn, points([(-9000, 0), (1, 0), (0, 2), (9000, 0), (0, 9000)])) is none
}

test "twins can cross the whole range of coordinates" {
  far = max_coordinate
  drawn = points([(-far, far), (far, -far), (far, -far), (-far, -far)])
  expect find_swap(drawn, points([(-far, far), (-far, -far), (far, far), (-far, -far)])) == 1
}
