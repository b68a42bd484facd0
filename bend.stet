// Bends the runs beside held keys. Each formula gives just the same answer for a mirror image, and
// from either end of a run, so take care with the order of its sums.

import math { pi }
import ./geometry { Point, Shift, squared_distance }
import ./hold { HeldEnd }
import ./length { nanometers_down }

// A smaller turn than a twentieth of a degree is only rounding, and isn't made.
const least_turn = pi / 3600.0

// This is a hair over 45 degrees, so that a float's error can't refuse a turn of just that much.
const most_turn = pi / 4.0 + 1e-9

// Holds that disturb each other get this many tries to settle. Ten are enough if it goes one way.
const most_rounds = 20

// Returns how far each of a run's carried points moves, for each unit that `near` does. That point
// gives the run's direction at the held key, and `far` gives it at the other.
pub fn spread(drawn: [Point], key: Size, carried: [Size], near: Size, far: Size) -> List<F64> {
  var distances = List<i128>(), walked: i128 = 0, lever: i128 = 0, middle: i128 = 0, last = key
  for point in carried {
    walked += nanometers_down(squared_distance(drawn[last], drawn[point]))
    distances.push(walked)
    last = point
    if point == near { lever = walked }
    if point == far { middle = walked - lever }
  }

  // Up to `near` the run swings about its key. A cubic then leads it back to its plain place at
  // `far`, with no corner at either.
  distances.map(distance => {
    if distance <= lever { return F64(distance) / F64(lever) }
    (past, left) = (F64(distance - lever), F64(max(lever + middle - distance, 0)) / F64(middle))
    left * left * (1.0 + 2.0 * past / F64(middle) + past / F64(lever))
  })
}

// Whether each point that has an offset is one that a held end carries.
pub spec fn are_carried(ends: [HeldEnd], offsets: [Shift?]) -> Bool {
  every point, offset in offsets {
    offset is none or any end in ends { end.carried.has(point) }
  }
}

// Returns how far the holds take each point from its plain place, or none for a point that they
// leave there. `plain` gives a point's plain move. It fails with the key of a hold that would have
// to turn too far.
pub fn bend_runs(ends: [HeldEnd], drawn: [Point], plain: fn(Size) -> Shift) -> List<Shift?>
    fails TooFar {
  claim if succeeds { are_carried(ends, result) }

  var turns = ends.map(end => turn_needed(end, drawn, plain))
  var offsets = offsets_for(ends, turns, drawn, plain)
  for _ in 0..most_rounds {
    missed = ends.map(end => turn_missed(end, drawn, plain, offsets))
    if missed.all(turn => turn == 0.0) { break }

    // Two keys may each be making up for the other, and whole turns would go to and fro.
    for at, turn in missed { turns[at] += turn / 2.0 }
    offsets = offsets_for(ends, turns, drawn, plain)
  }

  if turns.find_where(turn => turn.abs() > most_turn) is some(at) {
    fail TooFar { key: ends[at].key }
  }

  offsets
}

pub data TooFar { key: Size }

// Where keys are within 1 mm, a held angle's unbent side can reach into a run that the other key
// bends. Returns how much further the angle's own run has to turn to make up for that.
fn turn_missed(end: HeldEnd, drawn: [Point], plain: fn(Size) -> Shift, offsets: [Shift?]) -> F64 {
  if end.hold.keep == :direction or end.hold.bend == :both { return 0.0 }

  turn = turn_needed(end, drawn, point => plain(point) + (offsets[point] else Shift.zero()))
  if turn.abs() < least_turn { 0.0 } else { turn }
}

// Returns how far a run's end has to turn, when the points move as `moves` says.
fn turn_needed(end: HeldEnd, drawn: [Point], moves: fn(Size) -> Shift) -> F64 {
  own = swing(drawn, end.key, end.toward, moves)
  if end.hold.keep == :direction { return -own }

  whole = swing(drawn, end.key, end.behind, moves) - own
  if end.hold.bend == :both { whole / 2.0 } else { whole }
}

// Returns how far the way from one point to another has turned since it was drawn.
fn swing(drawn: [Point], from: Size, to: Size, moves: fn(Size) -> Shift) -> F64 {
  (was, now) = (drawn[from].shift_to(drawn[to]), shift_after_moves(drawn, from, to, moves))
  was.cross(now).atan2(was.dot(now))
}

// Returns the step from one point to another, once both have moved.
fn shift_after_moves(drawn: [Point], from: Size, to: Size, moves: fn(Size) -> Shift) -> Shift {
  drawn[from].shift_to(drawn[to]) + (moves(to) - moves(from))
}

// A run that's bent from both ends takes the sum of the two bends, as neither turns the other end.
fn offsets_for(
  ends: [HeldEnd],
  turns: [F64],
  drawn: [Point],
  plain: fn(Size) -> Shift,
) -> List<Shift?> {
  claim are_carried(ends, result)

  var offsets = List<Shift?>.filled(drawn.size, none)
  for index, end in ends {
    turn = turns[index]
    if turn.abs() < least_turn { continue }

    lever = shift_after_moves(drawn, end.key, end.toward, plain)
    pull = lever * (turn.cos() - 1.0) + lever.perpendicular() * turn.sin()
    for at, share in end.shares {
      point = end.carried[at]
      offsets[point] = (offsets[point] else Shift.zero()) + pull * share
    }
  }

  offsets
}
