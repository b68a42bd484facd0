// Marks that keep their distance along the outline from one of its points.

import ./geometry { Point, squared_distance, steps_along }
import ./landing { Landing, point_at }
import ./length { nanometers_down }
import ./piece { Mark, Piece }
import ./problem { Problem }

// Forward is the order that an outline's points are listed in.
pub type Going = forward | backward

// The point that a mark is measured from, and the way to go from there to reach the mark.
pub data Measure { from: Size, going: Going }

// A tape that's laid along an outline from its first point, and goes on for a lap past either end.
// It reads in nanometers, and rounds each step down.
type Tape {
  // There's one for each point, and then one for the first point again.
  readings: List<i128>,
}

fn Tape.new(outline: [Point]) -> Tape {
  var readings: List<i128> = [0], walked: i128 = 0
  for step in steps_along(outline, 0, 0) {
    walked += nanometers_down(step)
    readings.push(walked)
  }

  Tape { readings }
}

fn Tape.point_count(self) -> Int { @readings.size - 1 }

fn Tape.lap(self) -> i128 { @readings[@point_count()] }

fn Tape.at(self, index: Int) -> i128 {
  count = @point_count()
  if index < 0 { return @readings[index + count] - @lap() }
  if index > count { return @readings[index - count] + @lap() }
  @readings[index]
}

// Goes from a point toward a reading that's within a lap of it, and returns the first point that's
// at or past that reading.
fn Tape.first_to_reach(self, start: Size, reading: i128) -> Int {
  if reading == @at(start) { return start }

  is_ahead = reading > @at(start)
  var short: Int = start, reached = start + if is_ahead { @point_count() } else { -@point_count() }
  while (reached - short).abs() > 1 {
    middle = (short + reached) / 2
    is_short = if is_ahead { @at(middle) < reading } else { @at(middle) > reading }
    if is_short { short = middle } else { reached = middle }
  }

  reached
}

// Returns where each of a piece's marks is on a graded outline, in the order that they're listed.
pub fn land_marks(drawn: Piece, graded: [Point]) -> List<Landing> fails Problem {
  if drawn.marks.all(mark => mark.measure is none) {
    return drawn.marks.map(mark => Landing.on(graded, mark.point))
  }

  (drawn_tape, tape) = (Tape.new(drawn.outline), Tape.new(graded))
  drawn.marks.map(mark => {
    measure = mark.measure else return Landing.on(graded, mark.point)
    from = measure.start(mark.point, graded.size)

    // This is negative if it's measured backward.
    distance = drawn_tape.at(mark.point) - drawn_tape.at(from)
    if distance.abs() > tape.lap() { fail Problem.too_short_to_measure(drawn.place(mark.point)) }
    tape.land(graded, mark.point, tape.at(from) + distance)
  })
}

// Returns the point that's measured from, counting past the outline's end if the way crosses it.
fn Measure.start(self, own: Size, point_count: Size) -> Int {
  match @going {
    :forward => if @from <= own { @from } else { @from - point_count }
    :backward => if @from >= own { @from } else { @from + point_count }
  }
}

// Puts a mark at a reading. Of several points in one place, it takes the nearest to its own, so
// marks that land there together keep their order.
fn Tape.land(self, graded: [Point], own: Size, reading: i128) -> Landing {
  reached = @first_to_reach(own, reading)
  if reading == @at(reached) {
    return Landing { own, step: reached, past: 0, at: point_at(graded, reached) }
  }

  step = if reading < @at(reached) { reached - 1 } else { reached }
  (from, to) = (point_at(graded, step), point_at(graded, step + 1))
  at = from.toward(to, reading - @at(step), @at(step + 1) - @at(step))
  if at != from and at != to {
    return Landing { own, step, past: squared_distance(from, at), at }
  }

  // Rounding has put it on a point.
  end = if at == from { step } else { step + 1 }
  Landing { own, step: @first_to_reach(own, @at(end)), past: 0, at }
}
