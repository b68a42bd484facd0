// Marks that keep their distance along the outline from one of its points.

part proofs/measure

import ./geometry { Point, nearest, nth_point, point_at, squared_distance }
import ./landing { Landing, is_on_own_point, square_between }
import ./length { nanometers_down, read_low }
import ./piece { Mark, Piece }
import ./problem { Problem }

// Forward is the order that an outline's points are listed in.
pub type Going = forward | backward

// The point that a mark is measured from, and the way to go from there to reach the mark.
pub data Measure { from: Int, going: Going }

// The length of the step after a point, rounded down to whole nanometers.
spec fn step_length(outline: [Point], index: Int) -> Int {
  read_low(square_between(nth_point(outline, index), nth_point(outline, index + 1)), 1000)
}

// The length from one point to another, which is negative if it goes backward. The points are
// counted on around the outline, past either end.
spec fn length_along(outline: [Point], from: Int, to: Int) -> Int {
  if from <= to {
    range_list(from, to).sum(index => step_length(outline, index))
  } else {
    -range_list(to, from).sum(index => step_length(outline, index))
  }
}

// The point that's measured from, counted so that it's under a lap from the mark's own.
spec fn origin(measure: Measure, own: Int, point_count: Int) -> Int {
  if point_count <= 0 { return own }
  match measure.going {
    :forward => own - (own - measure.from).floor_mod(point_count)
    :backward => own + (measure.from - own).floor_mod(point_count)
  }
}

// Whether a place is `along` nanometers past a point. It's either on that point, and right to a
// micrometer, or inside the step after it, and right to half a micrometer along each axis.
spec fn is_past(outline: [Point], step: Int, along: Int, at: Point) -> Bool {
  (a, b, length) =
    (nth_point(outline, step), nth_point(outline, step + 1), step_length(outline, step))
  if at == a { return along.abs() <= 1000 }

  at != b
    and 0 < along < length
    and 2 * ((at.x - a.x) * length - (b.x - a.x) * along).abs() <= length
    and 2 * ((at.y - a.y) * length - (b.y - a.y) * along).abs() <= length
}

// Whether a mark has landed at the distance that it was drawn at, or on its own point if it isn't
// measured.
pub spec fn is_landing_of(drawn: [Point], graded: [Point], mark: Mark, landing: Landing) -> Bool {
  if landing.own != mark.point { return false }
  measure = mark.measure else return is_on_own_point(graded, landing)

  from = origin(measure, mark.point, drawn.size)
  left = length_along(drawn, from, mark.point) - length_along(graded, from, landing.step)
  is_past(graded, landing.step, left, landing.at)
    and landing.past == square_between(nth_point(graded, landing.step), landing.at)
}

// Whether a mark is measured over a distance that's longer than the whole graded outline.
pub spec fn is_too_far(drawn: [Point], graded: [Point], mark: Mark) -> Bool {
  mark.measure is some(measure)
    and length_along(drawn, origin(measure, mark.point, drawn.size), mark.point).abs()
      > length_along(graded, 0, graded.size)
}

// Whether each mark's own point exists, and so does any that it's measured from.
pub spec fn has_marked_points(drawn: Piece) -> Bool {
  every mark in drawn.marks {
    0 <= mark.point < drawn.outline.size
      and if mark.measure is some(measure) { 0 <= measure.from < drawn.outline.size }
  }
}

// A tape that's laid along an outline from its first point, and goes on for a lap past either end.
// It reads in nanometers, and rounds each step down.
type Tape {
  outline: [Point],
  // There's one for each point, and then one for the first point again.
  readings: List<i128>,
}
  claim @readings.size == @outline.size + 1
  claim every index, reading in @readings { reading == length_along(@outline, 0, index) }

fn Tape.new(outline: [Point]) -> Tape {
  claim result.outline == outline

  var readings: List<i128> = [0], walked: i128 = 0
  for index, point in outline {
    invariant readings.size == index + 1 and walked == length_along(outline, 0, index)
    invariant every done, reading in readings { reading == length_along(outline, 0, done) }

    walked += nanometers_down(squared_distance(point, point_at(outline, index + 1)))
    readings.push(walked)
  }

  Tape { outline, readings }
}

fn Tape.lap(self) -> i128 { @readings[@outline.size] }

fn Tape.at(self, index: Int) -> i128 {
  claim result == length_along(@outline, 0, index)

  count = @outline.size
  proof laps_are_equal(@outline, index)

  if index < 0 { return @readings[index + count] - @lap() }
  if index > count { return @readings[index - count] + @lap() }
  @readings[index]
}

// Goes from a point toward a reading that's within a lap of it, and returns the first point that's
// at or past that reading.
fn Tape.first_to_reach(self, start: Size, reading: i128) -> Int {
  spec outline = @outline
  spec ahead = reading - length_along(outline, 0, start)

  proved require ahead.abs() <= length_along(outline, 0, outline.size)

  claim if ahead == 0 { result == start }
  claim if ahead > 0 {
    length_along(outline, 0, result - 1) < reading <= length_along(outline, 0, result)
  }

  claim if ahead < 0 {
    length_along(outline, 0, result) <= reading < length_along(outline, 0, result + 1)
  }

  claim (result - start).abs() <= outline.size
  claim (result - start).sign() == ahead.sign()

  if reading == @at(start) { return start }

  proof laps_are_equal(outline, start)

  is_ahead = reading > @at(start)
  var short: Int = start, reached = start + if is_ahead { @outline.size } else { -@outline.size }
  while (reached - short).abs() > 1 {
    invariant if is_ahead {
      start <= short < reached <= start + outline.size
        and length_along(outline, 0, short) < reading <= length_along(outline, 0, reached)
    } else {
      start - outline.size <= reached < short <= start
        and length_along(outline, 0, reached) <= reading < length_along(outline, 0, short)
    }

    middle = (short + reached) / 2
    is_short = if is_ahead { @at(middle) < reading } else { @at(middle) > reading }
    if is_short { short = middle } else { reached = middle }
  }

  reached
}

// Returns where each of a piece's marks is on a graded outline, in the order that they're listed.
pub fn land_marks(drawn: Piece, graded: [Point]) -> List<Landing> fails Problem {
  proved require has_marked_points(drawn) and graded.size == drawn.outline.size

  claim fails == any mark in drawn.marks { is_too_far(drawn.outline, graded, mark) }
  claim if succeeds {
    result.size == drawn.marks.size and every index, landing in result {
      is_landing_of(drawn.outline, graded, drawn.marks[index], landing)
    }
  }

  claim if graded == drawn.outline {
    succeeds and every landing in result { is_on_own_point(graded, landing) }
  }

  if drawn.marks.all(mark => mark.measure is none) {
    return drawn.marks.map(mark => Landing.on(graded, mark.point))
  }

  (drawn_tape, tape) = (Tape.new(drawn.outline), Tape.new(graded))
  drawn.marks.map(mark => {
    land_mark(drawn_tape, tape, mark)
      else fail Problem.too_short_to_measure(drawn.place(mark.point))
  })
}

// Returns none if the graded outline is shorter than the mark's distance.
fn land_mark(drawn: Tape, graded: Tape, mark: Mark) -> Landing? {
  proved require 0 <= mark.point < drawn.outline.size == graded.outline.size
  proved require if mark.measure is some(measure) { 0 <= measure.from < drawn.outline.size }

  claim (result is none) == is_too_far(drawn.outline, graded.outline, mark)
  claim if result is some(landing) { is_landing_of(drawn.outline, graded.outline, mark, landing) }
  claim if graded.outline == drawn.outline {
    result is some(landing) and is_on_own_point(graded.outline, landing)
  }

  measure = mark.measure else return Landing.on(graded.outline, mark.point)
  from = measure.start(mark.point, graded.outline.size)

  proof lengths_add_up(drawn.outline, from, mark.point)
  proof lengths_add_up(graded.outline, from, mark.point)
  proof is_within_a_lap(graded.outline, from, mark.point)

  // This is negative if it's measured backward.
  distance = drawn.at(mark.point) - drawn.at(from)
  if distance.abs() > graded.lap() { return none }

  landing = graded.land(mark.point, graded.at(from) + distance)
  proof lengths_add_up(graded.outline, from, landing.step)
  landing
}

// Returns the point that's measured from, counting past the outline's end if the way crosses it.
fn Measure.start(self, own: Size, point_count: Size) -> Int {
  claim if own < point_count and 0 <= @from < point_count {
    result == origin(self, own, point_count)
  }

  match @going {
    :forward => if @from <= own { @from } else { @from - point_count }
    :backward => if @from >= own { @from } else { @from + point_count }
  }
}

// Puts a mark at a reading. Of several points in one place, it takes the nearest to its own, so
// marks that land there together keep their order.
fn Tape.land(self, own: Size, reading: i128) -> Landing {
  spec outline = @outline

  proved require own < outline.size
  proved require (reading - length_along(outline, 0, own)).abs()
    <= length_along(outline, 0, outline.size)

  claim result.own == own
    and result.past == square_between(nth_point(outline, result.step), result.at)
  claim is_past(outline, result.step, reading - length_along(outline, 0, result.step), result.at)
  claim if reading == length_along(outline, 0, own) { is_on_own_point(outline, result) }

  reached = @first_to_reach(own, reading)
  if reading == @at(reached) {
    return Landing { own, step: reached, past: 0, at: point_at(@outline, reached) }
  }

  step = if reading < @at(reached) { reached - 1 } else { reached }
  (from, to) = (point_at(@outline, step), point_at(@outline, step + 1))
  (along, length) = (reading - @at(step), @at(step + 1) - @at(step))
  at = from.toward(to, along, length)

  prove length == step_length(outline, step) and 0 < along < length
  proof rounds_nearby(from, to, along, length, at)

  if at != from and at != to {
    return Landing { own, step, past: squared_distance(from, at), at }
  }

  // Rounding has put it on a point.
  end = if at == from { step } else { step + 1 }
  proof lengths_add_up(outline, own, end)
  proof is_within_a_lap(outline, own, end)
  nearest_twin = @first_to_reach(own, @at(end))
  prove length_along(outline, 0, nearest_twin) == length_along(outline, 0, end) by {
    lengths_add_up(outline, nearest_twin - 1, end)
    lengths_add_up(outline, nearest_twin, end)
    lengths_add_up(outline, nearest_twin + 1, end)
  }

  proof twins_are_together(outline, min(end, nearest_twin), max(end, nearest_twin))
  Landing { own, step: nearest_twin, past: 0, at }
}
