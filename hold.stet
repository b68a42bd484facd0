// Holds, which keep a key point's angle or direction as it was drawn.

part proofs/hold

import ./bend { spread }
import ./geometry { Point, Square, Way, squared_distance, steps_along }
import ./length { is_surely_under_a_tenth }
import ./piece { KeyPoint, Piece }
import ./problem { Problem }
import ./step { Step }

pub type Keep =
  // The angle between the key's two directions stays as it was drawn.
  | angle
  // Each run that bends leaves the key the same way on the page as it was drawn.
  | direction

// Which of the two runs that meet at a key can bend. A run is the outline from one key to the next.
pub type Bend = before | after | both

pub data Hold { keep: Keep, bend: Bend }

// A key's direction is toward the first point that was drawn at least this far from it.
const direction_distance = 1000

pub type Side = before | after

fn Side.opposite(self) -> Side {
  if self == :before { :after } else { :before }
}

table bends(bend: Bend, side: Side) -> Bool {
  :before or :both | :before => true
  :after or :both  | :after  => true
  _                | _       => false
}

// How many steps it takes to get from one point to another, setting off on one side of it.
spec fn steps_to(count: Int, from: Int, to: Int, side: Side) -> Int {
  steps = if side == :after { to - from } else { from - to }
  if steps < 0 { steps + count } else { steps }
}

spec fn way_between(outline: [Point], from: Int, to: Int) -> Way {
  a = outline.get(from) else return Way { x: 0, y: 0 }
  b = outline.get(to) else return Way { x: 0, y: 0 }
  Way { x: b.x - a.x, y: b.y - a.y }
}

spec fn is_1_mm_away(drawn: [Point], from: Int, to: Int) -> Bool {
  way_between(drawn, from, to).along(way_between(drawn, from, to)) >= 1000 * 1000
}

// Whether a point is the first on one side of a key that was drawn at least 1 mm from it.
spec fn gives_direction(drawn: [Point], key: Int, side: Side, point: Int) -> Bool {
  0 <= point < drawn.size and is_1_mm_away(drawn, key, point) and every other in 0..drawn.size {
    if steps_to(drawn.size, key, other, side) < steps_to(drawn.size, key, point, side) {
      not is_1_mm_away(drawn, key, other)
    }
  }
}

// A way as it's seen by someone who faces along another. Its direction is the angle between them.
spec fn seen_from(facing: Way, other: Way) -> Way {
  Way { x: facing.along(other), y: facing.leftward(other) }
}

// Whether two ways both have a length, and are under 0.2492 degrees apart.
spec fn are_aligned(a: Way, b: Way) -> Bool { a.along(b) > 0 and 230 * a.across(b) <= a.along(b) }

// Whether a key's direction toward one point, or its angle between two, is as it was drawn.
spec fn is_kept(
  drawn: [Point],
  graded: [Point],
  keep: Keep,
  key: Int,
  toward: Int,
  behind: Int,
) -> Bool {
  match keep {
    :direction => are_aligned(way_between(drawn, key, toward), way_between(graded, key, toward))
    :angle => are_aligned(
      seen_from(way_between(drawn, key, behind), way_between(drawn, key, toward)),
      seen_from(way_between(graded, key, behind), way_between(graded, key, toward)),
    )
  }
}

spec fn bends_on(key: KeyPoint, side: Side) -> Bool {
  key.hold is some(hold) and (hold.bend == :both or (hold.bend == :after) == (side == :after))
}

spec fn is_held(key: KeyPoint, side: Side, drawn: [Point], graded: [Point]) -> Bool {
  key.hold is some(hold) and any toward in 0..drawn.size {
    gives_direction(drawn, key.point, side, toward) and any behind in 0..drawn.size {
      gives_direction(drawn, key.point, if side == :after { :before } else { :after }, behind)
        and is_kept(drawn, graded, hold.keep, key.point, toward, behind)
    }
  }
}

// Whether each angle or direction that's held is within a quarter of a degree of what was drawn.
pub spec fn keeps_holds(drawn: Piece, graded: [Point]) -> Bool {
  every key in drawn.keys {
    every side: Side {
      if bends_on(key, side) { is_held(key, side, drawn.outline, graded) }
    }
  }
}

// Whether a point comes before any other key does, on one side of a key.
spec fn is_in_run(drawn: Piece, key: Int, side: Side, point: Int) -> Bool {
  count = drawn.outline.size
  point != key and every other in drawn.keys {
    other.point == key
      or steps_to(count, key, point, side) < steps_to(count, key, other.point, side)
  }
}

// Whether a point is a carried one, in a run that some hold bends.
pub spec fn may_bend(drawn: Piece, point: Int) -> Bool {
  any key in drawn.keys {
    (bends_on(key, :before) and is_in_run(drawn, key.point, :before, point))
      or (bends_on(key, :after) and is_in_run(drawn, key.point, :after, point))
  }
}

// The end of a run that a hold bends.
pub data HeldEnd {
  key: Size,
  hold: Hold,
  side: Side,
  // The points that give the key's direction along this run, and on its other side.
  toward: Size,
  behind: Size,
  // The run's carried points, from the key outward, and how much of a bend each one takes.
  carried: List<Size>,
  shares: List<F64>,
}

spec fn HeldEnd.has_directions(self, drawn: [Point]) -> Bool {
  gives_direction(drawn, @key, @side, @toward)
    and gives_direction(drawn, @key, if @side == :after { :before } else { :after }, @behind)
}

spec fn has_end(ends: [HeldEnd], key: KeyPoint, side: Side) -> Bool {
  any end in ends {
    end.key == key.point and end.hold == key.hold and end.side == side
  }
}

// Whether each hold has its ends, which are measured to the right points.
pub spec fn cover_holds(ends: [HeldEnd], drawn: Piece) -> Bool {
  (every end in ends { end.has_directions(drawn.outline) }) and every key in drawn.keys {
    every side: Side {
      if bends_on(key, side) { has_end(ends, key, side) }
    }
  }
}

// Whether the ends carry only points that may bend.
pub spec fn stay_in_runs(ends: [HeldEnd], drawn: Piece) -> Bool {
  every end in ends {
    every point in end.carried { may_bend(drawn, point) }
  }
}

// Returns an end for each run that each of a piece's holds bends.
pub fn held_ends(piece: Piece) -> List<HeldEnd> fails Problem {
  proved require every key in piece.keys { 0 <= key.point < piece.outline.size }

  claim if succeeds { cover_holds(result, piece) and stay_in_runs(result, piece) }

  keys = Set.of(piece.keys.map(key => key.point))
  var ends = List<HeldEnd>()
  for key in piece.keys {
    hold = key.hold else continue
    for side in Side.all {
      if not bends(hold.bend, side) { continue }
      end = held_end(piece, keys, key.point, hold, side)
        else fail :too_few_to_bend(piece.place(key.point))
      ends.push(end)
    }
  }

  ends
}

// Returns none if the run has too few points to bend.
fn held_end(piece: Piece, keys: Set<Int>, key: Size, hold: Hold, side: Side) -> HeldEnd? {
  proved require key < piece.outline.size and keys.has(key)
  proved require every other in piece.keys {
    0 <= other.point < piece.outline.size and keys.has(other.point)
  }

  claim if result is some(end) {
    end.key == key
      and end.hold == hold
      and end.side == side
      and end.has_directions(piece.outline)
      and every point in end.carried { is_in_run(piece, key, side, point) }
  }

  outline = piece.outline
  var carried = List<Size>(), far_key = next(outline, key, side)
  while not keys.has(far_key) {
    invariant far_key < outline.size
      and every point in carried { is_in_run(piece, key, side, point) }
    invariant far_key == key or every other in piece.keys {
      other.point == key
        or steps_to(outline.size, key, far_key, side)
          <= steps_to(outline.size, key, other.point, side)
    }

    carried.push(far_key)
    far_key = next(outline, far_key, side)
  }

  // Each end's direction needs a point of its own.
  free = carried.count(
    point => are_1_mm_apart(outline, key, point) and are_1_mm_apart(outline, far_key, point)
  )
  if free < 2 { return none }

  toward = direction_point(outline, key, side)
  behind = direction_point(outline, key, side.opposite())
  far = direction_point(outline, far_key, side.opposite())

  // If those two points are bunched together, any turn leaves a jog between them.
  middle = steps_toward(outline, toward, far, side)
  if is_surely_under_a_tenth(middle, steps_toward(outline, key, far_key, side)) { return none }

  shares = spread(outline, key, carried, toward, far)
  HeldEnd { key, hold, side, toward, behind, carried, shares }
}

fn next(outline: [Point], point: Size, side: Side) -> Size {
  match side {
    :before => if point == 0 { outline.size - 1 } else { point - 1 }
    :after => if point + 1 == outline.size { 0 } else { point + 1 }
  }
}

// The steps from one point to another, setting off on one side of it.
fn steps_toward(outline: [Point], from: Size, to: Size, side: Side) -> List<Square> {
  if side == :after { steps_along(outline, from, to) } else { steps_along(outline, to, from) }
}

fn are_1_mm_apart(outline: [Point], a: Size, b: Size) -> Bool {
  claim result == is_1_mm_away(outline, a, b)

  squared_distance(outline[a], outline[b]) >= direction_distance * direction_distance
}

// The outline has to have such a point. It may be past the next key.
fn direction_point(outline: [Point], key: Size, side: Side) -> Size {
  require key < outline.size

  claim gives_direction(outline, key, side, result)

  var point = next(outline, key, side)
  while not are_1_mm_apart(outline, key, point) {
    if point == key { panic("a key that can be held has a point 1 mm away") }
    point = next(outline, point, side)
  }

  point
}

// The tangent of a quarter of a degree is just over 1 in this many.
const tolerance = 230

// An angle, as its cosine and its sine multiplied by some length. That needs no rounding.
type Angle { along: i128, leftward: i128 }

// Returns what the hold keeps, as it is on an outline.
fn HeldEnd.angle_on(self, outline: [Point]) -> Angle {
  step = Step { from: outline[@key], to: outline[@toward] }
  match @hold.keep {
    :angle => {
      other = Step { from: outline[@key], to: outline[@behind] }
      Angle { along: other.dot(step), leftward: other.cross(step) }
    }
    :direction => Angle { along: step.to.x - step.from.x, leftward: step.to.y - step.from.y }
  }
}

// Whether two angles are within a quarter of a degree. One that has no length is near nothing.
fn Angle.is_near(self, other: Angle) -> Bool {
  along = @along * other.along + @leftward * other.leftward
  leftward = @along * other.leftward - @leftward * other.along
  along > 0 and leftward.abs() <= along / tolerance
}

fn HeldEnd.is_kept(self, drawn: [Point], graded: [Point]) -> Bool {
  claim result == is_kept(drawn, graded, @hold.keep, @key, @toward, @behind)

  @angle_on(drawn).is_near(@angle_on(graded))
}

// Returns a key whose hold isn't kept on the graded outline.
pub fn find_broken_hold(ends: [HeldEnd], drawn: Piece, graded: [Point]) -> Size? {
  claim if result is none and cover_holds(ends, drawn) { keeps_holds(drawn, graded) }

  for end in ends {
    if not end.is_kept(drawn.outline, graded) { return end.key }
  }

  none
}
