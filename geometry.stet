// Points on a pattern. They're whole micrometers, so that sums and comparisons are exact.

import vectors { Vec2 }

// The furthest that a point can be from the origin along either axis, which is a kilometer. Within
// it, the square of any distance fits in 64 bits.
export const max_coordinate = 1_000_000_000

pub type Coordinate = Int where -max_coordinate <= it <= max_coordinate

// A caller can give any numbers for a point or a move, so that a refusal can say whose they were.
// Compiling checks that each is a Coordinate, and the arithmetic here relies on that.
pub data Point { x: Int, y: Int }

pub Point is Ordered

// How far a point moves, in micrometers.
pub data Move { x: Int, y: Int }

pub const no_move = Move { x: 0, y: 0 }

// How far a move or a step goes along each axis, with no limit. It's a term for claims.
pub spec data Way { x: Int, y: Int }

pub spec fn Move.way(self) -> Way { Way { x: @x, y: @y } }

pub spec fn Way.along(self, other: Way) -> Int { @x * other.x + @y * other.y }

pub spec fn Way.leftward(self, other: Way) -> Int { @x * other.y - @y * other.x }

pub spec fn Way.across(self, other: Way) -> Int { @leftward(other).abs() }

pub spec fn all_still(moves: [Move]) -> Bool {
  every move in moves { move.x == 0 and move.y == 0 }
}

// Returns none if the move is out of range.
pub fn Move.of(x: i128, y: i128) -> Move? {
  if not (is_coordinate(x) and is_coordinate(y)) { return none }
  Move { x: Int(x), y: Int(y) }
}

fn is_coordinate(number: i128) -> Bool { -max_coordinate <= number <= max_coordinate }

pub fn Point.is_in_range(self) -> Bool { is_coordinate(@x) and is_coordinate(@y) }

pub fn Move.is_in_range(self) -> Bool { is_coordinate(@x) and is_coordinate(@y) }

// Returns none if the point would end up out of range.
pub fn Point.moved(self, move: Move) -> Point? {
  Point { x: try Coordinate.of(@x + move.x), y: try Coordinate.of(@y + move.y) }
}

// A move or a step that hasn't been rounded to whole micrometers.
pub type Shift = Vec2<F64>

pub fn Move.shift(self) -> Shift { Shift { x: F64(@x), y: F64(@y) } }

pub fn Point.shift_to(self, to: Point) -> Shift { Shift { x: F64(to.x - @x), y: F64(to.y - @y) } }

// Rounds away from zero on a tie, and returns none if the move is out of range.
pub fn Move.nearest_to(shift: Shift) -> Move? {
  Move.of(try shift.x.round().to_int(), try shift.y.round().to_int())
}

// The square of a distance, in square micrometers. Unlike the distance, it's a whole number.
pub type Square = Int where 0 <= it <= 8 * max_coordinate * max_coordinate

pub fn squared_distance(a: Point, b: Point) -> Square {
  (b.x - a.x) * (b.x - a.x) + (b.y - a.y) * (b.y - a.y)
}

// Points that are within a tenth of a millimeter are on one spot. Flattened curves often have such
// near repeats, and the way from one to the other is just noise.
pub const same_spot = 100

pub fn is_same_spot(a: Point, b: Point) -> Bool { squared_distance(a, b) <= same_spot * same_spot }

// Returns a point of an outline, counting on around it past either end.
pub fn point_at(outline: [Point], index: Int) -> Point { outline[index.floor_mod(outline.size)] }

// The same, as a term for claims. It doesn't call point_at, so that a slip there can't hide.
pub spec fn nth_point(outline: [Point], index: Int) -> Point {
  if outline.is_empty() { Point { x: 0, y: 0 } } else { outline[index.floor_mod(outline.size)] }
}

// The squares of the steps that an edge takes, from its points. It has none if it's off the
// outline.
pub spec fn edge_steps(outline: [Point], from: Int, to: Int) -> [Int] {
  if not (0 <= from < outline.size and 0 <= to < outline.size) { return [] }

  path = if from < to { outline[from..to + 1] } else { outline[from..] + outline[..to + 1] }
  range_list(0, path.size - 1).map(at => {
    (across, up) = (path[at + 1].x - path[at].x, path[at + 1].y - path[at].y)
    across * across + up * up
  })
}

// Returns the square of each step's length, going forward around a closed outline from one of its
// points to another. From a point to itself is all the way around.
pub fn steps_along(outline: [Point], from: Size, to: Size) -> List<Square> {
  require from < outline.size, to < outline.size

  claim result == edge_steps(outline, from, to)

  count = if from < to { to - from } else { to - from + outline.size }
  List.filled_by(count, step => {
    squared_distance(
      outline[(from + step) % outline.size],
      outline[(from + step + 1) % outline.size],
    )
  })
}

// Returns the move that's `part / whole` of the way from this one to another.
pub fn Move.toward(self, other: Move, part: i128, whole: i128) -> Move {
  require 0 <= part <= whole, whole > 0

  Move { x: between(@x, other.x, part, whole), y: between(@y, other.y, part, whole) }
}

// The same for points. It rounds alike from either end, and for a mirror image.
pub fn Point.toward(self, other: Point, part: i128, whole: i128) -> Point {
  require 0 <= part <= whole, whole > 0

  Point { x: between(@x, other.x, part, whole), y: between(@y, other.y, part, whole) }
}

// The whole number that's nearest to a fraction, and away from zero on a tie.
pub spec fn nearest(top: Int, bottom: Int) -> Int {
  if bottom <= 0 { return 0 }
  if top >= 0 { (2 * top + bottom) / (2 * bottom) } else { -((bottom - 2 * top) / (2 * bottom)) }
}

// This rounds once, and away from zero on a tie, so that a piece and its mirror image grade alike.
fn between(from: Coordinate, to: Coordinate, part: i128, whole: i128) -> Coordinate {
  require 0 <= part <= whole, whole > 0

  claim min(from, to) <= result <= max(from, to)
  claim result == nearest(from * whole + (to - from) * part, whole)

  weighted = from * (whole - part) + to * part
  Int(weighted.div_round(whole, :half_up) else never)
}

// Twice the area inside a closed outline. It's positive if the inside is on the outline's left.
pub spec fn twice_area_of(outline: [Point]) -> Int {
  range_list(0, outline.size).sum(index => {
    (point, next) = (outline[index], outline[(index + 1) % outline.size])
    point.x * next.y - next.x * point.y
  })
}

// Returns 1 or -1, depending on which way a closed outline goes around, or 0 if it has no area.
pub fn winding(outline: [Point]) -> Int {
  claim result == twice_area_of(outline).sign()

  var twice_area: i128 = 0
  for index, point in outline {
    next = outline[(index + 1) % outline.size]
    term: Int = point.x * next.y - next.x * point.y
    twice_area += term
  }

  Int(twice_area.sign())
}
