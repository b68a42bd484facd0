// Points on a pattern. They're whole micrometers, so that sums and comparisons are exact.

// The furthest that a point can be from the origin along either axis, which is a kilometer. Within
// it, the square of any distance fits in 64 bits.
export const max_coordinate = 1_000_000_000

pub type Coordinate = Int where -max_coordinate <= it <= max_coordinate

// How far a point moves, in micrometers.
pub data Move { x: Coordinate, y: Coordinate }

pub const no_move = Move { x: 0, y: 0 }

// Returns none if the move is out of range.
pub fn Move.of(x: i128, y: i128) -> Move? {
  if not (is_coordinate(x) and is_coordinate(y)) { return none }
  Move { x: Int(x), y: Int(y) }
}

fn is_coordinate(number: i128) -> Bool { -max_coordinate <= number <= max_coordinate }
