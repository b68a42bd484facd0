// Holds, which keep a key point's angle or direction as it was drawn.

import ./bend { spread }
import ./geometry { Point, squared_distance }
import ./piece { Piece }
import ./problem { Problem }
import ./step { Step }

pub type Keep =
  // The angle between the key's two directions stays as it was drawn.
  | angle
  // Each run that bends leaves the key the same way on the page as it was drawn.
  | direction

// Which of the two runs that meet at a key can bend. A run is the outline from one key to the next.
pub type Bend = before | after | both

pub data Hold { keep: Keep, bend: Bend }

// A key's direction is toward the first point that was drawn at least this far from it.
const reach = 1000

type Side = before | after

fn Side.opposite(self) -> Side {
  if self == :before { :after } else { :before }
}

table bends(bend: Bend, side: Side) -> Bool {
  :before or :both | :before => true
  :after or :both  | :after  => true
  _                | _       => false
}

// The end of a run that a hold bends.
pub data HeldEnd {
  key: Size,
  hold: Hold,
  // The points that give the key's direction along this run, and on its other side.
  toward: Size,
  behind: Size,
  // The run's carried points, from the key outward, and how much of a bend each one takes.
  carried: List<Size>,
  shares: List<F64>,
}

// Returns an end for each run that each of a piece's holds bends.
pub fn held_ends(piece: Piece) -> List<HeldEnd> fails Problem {
  keys = Set.of(piece.keys.map(key => key.point))
  var ends = List<HeldEnd>()
  for key in piece.keys {
    hold = key.hold else continue
    for side in Side.all {
      if not bends(hold.bend, side) { continue }
      end = held_end(piece.outline, keys, key.point, hold, side)
        else fail :too_few_to_bend(piece.place(key.point))
      ends.push(end)
    }
  }

  ends
}

// Returns none if the run has too few points to bend.
fn held_end(outline: [Point], keys: Set<Size>, key: Size, hold: Hold, side: Side) -> HeldEnd? {
  var carried = List<Size>(), far_key = next(outline, key, side)
  while not keys.has(far_key) {
    carried.push(far_key)
    far_key = next(outline, far_key, side)
  }

  // Each end's direction needs a point of its own.
  free =
    carried.count(point => are_apart(outline, key, point) and are_apart(outline, far_key, point))
  if free < 2 { return none }

  toward = direction_point(outline, key, side)
  behind = direction_point(outline, key, side.opposite())
  far = direction_point(outline, far_key, side.opposite())
  shares = spread(outline, key, carried, toward, far)
  HeldEnd { key, hold, toward, behind, carried, shares }
}

fn next(outline: [Point], point: Size, side: Side) -> Size {
  match side {
    :before => if point == 0 { outline.size - 1 } else { point - 1 }
    :after => if point + 1 == outline.size { 0 } else { point + 1 }
  }
}

fn are_apart(outline: [Point], a: Size, b: Size) -> Bool {
  squared_distance(outline[a], outline[b]) >= reach * reach
}

// The outline has to have such a point. It may be past the next key.
fn direction_point(outline: [Point], key: Size, side: Side) -> Size {
  var point = next(outline, key, side)
  while not are_apart(outline, key, point) {
    if point == key { panic("a key that can be held has a point 1 mm away") }
    point = next(outline, point, side)
  }

  point
}

// The tangent of a quarter of a degree is just over 1 in this many.
const tolerance = 230

// An angle, as its cosine and its sine multiplied by some length. That needs no rounding.
type Angle { along: i128, leftward: i128 }

// Returns what the hold keeps, as it is on an outline.
fn HeldEnd.angle_on(self, outline: [Point]) -> Angle {
  step = Step { from: outline[@key], to: outline[@toward] }
  match @hold.keep {
    :angle => {
      other = Step { from: outline[@key], to: outline[@behind] }
      Angle { along: other.dot(step), leftward: other.cross(step) }
    }
    :direction => Angle { along: step.to.x - step.from.x, leftward: step.to.y - step.from.y }
  }
}

// Whether two angles are within a quarter of a degree. One that has no length is near nothing.
fn Angle.is_near(self, other: Angle) -> Bool {
  along = @along * other.along + @leftward * other.leftward
  leftward = @along * other.leftward - @leftward * other.along
  along > 0 and leftward.abs() <= along / tolerance
}

// Returns a key whose hold isn't kept on the graded outline.
pub fn find_broken_hold(ends: [HeldEnd], drawn: [Point], graded: [Point]) -> Size? {
  ends.first_where(end => not end.angle_on(drawn).is_near(end.angle_on(graded)))?.key
}
