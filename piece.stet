// A pattern piece, as a caller gives it and as it comes back.

import ./geometry { Point }
import ./hold { Hold }
import ./measure { Measure }
import ./problem { Place, Problem }

// A point of the outline that has growth rules.
pub data KeyPoint {
  // Its position in the outline, counting from 0.
  point: Int,
  // The names of its rules, whose moves are added up. With no rules, it stays where it is.
  rules: List<Text>,
  // What the outline keeps here in every size, and which runs bend to keep it.
  hold: Hold? = none,
}

// A matching mark, such as a notch. It's drawn on a point of the outline.
pub data Mark {
  name: Text,
  point: Int,
  // Where it keeps its drawn distance from, along the outline. With none, it moves with its point.
  measure: Measure? = none,
}

// A piece as it was drawn, in the base size.
pub data Piece {
  name: Text,
  // The stitching line, in either direction. The last point joins the first.
  outline: List<Point>,
  // These can be in any order. The points between two of them are carried along.
  keys: List<KeyPoint>,
  marks: List<Mark> = [],
}

// A matching mark, and where it is in the size that was asked for.
pub data GradedMark {
  name: Text,
  // The point that it's on. For a measured mark that's between two, it's where their step starts.
  point: Size,
  at: Point,
}

// A piece in the size that was asked for.
pub data GradedPiece {
  name: Text,
  // The same points as were drawn, in the same order, at their new positions.
  outline: List<Point>,
  // The same marks as were drawn, in the same order.
  marks: List<GradedMark>,
}

pub fn Piece.place(self, point: Int) -> Place { Place { piece: @name, point } }

pub fn Piece.check_point(self, point: Int) fails Problem {
  if not 0 <= point < @outline.size { fail :no_such_point(@place(point)) }
}
