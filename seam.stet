// Edges that get sewn together, and whether their lengths still match.

import ./geometry { Square, steps_along }
import ./length { differ_by_more, micrometers }
import ./names { Names }
import ./piece { GradedPiece, Piece }
import ./problem { Problem }

// Part of a piece's outline. It runs forward from one point to another, and may pass the outline's
// end. From a point to itself is all the way around.
pub data Edge { piece: Text, from: Size, to: Size }

// Two sides that get sewn together. A side can have several edges, as an armhole has a front and a
// back, and its length is their total.
pub data Seam {
  name: Text,
  first: List<Edge>,
  second: List<Edge>,
  // How far the two lengths may differ, either way.
  allowance: Size,
}

// A seam whose sides differ by more than its allowance. The lengths are rounded.
pub data Mismatch { seam: Text, first_length: Int, second_length: Int, allowance: Size }

// An edge whose piece is a position in the draft.
type Run { piece: Size, from: Size, to: Size }

pub type CompiledSeam { pub readonly stated: Seam, first: List<Run>, second: List<Run> }

pub fn CompiledSeam.new(seam: Seam, pieces: [Piece], names: Names) -> CompiledSeam fails Problem {
  if seam.first.is_empty() or seam.second.is_empty() { fail :empty_side(seam.name) }

  first = find_runs(seam.first, pieces, names)
  second = find_runs(seam.second, pieces, names)
  CompiledSeam { stated: seam, first, second }
}

fn find_runs(edges: [Edge], pieces: [Piece], names: Names) -> List<Run> fails Problem {
  var runs = List<Run>()
  for edge in edges {
    piece = names.find(edge.piece)
    pieces[piece].check_point(edge.from)
    pieces[piece].check_point(edge.to)
    runs.push(Run { piece, from: edge.from, to: edge.to })
  }

  runs
}

// Measures the seam on the graded pieces, and returns none if it's within its allowance.
pub fn CompiledSeam.mismatch(self, pieces: [GradedPiece]) -> Mismatch? {
  (first, second) = (steps_of(@first, pieces), steps_of(@second, pieces))
  if not differ_by_more(first, second, @stated.allowance) { return none }

  Mismatch {
    seam: @stated.name,
    first_length: micrometers(first),
    second_length: micrometers(second),
    allowance: @stated.allowance,
  }
}

fn steps_of(runs: [Run], pieces: [GradedPiece]) -> List<Square> {
  runs.flat_map(run => steps_along(pieces[run.piece].outline, run.from, run.to))
}
