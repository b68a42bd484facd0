// Edges that get sewn together, and whether their lengths still match.

import ./geometry { Square, edge_steps, steps_along }
import ./length { differ_by_more, is_length_of, is_over, is_within, micrometers }
import ./names { Names }
import ./piece { GradedPiece, Piece }
import ./problem { Problem }

// Part of a piece's outline. It runs forward from one point to another, and may pass the outline's
// end. From a point to itself is all the way around.
pub data Edge { piece: Text, from: Int, to: Int }

// Two sides that get sewn together. A side can have several edges, as an armhole has a front and a
// back, and its length is their total.
pub data Seam {
  name: Text,
  first: List<Edge>,
  second: List<Edge>,
  // How far the two lengths may differ, either way.
  allowance: Int,
}

// A seam whose sides differ by more than its allowance. The lengths are rounded.
pub data Mismatch { seam: Text, first_length: Int, second_length: Int, allowance: Size }

// An edge whose piece is a position in the draft.
type CompiledEdge { piece: Size, from: Size, to: Size }

pub type CompiledSeam {
  pub readonly stated: Seam,
  first: List<CompiledEdge>,
  second: List<CompiledEdge>,
}

// The steps along one side of a seam, whose pieces are found by name.
spec fn side_steps(edges: [Edge], pieces: [GradedPiece]) -> [Int] {
  edges.flat_map(edge => edge.steps(pieces))
}

spec fn Edge.steps(self, pieces: [GradedPiece]) -> [Int] {
  index = pieces.find_where(piece => piece.name == @piece) else return []
  edge_steps(pieces[index].outline, @from, @to)
}

pub spec fn Seam.is_over(self, pieces: [GradedPiece]) -> Bool {
  is_over(side_steps(@first, pieces), side_steps(@second, pieces), @allowance)
}

pub spec fn Seam.is_within(self, pieces: [GradedPiece]) -> Bool {
  is_within(side_steps(@first, pieces), side_steps(@second, pieces), @allowance)
}

// Whether a mismatch has this seam's name and allowance, and the lengths of its two sides.
pub spec fn Seam.is_reported_by(self, found: Mismatch, pieces: [GradedPiece]) -> Bool {
  found.seam == @name
    and found.allowance == @allowance
    and is_length_of(found.first_length, side_steps(@first, pieces))
    and is_length_of(found.second_length, side_steps(@second, pieces))
}

// Whether each compiled edge is the one that was stated, on the one piece that has its name.
spec fn are_compiled_from(compiled: [CompiledEdge], edges: [Edge], names: [Text]) -> Bool {
  compiled.size == edges.size and every index, edge in compiled {
    edge.from == edges[index].from
      and edge.to == edges[index].to
      and edge.piece < names.size
      and every position, name in names { (name == edges[index].piece) == (position == edge.piece) }
  }
}

pub spec fn CompiledSeam.is_for(self, names: [Text]) -> Bool {
  are_compiled_from(@first, @stated.first, names)
    and are_compiled_from(@second, @stated.second, names)
}

pub fn CompiledSeam.new(seam: Seam, pieces: [Piece], names: Names) -> CompiledSeam fails Problem {
  claim if succeeds { result.stated == seam and result.is_for(names.list) }

  if seam.first.is_empty() or seam.second.is_empty() { fail :empty_side(seam.name) }
  if Size.of(seam.allowance) is none { fail :allowance_out_of_range(seam.name) }

  first = compile_edges(seam.first, pieces, names)
  second = compile_edges(seam.second, pieces, names)
  CompiledSeam { stated: seam, first, second }
}

fn compile_edges(edges: [Edge], pieces: [Piece], names: Names) -> List<CompiledEdge> fails Problem {
  claim if succeeds { are_compiled_from(result, edges, names.list) }

  var compiled = List<CompiledEdge>()
  for edge in edges {
    piece = names.find(edge.piece)
    pieces[piece].check_point(edge.from)
    pieces[piece].check_point(edge.to)
    compiled.push(CompiledEdge { piece, from: edge.from, to: edge.to })
  }

  compiled
}

pub spec fn have_own_names(seams: [CompiledSeam]) -> Bool {
  every index, seam in seams {
    every earlier in 0..index { seams[earlier].stated.name != seam.stated.name }
  }
}

// Whether each seam that's over its allowance is reported, once, and none that's within it.
pub spec fn flags_seams(seams: [CompiledSeam], pieces: [GradedPiece], reports: [Mismatch]) -> Bool {
  (every seam in seams {
    if seam.stated.is_over(pieces) {
      any found in reports { found.seam == seam.stated.name }
    }
  })
    and (every found in reports {
      any seam in seams {
        seam.stated.is_reported_by(found, pieces) and not seam.stated.is_within(pieces)
      }
    })
    and every index, found in reports {
      every earlier in 0..index { reports[earlier].seam != found.seam }
    }
}

// Returns the seams that don't match on the graded pieces, in their order.
pub fn find_mismatches(seams: [CompiledSeam], pieces: [GradedPiece]) -> List<Mismatch> {
  claim if have_own_names(seams)
      and every seam in seams { seam.is_for(pieces.map(piece => piece.name)) } {
    flags_seams(seams, pieces, result)
  }

  seams.filter_map(seam => seam.mismatch(pieces))
}

// Measures the seam on the graded pieces, and returns none if it's within its allowance.
fn CompiledSeam.mismatch(self, pieces: [GradedPiece]) -> Mismatch? {
  claim if result is some(found) { found.seam == @stated.name }
  claim if @is_for(pieces.map(piece => piece.name)) {
    (if @stated.is_over(pieces) { result is not none })
      and (if @stated.is_within(pieces) { result is none })
      and (if result is some(found) { @stated.is_reported_by(found, pieces) })
  }

  (first, second) = (steps_of(@first, pieces), steps_of(@second, pieces))
  if not differ_by_more(first, second, @stated.allowance) { return none }

  Mismatch {
    seam: @stated.name,
    first_length: micrometers(first),
    second_length: micrometers(second),
    allowance: @stated.allowance,
  }
}

fn steps_of(compiled: [CompiledEdge], pieces: [GradedPiece]) -> List<Square> {
  claim every edges: List<Edge> {
    if are_compiled_from(compiled, edges, pieces.map(piece => piece.name)) {
      result == side_steps(edges, pieces)
    }
  }

  // Taking the edges one at a time makes the proof much quicker.
  prove every edges: List<Edge> {
    if are_compiled_from(compiled, edges, pieces.map(piece => piece.name)) {
      every index, edge in compiled {
        edges[index].steps(pieces) == edge_steps(pieces[edge.piece].outline, edge.from, edge.to)
      }
    }
  }

  compiled.flat_map(edge => steps_along(pieces[edge.piece].outline, edge.from, edge.to))
}
