// Grades sewing patterns: makes any size of a garment from the one that was drawn.
// All coordinates and lengths are in micrometers.

import ./compiled_piece { CompiledPiece }
import ./growth { Fit, Rule, RuleTable, ZoneFit }
import ./hold { keeps_holds }
import ./names { Names }
import ./piece { GradedPiece, Piece }
import ./problem { Problem }
import ./seam { CompiledSeam, Mismatch, Seam, find_mismatches, flags_seams, have_own_names }
import ./terms {
  follows_rules, has_drawn_marks, has_same_marks, keeps_distances, keeps_marks_apart, keeps_order,
}

// A garment as it was drawn, with the rules for its other sizes.
pub data Draft {
  // The names of the sizes, smallest first.
  sizes: List<Text>,
  // The size that the pieces were drawn in.
  base_size: Text,
  // The parts of the body that can each be given a size of their own.
  zones: List<Text>,
  rules: List<Rule>,
  pieces: List<Piece>,
  seams: List<Seam> = [],
}

// A garment in the size that was asked for.
pub data Garment {
  // These are in the draft's order.
  pieces: List<GradedPiece>,
  // The seams that don't match in this size, in the draft's order.
  mismatches: List<Mismatch>,
}

// A compiled draft. It keeps its own copy of everything, and never changes.
pub type Pattern { rules: RuleTable, pieces: List<CompiledPiece>, seams: List<CompiledSeam> }
  claim every seam in @seams { seam.is_for(@pieces.map(piece => piece.drawn.name)) }
  claim have_own_names(@seams)
  claim every piece in @pieces { piece.is_for(@rules.names.list) }

// The next five are terms for the exports' claims. proved.stet puts those claims together.
pub spec fn Pattern.is_compiled_from(self, draft: Draft) -> Bool {
  @rules.base_size == draft.base_size
    and @rules.zones.list == draft.zones
    and @rules.sizes.list == draft.sizes
    and @rules.stated() == draft.rules
    and @rules.names.list == draft.rules.map(rule => rule.name)
    and @pieces.size == draft.pieces.size
    and every index, piece in @pieces { piece.drawn == draft.pieces[index] }
    and @seams.size == draft.seams.size
    and every index, seam in @seams { seam.stated == draft.seams[index] }
}

spec fn Pattern.is_as_drawn(self, garment: Garment) -> Bool {
  garment.pieces.size == @pieces.size and every index, piece in @pieces {
    garment.pieces[index].outline == piece.drawn.outline
      and has_drawn_marks(piece.drawn, garment.pieces[index])
  }
}

spec fn Pattern.moves_keys(self, overall: Fit, zones: [ZoneFit], garment: Garment) -> Bool {
  moves = @rules.stated_moves(overall, zones)
  garment.pieces.size == @pieces.size and every index, graded in garment.pieces {
    follows_rules(@pieces[index].drawn, graded.outline, @rules.names.list, moves)
  }
}

spec fn Pattern.keeps_marks(self, garment: Garment) -> Bool {
  garment.pieces.size == @pieces.size and every index, graded in garment.pieces {
    has_same_marks(@pieces[index].drawn, graded)
      and keeps_order(@pieces[index].drawn, graded)
      and keeps_marks_apart(@pieces[index].drawn, graded)
      and keeps_distances(@pieces[index].drawn, graded)
  }
}

spec fn Pattern.obeys_holds(self, garment: Garment) -> Bool {
  garment.pieces.size == @pieces.size and every index, graded in garment.pieces {
    keeps_holds(@pieces[index].drawn, graded.outline)
      and @pieces[index].bends_only_held_runs(graded.outline)
  }
}

// Checks a draft, and prepares it for grading.
export fn compile(draft: Draft) -> Pattern fails Problem {
  claim if succeeds { result.is_compiled_from(draft) }

  rules = RuleTable.new(draft.sizes, draft.base_size, draft.zones, draft.rules)
  piece_names = Names.new(:piece, draft.pieces.map(piece => piece.name))
  pieces = draft.pieces.map(piece => CompiledPiece.new(piece, rules.names))

  _ = Names.new(:seam, draft.seams.map(seam => seam.name))
  seams = draft.seams.map(seam => CompiledSeam.new(seam, draft.pieces, piece_names))
  Pattern { rules, pieces, seams }
}

// Returns the garment in one of the draft's sizes.
export fn Pattern.size(self, name: Str) -> Garment fails Problem {
  claim if name == @rules.base_size { succeeds and @is_as_drawn(result) }
  claim if succeeds {
    @keeps_marks(result) and flags_seams(@seams, result.pieces, result.mismatches)
  }

  claim if succeeds { @moves_keys(Fit { size: name }, [], result) }
  claim if succeeds { @obeys_holds(result) }

  @blend(Fit { size: name }, [])
}

// Returns the garment with each of the listed zones in its own size, and the rest in the overall
// one.
export fn Pattern.blend(self, overall: Fit, zones: [ZoneFit]) -> Garment fails Problem {
  claim if succeeds { @rules.accepts(overall, zones) }
  claim if @rules.asks_for_base(overall, zones) { succeeds and @is_as_drawn(result) }
  claim if succeeds {
    @keeps_marks(result) and flags_seams(@seams, result.pieces, result.mismatches)
  }

  claim if succeeds { @moves_keys(overall, zones, result) }
  claim if succeeds { @obeys_holds(result) }

  moves = @rules.moves(overall, zones)
  pieces = @pieces.map(piece => piece.grade_and_check(moves))
  prove pieces.map(piece => piece.name) == @pieces.map(piece => piece.drawn.name)

  mismatches = find_mismatches(@seams, pieces)
  Garment { pieces, mismatches }
}

// Returns a sentence about a problem, to show to the grader.
export fn describe(problem: Problem) -> Text { problem.text() }
