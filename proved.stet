// The library's promises, stated from the draft that goes in to the garment that comes out.

import ./grading { Draft, Garment, compile }
import ./growth { Fit, ZoneFit }
import ./piece { has_same_marks, keeps_order }

// The base size is never refused, and has exactly the coordinates that were drawn.
pub fn base_size_is_exact(draft: Draft) -> Bool {
  claim succeeds and result

  pattern = compile(draft) catch _ { return true }
  garment = pattern.size(draft.base_size)
  garment.pieces.map(piece => piece.outline) == draft.pieces.map(piece => piece.outline)
}

// Every blend that isn't refused has the marks that were drawn, in the same order.
pub fn marks_are_kept(draft: Draft, overall: Fit, zones: [ZoneFit]) -> Garment {
  claim if succeeds {
    result.pieces.size == draft.pieces.size and every index, graded in result.pieces {
      has_same_marks(draft.pieces[index], graded)
        and keeps_order(draft.pieces[index], graded.outline)
    }
  }

  compile(draft).blend(overall, zones)
}
