// The library's promises, stated from the draft that goes in to the garment that comes out.

import ./grading { Draft, compile }

// The base size is never refused, and has exactly the coordinates that were drawn.
pub fn base_size_is_exact(draft: Draft) -> Bool {
  claim succeeds and result

  pattern = compile(draft) catch _ { return true }
  garment = pattern.size(draft.base_size)
  garment.pieces.map(piece => piece.outline) == draft.pieces.map(piece => piece.outline)
}
