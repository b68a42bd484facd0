// The library's promises, stated from the draft that goes in to the garment that comes out.

import ./grading { Draft, Garment, compile }
import ./growth { Fit, ZoneFit, is_all_base, is_sound_blend }
import ./hold { keeps_holds }
import ./terms {
  follows_rules, has_drawn_marks, has_same_marks, keeps_distances, keeps_marks_apart, keeps_order,
}

// The base size is never refused, and has exactly the coordinates that were drawn.
pub fn base_size_is_exact(draft: Draft) -> Bool {
  claim succeeds and result

  pattern = compile(draft) catch _ { return true }
  garment = pattern.size(draft.base_size)
  garment.pieces.map(piece => piece.outline) == draft.pieces.map(piece => piece.outline)
}

// So does a blend that gives every zone the base size, whichever way it says so.
pub fn base_blend_is_exact(draft: Draft, overall: Fit, zones: [ZoneFit]) -> Bool {
  claim if is_sound_blend(draft.sizes, draft.zones, overall, zones)
      and is_all_base(draft.base_size, draft.zones, overall, zones) {
    succeeds and result
  }

  pattern = compile(draft) catch _ { return true }
  garment = pattern.blend(overall, zones)
  garment.pieces.map(piece => piece.outline) == draft.pieces.map(piece => piece.outline)
}

// In the base size, every mark is just where it was drawn, whether it's measured or not.
pub fn base_marks_are_exact(draft: Draft) -> Garment {
  claim if succeeds {
    result.pieces.size == draft.pieces.size
      and every index, graded in result.pieces { has_drawn_marks(draft.pieces[index], graded) }
  }

  compile(draft).size(draft.base_size)
}

// A blend is refused if it names a size or a zone that doesn't exist, gives a zone twice, goes past
// the largest size, or has thousandths outside 0 to 1000.
pub fn unsound_blends_are_refused(draft: Draft, overall: Fit, zones: [ZoneFit]) -> Garment {
  claim if succeeds { is_sound_blend(draft.sizes, draft.zones, overall, zones) }

  compile(draft).blend(overall, zones)
}

// In every blend that isn't refused, each key point has moved by just what its rules say, for the
// size that was asked for in each rule's zone.
pub fn keys_follow_their_rules(draft: Draft, overall: Fit, zones: [ZoneFit]) -> Garment {
  spec names = draft.rules.map(rule => rule.name)
  spec moves = draft.rules.map(rule => rule.move_in(draft.sizes, draft.base_size, overall, zones))

  claim if succeeds {
    result.pieces.size == draft.pieces.size and every index, graded in result.pieces {
      follows_rules(draft.pieces[index], graded.outline, names, moves)
    }
  }

  compile(draft).blend(overall, zones)
}

// Every blend that isn't refused has the marks that were drawn, in the same order.
pub fn marks_are_kept(draft: Draft, overall: Fit, zones: [ZoneFit]) -> Garment {
  claim if succeeds {
    result.pieces.size == draft.pieces.size and every index, graded in result.pieces {
      has_same_marks(draft.pieces[index], graded) and keeps_order(draft.pieces[index], graded)
    }
  }

  compile(draft).blend(overall, zones)
}

// In every blend that isn't refused, neighboring marks that were drawn at least 2 mm apart along
// the outline are at least 1 mm apart along it.
pub fn marks_are_never_crowded(draft: Draft, overall: Fit, zones: [ZoneFit]) -> Garment {
  claim if succeeds {
    result.pieces.size == draft.pieces.size
      and every index, graded in result.pieces { keeps_marks_apart(draft.pieces[index], graded) }
  }

  compile(draft).blend(overall, zones)
}

// In every blend that isn't refused, each measured mark is on the outline, at the distance that it
// was drawn at.
pub fn measured_marks_keep_their_distances(
  draft: Draft,
  overall: Fit,
  zones: [ZoneFit],
) -> Garment {
  claim if succeeds {
    result.pieces.size == draft.pieces.size
      and every index, graded in result.pieces { keeps_distances(draft.pieces[index], graded) }
  }

  compile(draft).blend(overall, zones)
}

// In every blend that isn't refused, each angle or direction that's held is within a quarter of a
// degree of what was drawn.
pub fn holds_are_kept(draft: Draft, overall: Fit, zones: [ZoneFit]) -> Garment {
  claim if succeeds {
    result.pieces.size == draft.pieces.size
      and every index, graded in result.pieces { keeps_holds(draft.pieces[index], graded.outline) }
  }

  compile(draft).blend(overall, zones)
}

// On the outlines that come back, every seam that's over its allowance is flagged, and none that's
// measurably within it.
pub fn mismatches_are_flagged(draft: Draft, overall: Fit, zones: [ZoneFit]) -> Garment {
  claim if succeeds {
    every seam in draft.seams {
      if seam.is_over(result.pieces) {
        any found in result.mismatches { found.seam == seam.name }
      }
    }
  }

  claim if succeeds {
    every found in result.mismatches {
      any seam in draft.seams {
        seam.name == found.seam and not seam.is_within(result.pieces)
      }
    }
  }

  compile(draft).blend(overall, zones)
}

// A mismatch's name belongs to just one seam, so one seam's report can't stand in for another's.
// Whichever seam has that name, the report is about it, and there's no second one.
pub fn mismatches_name_their_seams(draft: Draft, overall: Fit, zones: [ZoneFit]) -> Garment {
  claim if succeeds {
    every index, seam in draft.seams {
      every earlier in 0..index { draft.seams[earlier].name != seam.name }
    }
  }

  claim if succeeds {
    every found in result.mismatches {
      every seam in draft.seams {
        if seam.name == found.seam {
          seam.is_reported_by(found, result.pieces) and not seam.is_within(result.pieces)
        }
      }
    }
  }

  claim if succeeds {
    every index, found in result.mismatches {
      every earlier in 0..index { result.mismatches[earlier].seam != found.seam }
    }
  }

  compile(draft).blend(overall, zones)
}
