// Finds where grading has made an outline run into itself, as when a dart's legs cross.
//
// If no outline could touch itself, one check would do. But a slit's legs lie on each other, and a
// tip can be drawn on an edge, so the first check has to let those off. Each of the others is for a
// harm that can then get past the ones before it:
// 1. A new touch. Parts that were drawn clear of each other have met, as a dart's legs can.
// 2. An overlap. A slit's legs have passed through each other, so the cloth is doubled there.
// 3. A flipped corner. A slit has swung about its mouth, through its edge or through another slit.
//    It has no width, so that doubles no cloth.
// 4. A crossing. A tip has gone on through what it was drawn touching, which flips no corner.
// 5. A stray slit. One that was drawn along an edge has left the cloth, without crossing anything.
//
// A size is refused if any of them finds a fault. Their order only decides which point is named
// when several do, but callers see that point.

import ./contact/comparison { compare_if_touching }
import ./contact/corner { find_flipped_corner }
import ./contact/crossing { find_crossing }
import ./contact/outside { find_stray_slit }
import ./contact/overlap { find_overlap }
import ./contact/touch { find_new_touch }
import ./geometry { Point }
import ./merged { Merged }

// Returns a point whose step has run into another part of the outline.
pub fn find_contact(drawn: [Point], graded: [Point], merged: Merged) -> Size? {
  piece = try compare_if_touching(drawn, graded, merged)
  step = find_new_touch(piece)
    else find_overlap(piece)
    else find_flipped_corner(piece)
    else find_crossing(piece)
    else find_stray_slit(piece)
  merged.in_graded[try step]
}
