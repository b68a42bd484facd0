// Refuses a size whose rules have spoiled a piece.

import ./contact { find_contact }
import ./geometry { Point, winding }
import ./hold { HeldEnd, cover_holds, find_broken_hold, keeps_holds }
import ./landing { Landing }
import ./merged { Merged }
import ./order {
  find_fold, find_marks_that_meet, find_passed, has_no_fold, have_no_meeting, stay_in_order,
}
import ./overhang { find_overhang }
import ./piece { Piece }
import ./problem { Problem }
import ./spacing { find_crowded, keep_spacing }
import ./twins { find_swap, has_no_swap }

// Only the first fault is reported, so callers can see the order of these checks. `marks` are where
// the piece's marks have landed, in the order that they were drawn in along the outline.
pub fn check_size(drawn: Piece, held: [HeldEnd], graded: [Point], marks: [Landing]) fails Problem {
  proved require marks.is_sorted() and cover_holds(held, drawn)

  claim if succeeds { keeps_holds(drawn, graded) }
  claim if succeeds {
    has_no_fold(drawn.outline, graded)
      and has_no_swap(drawn.outline, graded)
      and have_no_meeting(drawn.outline, marks)
      and stay_in_order(graded.size, marks)
  }

  claim if succeeds { keep_spacing(drawn.outline, graded, marks) }

  if find_broken_hold(held, drawn, graded) is some(key) { fail :cannot_hold(drawn.place(key)) }

  check_order(drawn, graded, marks)
  check_shape(drawn, graded)

  if find_crowded(drawn.outline, graded, marks) is some(point) {
    fail :marks_crowd(drawn.place(point))
  }
}

// Refuses a size in which a point has passed the next one, or a mark has met or passed the next.
fn check_order(drawn: Piece, graded: [Point], marks: [Landing]) fails Problem {
  claim if succeeds {
    has_no_fold(drawn.outline, graded)
      and has_no_swap(drawn.outline, graded)
      and have_no_meeting(drawn.outline, marks)
      and stay_in_order(graded.size, marks)
  }

  if find_fold(drawn.outline, graded) is some(point) { fail :folded(drawn.place(point)) }
  if find_swap(drawn.outline, graded) is some(point) { fail :folded(drawn.place(point)) }

  if find_marks_that_meet(drawn.outline, marks) is some(point) {
    fail :marks_meet(drawn.place(point))
  }

  if find_passed(graded.size, marks) is some(point) { fail :marks_swap(drawn.place(point)) }
}

// Refuses a size whose outline overhangs, runs into itself, or is flat or inside out.
fn check_shape(drawn: Piece, graded: [Point]) fails Problem {
  merged = Merged.new(drawn.outline, graded)
  if find_overhang(drawn.outline, graded, merged) is some(point) {
    fail :folded(drawn.place(point))
  }

  if find_contact(drawn.outline, graded, merged) is some(point) {
    fail :crosses_itself(drawn.place(point))
  }

  if winding(graded) != winding(drawn.outline) { fail :inside_out(drawn.name) }
}
