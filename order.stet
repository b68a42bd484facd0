// Finds where grading has changed the order of an outline's points. Each function takes the outline
// as it was drawn, and the same points after grading or the places where its marks have landed.

import ./geometry { Point, is_same_spot }
import ./landing { Landing }

// Whether two points are more than 0.1 mm apart.
spec fn are_on_two_spots(a: Point, b: Point) -> Bool {
  (b.x - a.x) * (b.x - a.x) + (b.y - a.y) * (b.y - a.y) > 100 * 100
}

// Whether the way between two points that were drawn apart has turned by more than a right angle.
// twins.stet judges the points that were drawn on one spot.
pub spec fn turns_back(drawn: [Point], graded: [Point], a: Int, b: Int) -> Bool {
  0 <= a < drawn.size
    and 0 <= b < drawn.size
    and drawn.size == graded.size
    and are_on_two_spots(drawn[a], drawn[b])
    and (drawn[b].x - drawn[a].x) * (graded[b].x - graded[a].x)
        + (drawn[b].y - drawn[a].y) * (graded[b].y - graded[a].y)
      < 0
}

pub spec fn has_no_fold(drawn: [Point], graded: [Point]) -> Bool {
  every from in 0..drawn.size { not turns_back(drawn, graded, from, (from + 1) % drawn.size) }
}

// Whether two marks that were drawn apart are now in just the same place.
pub spec fn meet(drawn: [Point], a: Landing, b: Landing) -> Bool {
  a.own < drawn.size
    and b.own < drawn.size
    and are_on_two_spots(drawn[a.own], drawn[b.own])
    and a.at == b.at
}

pub spec fn have_no_meeting(drawn: [Point], in_order: [Landing]) -> Bool {
  every index, from in in_order { not meet(drawn, from, in_order[(index + 1) % in_order.size]) }
}

// Whether each mark is at or before the next one along the outline, and the last is at or before
// the first on the next lap.
pub spec fn stay_in_order(point_count: Int, in_order: [Landing]) -> Bool {
  every index, from in in_order {
    to = in_order[(index + 1) % in_order.size]
    step = if index + 1 < in_order.size { to.step } else { to.step + point_count }
    from.step < step or (from.step == step and from.past <= to.past)
  }
}

// Returns a point that was drawn apart from the next, and whose step to it has turned back.
pub fn find_fold(drawn: [Point], graded: [Point]) -> Size? {
  require drawn.size == graded.size

  claim (result is none) == has_no_fold(drawn, graded)

  for from in 0..drawn.size {
    to = (from + 1) % drawn.size
    along_x = (drawn[to].x - drawn[from].x) * (graded[to].x - graded[from].x)
    along_y = (drawn[to].y - drawn[from].y) * (graded[to].y - graded[from].y)
    if along_x + along_y < 0 and not is_same_spot(drawn[from], drawn[to]) { return from }
  }

  none
}

// Returns the point of a mark that has landed past the next.
pub fn find_passed(point_count: Size, in_order: [Landing]) -> Size? {
  claim (result is none) == stay_in_order(point_count, in_order)

  for index, from in in_order {
    is_last = index + 1 == in_order.size
    to = in_order[if is_last { 0 } else { index + 1 }]
    step = if is_last { to.step + point_count } else { to.step }
    if (step, to.past) < (from.step, from.past) { return from.own }
  }

  none
}

// Returns the point of a mark that has landed on the next, which it was drawn apart from.
pub fn find_marks_that_meet(drawn: [Point], in_order: [Landing]) -> Size? {
  claim (result is none) == have_no_meeting(drawn, in_order)

  for index, from in in_order {
    to = in_order[(index + 1) % in_order.size]
    if from.at == to.at and not is_same_spot(drawn[from.own], drawn[to.own]) { return from.own }
  }

  none
}
