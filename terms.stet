// The terms that the claims use to compare a graded piece with the one that was drawn. None of this
// runs, and it's kept apart from the code that it judges.

import ./geometry { Point, Way }
import ./landing { Landing }
import ./measure { is_landing_of, is_too_far }
import ./order { has_no_fold, have_no_meeting, stay_in_order }
import ./piece { GradedPiece, Piece }
import ./spacing { keep_spacing }
import ./twins { has_no_swap }

// Whether a graded piece has just the drawn marks, in their order, each on its own point
// unless it's measured.
pub spec fn has_same_marks(drawn: Piece, graded: GradedPiece) -> Bool {
  graded.name == drawn.name
    and graded.outline.size == drawn.outline.size
    and graded.marks.size == drawn.marks.size
    and every index, mark in graded.marks {
      mark.name == drawn.marks[index].name
        and if drawn.marks[index].measure is none {
          mark.point == drawn.marks[index].point and graded.outline.get(mark.point) == mark.at
        }
    }
}

// Whether each landing is where its mark should be, and where it has come back.
spec fn are_landings_of(drawn: Piece, graded: GradedPiece, landings: [Landing]) -> Bool {
  landings.size == drawn.marks.size == graded.marks.size and every index, landing in landings {
    is_landing_of(drawn.outline, graded.outline, drawn.marks[index], landing)
      and not graded.outline.is_empty()
      and landing.step.floor_mod(graded.outline.size) == graded.marks[index].point
      and landing.at == graded.marks[index].at
  }
}

// Whether each measured mark is on the outline, at the distance that it was drawn at, and that's no
// more than once around.
pub spec fn keeps_distances(drawn: Piece, graded: GradedPiece) -> Bool {
  (every mark in drawn.marks { not is_too_far(drawn.outline, graded.outline, mark) })
    and any landings: List<Landing> { are_landings_of(drawn, graded, landings) }
}

// Whether each mark, even a measured one, has the number and the place that it was drawn with.
pub spec fn has_drawn_marks(drawn: Piece, graded: GradedPiece) -> Bool {
  graded.marks.size == drawn.marks.size and every index, mark in graded.marks {
    mark.point == drawn.marks[index].point and drawn.outline.get(mark.point) == mark.at
  }
}

// Whether no point has doubled back past the next, even one that it was drawn on, and no mark has
// landed on the next or past it.
pub spec fn keeps_order(drawn: Piece, graded: GradedPiece) -> Bool {
  has_no_fold(drawn.outline, graded.outline)
    and has_no_swap(drawn.outline, graded.outline)
    and any landings: List<Landing> {
      are_landings_of(drawn, graded, landings)
        and have_no_meeting(drawn.outline, landings.sorted())
        and stay_in_order(graded.outline.size, landings.sorted())
    }
}

// Whether no two neighboring marks have come so close that they'd be cut as one.
pub spec fn keeps_marks_apart(drawn: Piece, graded: GradedPiece) -> Bool {
  any landings: List<Landing> {
    are_landings_of(drawn, graded, landings)
      and keep_spacing(drawn.outline, graded.outline, landings.sorted())
  }
}

// The move of the rule with this name.
pub spec fn move_named(name: Str, rule_names: [Text], moves: [Way]) -> Way {
  index = rule_names.find(name) else return Way { x: 0, y: 0 }
  moves.get(index) else Way { x: 0, y: 0 }
}

// Whether each key point has moved by just the sum of its rules' moves.
pub spec fn follows_rules(drawn: Piece, graded: [Point], rule_names: [Text], moves: [Way]) -> Bool {
  every key in drawn.keys {
    0 <= key.point < drawn.outline.size == graded.size
      and graded[key.point].x - drawn.outline[key.point].x
        == key.rules.sum(name => move_named(name, rule_names, moves).x)
      and graded[key.point].y - drawn.outline[key.point].y
        == key.rules.sum(name => move_named(name, rule_names, moves).y)
  }
}

// How far a point has moved.
pub spec fn move_at(drawn: [Point], graded: [Point], point: Int) -> Way {
  from = drawn.get(point) else return Way { x: 0, y: 0 }
  to = graded.get(point) else return Way { x: 0, y: 0 }
  Way { x: to.x - from.x, y: to.y - from.y }
}
