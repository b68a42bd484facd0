// A piece that has been checked and prepared, and the steps that make one size of it.

import ./bend { bend_runs }
import ./carry { Key, Tie, are_pinned, tie_to_keys }
import ./draft_checks { check_marks, check_outline, check_untangled, checked_keys }
import ./geometry { Move, Point, Shift, all_still, no_move }
import ./hold {
  HeldEnd, cover_holds, drawn_keeps_holds, held_ends, keeps_holds, may_bend, stay_in_runs,
}
import ./measure { has_marked_points, land_marks }
import ./names { Names }
import ./piece { GradedMark, GradedPiece, Piece }
import ./problem { Problem }
import ./size_checks { check_size }
import ./spacing { drawn_keeps_spacing }
import ./terms {
  follows_rules, has_drawn_marks, has_same_marks, keeps_distances, keeps_marks_apart, keeps_order,
  move_at,
}

pub type CompiledPiece {
  pub readonly drawn: Piece,
  // These are in the outline's order.
  keys: List<Key>,
  // There's one for each point of the outline, or none at all if the piece has no keys.
  ties: List<Tie>,
  held: List<HeldEnd>,
}
  claim every point in @drawn.outline { point.is_in_range() }
  claim are_pinned(@keys, @ties)
  claim every key in @keys { key.point < @drawn.outline.size }
  claim every key in @keys { not may_bend(@drawn, key.point) }
  claim cover_holds(@held, @drawn) and stay_in_runs(@held, @drawn)
  claim has_marked_points(@drawn)

// Whether each key point that was drawn has been kept, with its rules.
pub spec fn CompiledPiece.is_for(self, rule_names: [Text]) -> Bool {
  every stated in @drawn.keys {
    any key in @keys { key.is_for(stated, rule_names) }
  }
}

// Only the first mistake is reported, so callers can see the order of these checks.
pub fn CompiledPiece.new(piece: Piece, rule_names: Names) -> CompiledPiece fails Problem {
  claim if succeeds { result.drawn == piece and result.is_for(rule_names.list) }

  check_outline(piece)
  keys = checked_keys(piece, rule_names)
  check_marks(piece)
  check_untangled(piece)

  ties = tie_to_keys(piece.outline, keys)
  CompiledPiece { drawn: piece, keys, ties, held: held_ends(piece) }
}

// Whether a point is just where its keys carry it. The ties are made with no regard to holds.
spec fn CompiledPiece.is_plain_at(self, graded: [Point], point: Int) -> Bool {
  move = move_at(@drawn.outline, graded, point)
  if @keys.is_empty() { return true }
  tie = @ties.get(point) else return false
  before = @keys.get(tie.before) else return false
  if tie.distance == 0 { return move == move_at(@drawn.outline, graded, before.point) }
  after = @keys.get(tie.after) else return false
  move == tie.share_of(
    move_at(@drawn.outline, graded, before.point),
    move_at(@drawn.outline, graded, after.point),
  )
}

// Whether every point is plain, apart from those in the runs that holds may bend.
pub spec fn CompiledPiece.bends_only_held_runs(self, graded: [Point]) -> Bool {
  every point in 0..@drawn.outline.size { may_bend(@drawn, point) or @is_plain_at(graded, point) }
}

// Returns the piece with its marks when each rule moves its keys as `rule_moves` says, unless that
// would spoil it.
pub fn CompiledPiece.grade_and_check(self, rule_moves: [Move]) -> GradedPiece fails Problem {
  claim if all_still(rule_moves) {
    succeeds and result.outline == @drawn.outline and has_drawn_marks(@drawn, result)
  }

  claim if succeeds {
    has_same_marks(@drawn, result) and keeps_order(@drawn, result)
  }

  claim if succeeds {
    keeps_marks_apart(@drawn, result) and keeps_distances(@drawn, result)
  }

  claim if succeeds {
    keeps_holds(@drawn, result.outline) and @bends_only_held_runs(result.outline)
  }

  claim every rule_names: List<Text> {
    if succeeds and @is_for(rule_names) {
      follows_rules(@drawn, result.outline, rule_names, rule_moves.map(move => move.way()))
    }
  }

  proof drawn_keeps_holds(@held, @drawn)

  outline = @outline_for_rules(rule_moves)
  landings = land_marks(@drawn, outline)
  if outline != @drawn.outline {
    check_size(@drawn, @held, outline, landings.sorted())
  } else {
    proof drawn_keeps_spacing(outline, landings.sorted())
  }

  marks = List.filled_by(landings.size, index => {
    (name, landing) = (@drawn.marks[index].name, landings[index])
    GradedMark { name, point: landing.step.floor_mod(outline.size), at: landing.at }
  })

  GradedPiece { name: @drawn.name, outline, marks }
}

// Adds up each key's rules, and returns the outline that those moves give. Its shape isn't checked.
fn CompiledPiece.outline_for_rules(self, rule_moves: [Move]) -> List<Point> fails Problem {
  claim if succeeds {
    result.size == @drawn.outline.size and @bends_only_held_runs(result)
  }

  claim if all_still(rule_moves) { succeeds and result == @drawn.outline }
  claim every rule_names: List<Text> {
    if succeeds and @is_for(rule_names) {
      follows_rules(@drawn, result, rule_names, rule_moves.map(move => move.way()))
    }
  }

  var key_moves = List<Move>()
  for key in @keys {
    move = key.move(rule_moves) else fail :out_of_range(@drawn.place(key.point))
    key_moves.push(move)
  }

  @outline_for_keys(key_moves)
}

// Returns the outline when its keys move as `key_moves` says. They carry the other points, and the
// holds bend those.
fn CompiledPiece.outline_for_keys(self, key_moves: [Move]) -> List<Point> fails Problem {
  require key_moves.size == @keys.size

  claim if succeeds {
    result.size == @drawn.outline.size and @bends_only_held_runs(result)
  }

  claim if all_still(key_moves) { succeeds and result == @drawn.outline }
  claim if succeeds {
    every index, key in @keys {
      move_at(@drawn.outline, result, key.point) == key_moves[index].way()
    }
  }

  offsets = @offsets_for_holds(key_moves)
  var outline = List<Point>()
  for index, point in @drawn.outline {
    invariant if all_still(key_moves) { outline == @drawn.outline[..index] }
    invariant every done in 0..index {
      may_bend(@drawn, done)
        or @keys.is_empty()
        or (@ties.get(done) is some(tie)
          and tie.gives(key_moves, move_at(@drawn.outline, outline, done)))
    }

    // A bent point is rounded only once, or it could pass a point that's a micrometer away.
    move = if offsets.get(index) is some(some(offset)) {
      Move.nearest_to(@ties[index].shift(key_moves) + offset)
        else fail :out_of_range(@drawn.place(index))
    } else if @keys.is_empty() {
      no_move
    } else {
      @ties[index].move(key_moves)
    }

    outline.push(point.moved(move) else fail :out_of_range(@drawn.place(index)))
  }

  prove every index, key in @keys {
    move_at(@drawn.outline, outline, key.point) == key_moves[index].way()
  }

  outline
}

// Returns how far the holds take each point from its plain place, or an empty list if there's
// nothing for them to do.
fn CompiledPiece.offsets_for_holds(self, key_moves: [Move]) -> List<Shift?> fails Problem {
  claim if all_still(key_moves) { succeeds and result.is_empty() }
  claim if succeeds {
    every point, offset in result { offset is none or may_bend(@drawn, point) }
  }

  if @held.is_empty() or key_moves.all(move => move == no_move) { return [] }

  bend_runs(@held, @drawn.outline, point => @ties[point].shift(key_moves)) catch too_far {
    fail :cannot_hold(@drawn.place(too_far.key))
  }
}
