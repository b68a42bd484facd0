// Refuses a piece that was drawn with a mistake in it. Its holds are checked in hold.stet.

import ./carry { Key, are_in_order }
import ./geometry { winding }
import ./measure { has_marked_points }
import ./names { Names }
import ./piece { Piece }
import ./problem { Problem }
import ./tangle { find_tangle }

pub fn check_outline(piece: Piece) fails Problem {
  claim if succeeds {
    every point in piece.outline { point.is_in_range() }
  }

  if piece.outline.find_where(point => not point.is_in_range()) is some(point) {
    fail :drawn_out_of_range(piece.place(point))
  }

  if winding(piece.outline) == 0 { fail :no_area(piece.name) }
}

// Returns a piece's keys in the outline's order. Each needs a point of its own, and rules that
// exist.
pub fn checked_keys(piece: Piece, rule_names: Names) -> List<Key> fails Problem {
  spec stated_keys = piece.keys.sorted_by(key => key.point)

  claim if succeeds {
    are_in_order(result, piece.outline.size) and result.size == stated_keys.size
  }

  claim if succeeds {
    every index, kept in result { kept.is_for(stated_keys[index], rule_names.list) }
  }

  var keys = List<Key>()
  stated = piece.keys.sorted_by(key => key.point)
  for done, key in stated {
    invariant keys.size == done and are_in_order(keys, piece.outline.size)
    invariant every index, kept in keys { kept.is_for(stated[index], rule_names.list) }

    piece.check_point(key.point)
    if keys.last()?.point == key.point { fail :duplicate_key(piece.place(key.point)) }
    keys.push(Key { point: key.point, rules: key.rules.map(name => rule_names.find(name)) })
  }

  keys
}

pub fn check_marks(piece: Piece) fails Problem {
  claim if succeeds { has_marked_points(piece) }

  for mark in piece.marks {
    piece.check_point(mark.point)
    if mark.measure is some(measure) { piece.check_point(measure.from) }
  }
}

pub fn check_untangled(piece: Piece) fails Problem {
  if find_tangle(piece.outline) is some(point) { fail :tangled(piece.place(point)) }
}
