// How a key point moves by its rules, and how two keys carry the points between them.

import ./geometry { Move, Point, Shift, Way, all_still, nearest, no_move, steps_along }
import ./length { nanometers_down }
import ./piece { KeyPoint }
import ./terms { move_named }

// A key point whose rules are positions in the rule table.
pub data Key { point: Size, rules: List<Size> }

pub spec fn Key.is_for(self, stated: KeyPoint, rule_names: [Text]) -> Bool {
  @point == stated.point
    and @rules.size == stated.rules.size
    and every index, rule in @rules { rule_names.find(stated.rules[index]) == rule }
}

pub spec fn are_in_order(keys: [Key], point_count: Int) -> Bool {
  (every key in keys { key.point < point_count })
    and every index in 1..keys.size { keys[index - 1].point < keys[index].point }
}

// Returns none if the sum of the key's rules is out of range.
pub fn Key.move(self, rule_moves: [Move]) -> Move? {
  claim if all_still(rule_moves) { result == no_move }
  claim every stated: KeyPoint {
    every rule_names: List<Text> {
      if result is some(move) and @is_for(stated, rule_names) {
        moves = rule_moves.map(each => each.way())
        move.x == stated.rules.sum(name => move_named(name, rule_names, moves).x)
          and move.y == stated.rules.sum(name => move_named(name, rule_names, moves).y)
      }
    }
  }

  x = @rules.sum(rule => i128(rule_moves[rule].x))
  y = @rules.sum(rule => i128(rule_moves[rule].y))
  Move.of(x, y)
}

// Where a point lies between the two keys that carry it. Distances are along the drawn outline, in
// nanometers.
pub data Tie { before: Size, after: Size, distance: i128, span: i128 }

// Whether each key's own point is tied to that key alone.
pub spec fn are_pinned(keys: [Key], ties: [Tie]) -> Bool {
  every index, key in keys {
    key.point < ties.size and ties[key.point].before == index and ties[key.point].distance == 0
  }
}

pub fn tie_to_keys(outline: [Point], keys: [Key]) -> List<Tie> {
  proved require are_in_order(keys, outline.size)

  claim are_pinned(keys, result)

  first = keys.first() else return []

  var ties = List<Tie>()
  for before, key in keys {
    invariant ties.size + first.point
      == if before < keys.size { keys[before].point } else { outline.size + first.point }
    invariant every index in 0..before {
      at = keys[index].point - first.point
      0 <= at < ties.size and ties[at].before == index and ties[at].distance == 0
    }

    after = (before + 1) % keys.size
    lengths = steps_along(outline, key.point, keys[after].point).map(nanometers_down)
    span = lengths.sum(length => i128(length))

    var distance: i128 = 0
    for length in lengths {
      ties.push(Tie { before, after, distance, span })
      distance += length
    }
  }

  // The walk began at the first key, so the outline's first points came last.
  var from_start = ties.split_off(ties.size - first.point)
  from_start.append(ties)
  from_start
}

// The move of a point that's carried by two keys, which move by `a` and `b`.
pub spec fn Tie.share_of(self, a: Way, b: Way) -> Way {
  opaque
  Way {
    x: nearest(a.x * @span + (b.x - a.x) * @distance, @span),
    y: nearest(a.y * @span + (b.y - a.y) * @distance, @span),
  }
}

pub spec fn Tie.gives(self, key_moves: [Move], move: Way) -> Bool {
  key_moves.get(@before) is some(a)
    and if @distance == 0 {
      move == a.way()
    } else {
      key_moves.get(@after) is some(b) and move == @share_of(a.way(), b.way())
    }
}

// The nearer that a point is to a key, the more of that key's move it takes.
pub fn Tie.move(self, key_moves: [Move]) -> Move {
  claim if all_still(key_moves) { result == no_move }
  claim @gives(key_moves, result.way())

  if @distance == 0 { return key_moves[@before] }
  key_moves[@before].toward(key_moves[@after], @distance, @span)
}

// The same move, before it's rounded.
pub fn Tie.shift(self, key_moves: [Move]) -> Shift {
  if @distance == 0 { return key_moves[@before].shift() }
  key_moves[@before].shift() * (F64(@span - @distance) / F64(@span))
    + key_moves[@after].shift() * (F64(@distance) / F64(@span))
}
