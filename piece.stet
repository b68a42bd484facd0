// A pattern piece, and how its outline follows its key points.

import ./bend { bend_runs }
import ./geometry { Move, Point, Shift, Way, all_still, nearest, no_move, steps_along, winding }
import ./hold {
  HeldEnd, Hold, cover_holds, drawn_keeps_holds, held_ends, keeps_holds, may_bend, stay_in_runs,
}
import ./length { nanometers_down }
import ./measure { Measure, has_marked_points, land_marks }
import ./names { Names }
import ./problem { Place, Problem }
import ./size_checks { check_size }
import ./spacing { drawn_keeps_spacing }
import ./tangle { find_tangle }
import ./terms {
  follows_rules, has_drawn_marks, has_same_marks, keeps_distances, keeps_marks_apart, keeps_order,
  move_at, move_named,
}

// A point of the outline that has growth rules.
pub data KeyPoint {
  // Its position in the outline, counting from 0.
  point: Int,
  // The names of its rules, whose moves are added up. With no rules, it stays where it is.
  rules: List<Text>,
  // What the outline keeps here in every size, and which runs bend to keep it.
  hold: Hold? = none,
}

// A matching mark, such as a notch. It's drawn on a point of the outline.
pub data Mark {
  name: Text,
  point: Int,
  // Where it keeps its drawn distance from, along the outline. With none, it moves with its point.
  measure: Measure? = none,
}

// A piece as it was drawn, in the base size.
pub data Piece {
  name: Text,
  // The stitching line, in either direction. The last point joins the first.
  outline: List<Point>,
  // These can be in any order. The points between two of them are carried along.
  keys: List<KeyPoint>,
  marks: List<Mark> = [],
}

// A matching mark, and where it is in the size that was asked for.
pub data GradedMark {
  name: Text,
  // The point that it's on. For a measured mark that's between two, it's where their step starts.
  point: Size,
  at: Point,
}

// A piece in the size that was asked for.
pub data GradedPiece {
  name: Text,
  // The same points as were drawn, in the same order, at their new positions.
  outline: List<Point>,
  // The same marks as were drawn, in the same order.
  marks: List<GradedMark>,
}

// A key point whose rules are positions in the rule table.
type Key { point: Size, rules: List<Size> }

spec fn Key.is_for(self, stated: KeyPoint, rule_names: [Text]) -> Bool {
  @point == stated.point
    and @rules.size == stated.rules.size
    and every index, rule in @rules { rule_names.find(stated.rules[index]) == rule }
}

// Where a point lies between the two keys that carry it. Distances are along the drawn outline, in
// nanometers.
type Tie { before: Size, after: Size, distance: i128, span: i128 }

pub type CompiledPiece {
  pub readonly drawn: Piece,
  // These are in the outline's order.
  keys: List<Key>,
  // There's one for each point of the outline, or none at all if the piece has no keys.
  ties: List<Tie>,
  held: List<HeldEnd>,
}
  claim every point in @drawn.outline { point.is_in_range() }
  claim are_pinned(@keys, @ties)
  claim every key in @keys { key.point < @drawn.outline.size }
  claim every key in @keys { not may_bend(@drawn, key.point) }
  claim cover_holds(@held, @drawn) and stay_in_runs(@held, @drawn)
  claim has_marked_points(@drawn)

// Whether each key's own point is tied to that key alone.
spec fn are_pinned(keys: [Key], ties: [Tie]) -> Bool {
  every index, key in keys {
    key.point < ties.size and ties[key.point].before == index and ties[key.point].distance == 0
  }
}

// Whether each key point that was drawn has been kept, with its rules.
pub spec fn CompiledPiece.is_for(self, rule_names: [Text]) -> Bool {
  every stated in @drawn.keys {
    any key in @keys { key.is_for(stated, rule_names) }
  }
}

pub fn CompiledPiece.new(piece: Piece, rule_names: Names) -> CompiledPiece fails Problem {
  claim if succeeds { result.drawn == piece and result.is_for(rule_names.list) }

  if piece.outline.find_where(point => not point.is_in_range()) is some(point) {
    fail :drawn_out_of_range(piece.place(point))
  }

  if winding(piece.outline) == 0 { fail :no_area(piece.name) }

  var keys = List<Key>()
  stated = piece.keys.sorted_by(key => key.point)
  for done, key in stated {
    invariant keys.size == done and are_in_order(keys, piece.outline.size)
    invariant every index, kept in keys { kept.is_for(stated[index], rule_names.list) }

    piece.check_point(key.point)
    if keys.last()?.point == key.point { fail :duplicate_key(piece.place(key.point)) }
    keys.push(Key { point: key.point, rules: key.rules.map(name => rule_names.find(name)) })
  }

  for mark in piece.marks {
    piece.check_point(mark.point)
    if mark.measure is some(measure) { piece.check_point(measure.from) }
  }

  if find_tangle(piece.outline) is some(point) { fail :tangled(piece.place(point)) }

  ties = tie_to_keys(piece.outline, keys)
  CompiledPiece { drawn: piece, keys, ties, held: held_ends(piece) }
}

pub fn Piece.place(self, point: Int) -> Place { Place { piece: @name, point } }

pub fn Piece.check_point(self, point: Int) fails Problem {
  if not 0 <= point < @outline.size { fail :no_such_point(@place(point)) }
}

spec fn are_in_order(keys: [Key], point_count: Int) -> Bool {
  (every key in keys { key.point < point_count })
    and every index in 1..keys.size { keys[index - 1].point < keys[index].point }
}

fn tie_to_keys(outline: [Point], keys: [Key]) -> List<Tie> {
  proved require are_in_order(keys, outline.size)

  claim are_pinned(keys, result)

  first = keys.first() else return []

  var ties = List<Tie>()
  for before, key in keys {
    invariant ties.size + first.point
      == if before < keys.size { keys[before].point } else { outline.size + first.point }
    invariant every index in 0..before {
      at = keys[index].point - first.point
      0 <= at < ties.size and ties[at].before == index and ties[at].distance == 0
    }

    after = (before + 1) % keys.size
    lengths = steps_along(outline, key.point, keys[after].point).map(nanometers_down)
    span = lengths.sum(length => i128(length))

    var distance: i128 = 0
    for length in lengths {
      ties.push(Tie { before, after, distance, span })
      distance += length
    }
  }

  // The walk began at the first key, so the outline's first points came last.
  var from_start = ties.split_off(ties.size - first.point)
  from_start.append(ties)
  from_start
}

// The move of a point that's carried by two keys, which move by `a` and `b`.
spec fn Tie.share_of(self, a: Way, b: Way) -> Way {
  opaque
  Way {
    x: nearest(a.x * @span + (b.x - a.x) * @distance, @span),
    y: nearest(a.y * @span + (b.y - a.y) * @distance, @span),
  }
}

spec fn Tie.gives(self, key_moves: [Move], move: Way) -> Bool {
  key_moves.get(@before) is some(a)
    and if @distance == 0 {
      move == a.way()
    } else {
      key_moves.get(@after) is some(b) and move == @share_of(a.way(), b.way())
    }
}

// Whether a point is just where its keys carry it. The ties are made with no regard to holds.
spec fn CompiledPiece.is_plain_at(self, graded: [Point], point: Int) -> Bool {
  move = move_at(@drawn.outline, graded, point)
  if @keys.is_empty() { return true }
  tie = @ties.get(point) else return false
  before = @keys.get(tie.before) else return false
  if tie.distance == 0 { return move == move_at(@drawn.outline, graded, before.point) }
  after = @keys.get(tie.after) else return false
  move == tie.share_of(
    move_at(@drawn.outline, graded, before.point),
    move_at(@drawn.outline, graded, after.point),
  )
}

// Whether every point is plain, apart from those in the runs that holds may bend.
pub spec fn CompiledPiece.bends_only_held_runs(self, graded: [Point]) -> Bool {
  every point in 0..@drawn.outline.size { may_bend(@drawn, point) or @is_plain_at(graded, point) }
}

// Returns the piece's shape when each rule moves its points as `rule_moves` says.
pub fn CompiledPiece.grade(self, rule_moves: [Move]) -> GradedPiece fails Problem {
  claim if all_still(rule_moves) {
    succeeds and result.outline == @drawn.outline and has_drawn_marks(@drawn, result)
  }

  claim if succeeds {
    has_same_marks(@drawn, result) and keeps_order(@drawn, result)
  }

  claim if succeeds {
    keeps_marks_apart(@drawn, result) and keeps_distances(@drawn, result)
  }

  claim if succeeds {
    keeps_holds(@drawn, result.outline) and @bends_only_held_runs(result.outline)
  }

  claim every rule_names: List<Text> {
    if succeeds and @is_for(rule_names) {
      follows_rules(@drawn, result.outline, rule_names, rule_moves.map(move => move.way()))
    }
  }

  proof drawn_keeps_holds(@held, @drawn)

  outline = @reshape(rule_moves)
  landings = land_marks(@drawn, outline)
  if outline != @drawn.outline {
    check_size(@drawn, @held, outline, landings.sorted())
  } else {
    proof drawn_keeps_spacing(outline, landings.sorted())
  }

  marks = List.filled_by(landings.size, index => {
    (name, landing) = (@drawn.marks[index].name, landings[index])
    GradedMark { name, point: landing.step.floor_mod(outline.size), at: landing.at }
  })

  GradedPiece { name: @drawn.name, outline, marks }
}

fn CompiledPiece.reshape(self, rule_moves: [Move]) -> List<Point> fails Problem {
  claim if succeeds {
    result.size == @drawn.outline.size and @bends_only_held_runs(result)
  }

  claim if all_still(rule_moves) { succeeds and result == @drawn.outline }
  claim every rule_names: List<Text> {
    if succeeds and @is_for(rule_names) {
      follows_rules(@drawn, result, rule_names, rule_moves.map(move => move.way()))
    }
  }

  var key_moves = List<Move>()
  for key in @keys {
    move = key.move(rule_moves) else fail :out_of_range(@drawn.place(key.point))
    key_moves.push(move)
  }

  @carry(key_moves)
}

// Returns the outline when its keys move as `key_moves` says.
fn CompiledPiece.carry(self, key_moves: [Move]) -> List<Point> fails Problem {
  require key_moves.size == @keys.size

  claim if succeeds {
    result.size == @drawn.outline.size and @bends_only_held_runs(result)
  }

  claim if all_still(key_moves) { succeeds and result == @drawn.outline }
  claim if succeeds {
    every index, key in @keys {
      move_at(@drawn.outline, result, key.point) == key_moves[index].way()
    }
  }

  offsets = @bend(key_moves)
  var outline = List<Point>()
  for index, point in @drawn.outline {
    invariant if all_still(key_moves) { outline == @drawn.outline[..index] }
    invariant every done in 0..index {
      may_bend(@drawn, done)
        or @keys.is_empty()
        or (@ties.get(done) is some(tie)
          and tie.gives(key_moves, move_at(@drawn.outline, outline, done)))
    }

    // A bent point is rounded only once, or it could pass a point that's a micrometer away.
    move = if offsets.get(index) is some(some(offset)) {
      Move.nearest_to(@ties[index].shift(key_moves) + offset)
        else fail :out_of_range(@drawn.place(index))
    } else if @keys.is_empty() {
      no_move
    } else {
      @ties[index].move(key_moves)
    }

    outline.push(point.moved(move) else fail :out_of_range(@drawn.place(index)))
  }

  prove every index, key in @keys {
    move_at(@drawn.outline, outline, key.point) == key_moves[index].way()
  }

  outline
}

// Returns how far the holds take each point from its plain place, or an empty list if there's
// nothing for them to do.
fn CompiledPiece.bend(self, key_moves: [Move]) -> List<Shift?> fails Problem {
  claim if all_still(key_moves) { succeeds and result.is_empty() }
  claim if succeeds {
    every point, offset in result { offset is none or may_bend(@drawn, point) }
  }

  if @held.is_empty() or key_moves.all(move => move == no_move) { return [] }

  bend_runs(@held, @drawn.outline, point => @ties[point].shift(key_moves)) catch too_far {
    fail :cannot_hold(@drawn.place(too_far.key))
  }
}

// Returns none if the sum of the key's rules is out of range.
fn Key.move(self, rule_moves: [Move]) -> Move? {
  claim if all_still(rule_moves) { result == no_move }
  claim every stated: KeyPoint {
    every rule_names: List<Text> {
      if result is some(move) and @is_for(stated, rule_names) {
        moves = rule_moves.map(each => each.way())
        move.x == stated.rules.sum(name => move_named(name, rule_names, moves).x)
          and move.y == stated.rules.sum(name => move_named(name, rule_names, moves).y)
      }
    }
  }

  x = @rules.sum(rule => i128(rule_moves[rule].x))
  y = @rules.sum(rule => i128(rule_moves[rule].y))
  Move.of(x, y)
}

// The nearer that a point is to a key, the more of that key's move it takes.
fn Tie.move(self, key_moves: [Move]) -> Move {
  claim if all_still(key_moves) { result == no_move }
  claim @gives(key_moves, result.way())

  if @distance == 0 { return key_moves[@before] }
  key_moves[@before].toward(key_moves[@after], @distance, @span)
}

// The same move, before it's rounded.
fn Tie.shift(self, key_moves: [Move]) -> Shift {
  if @distance == 0 { return key_moves[@before].shift() }
  key_moves[@before].shift() * (F64(@span - @distance) / F64(@span))
    + key_moves[@after].shift() * (F64(@distance) / F64(@span))
}
