// Builds a draft of one piece, and grades it. Start with `sketch`, and add moves, holds and marks.
// What's given here is in millimeters, and what the library returns is in micrometers.

import /geometry { Point }
import /grading { Draft, compile }
import /hold { Bend, Hold, Keep }
import /measure { Going, Measure }
import /piece { Mark, Piece }
import /problem { Place }
import ./samples { draft_of, even_rule, key, renumber }

// A place or a move, in millimeters.
pub type Spot = (F64, F64)

pub fn whole(number: F64) -> Int { number.round().to_int() else panic("too large") }

fn in_micrometers(millimeters: F64) -> Int { whole(1000.0 * millimeters) }

pub fn point_of(spot: Spot) -> Point {
  Point { x: in_micrometers(spot.0), y: in_micrometers(spot.1) }
}

pub fn spot_of(point: Point) -> Spot { (F64(point.x) / 1000.0, F64(point.y) / 1000.0) }

pub fn plus(spot: Spot, x: F64, y: F64) -> Spot { (spot.0 + x, spot.1 + y) }

pub fn partway(from: Spot, to: Spot, share: F64) -> Spot {
  plus(from, share * (to.0 - from.0), share * (to.1 - from.1))
}

// Turns a spot about the origin, and rounds it to the micrometer.
pub fn turned(spot: Spot, angle: F64) -> Spot {
  (x, y) = spot
  spot_of(point_of((x * angle.cos() - y * angle.sin(), x * angle.sin() + y * angle.cos())))
}

// A draft in S, M and L whose one piece, "sketch", is drawn in M. Unless the keys are listed, every
// point is a key. They stay put until they're given a move.
pub fn sketch(outline: [Spot], keys: [Size]? = none) -> Draft {
  drawn = outline.map(point_of)
  every_point = List.filled_by(outline.size, point => Size(point))
  chosen = (keys else every_point).map(point => key(point))
  Draft { ..draft_of([Piece { name: "sketch", outline: drawn, keys: chosen }]), rules: [] }
}

// How a refusal names a point of a sketch.
pub fn at_point(point: Size) -> Place { Place { piece: "sketch", point } }

fn key_at(draft: Draft, point: Size) -> Size {
  draft.pieces[0].keys.find_where(found => found.point == point) else panic("not a key")
}

// Gives some keys one more move from M to L. S gets the opposite move.
pub fn moved(take draft: Draft, keys: [Size], x: F64, y: F64, zone: Str = "hip") -> Draft {
  var changed = draft
  name = "rule {changed.rules.size}"
  changed.rules.push(even_rule(name, zone, in_micrometers(x), in_micrometers(y)))
  for point in Set.of(keys) {
    at = key_at(changed, point)
    changed.pieces[0].keys[at].rules.push(name)
  }

  changed
}

pub fn held(take draft: Draft, point: Size, keep: Keep, bend: Bend) -> Draft {
  var changed = draft
  at = key_at(changed, point)
  changed.pieces[0].keys[at].hold = Hold { keep, bend }
  changed
}

// Adds marks that ride on these points.
pub fn marked(take draft: Draft, points: [Size]) -> Draft {
  var changed = draft
  changed.pieces[0].marks += points.map(point => Mark { name: "notch", point })
  changed
}

// Adds a mark that's measured.
pub fn measured(
  take draft: Draft,
  point: Size,
  from: Size,
  going: Going,
  name: Str = "notch",
) -> Draft {
  var changed = draft
  changed.pieces[0].marks.push(Mark { name, point, measure: Measure { from, going } })
  changed
}

// The same draft, with its one piece listed from another point, and perhaps backward.
pub fn relisted(take draft: Draft, start: Int, direction: Int) -> Draft {
  var changed = draft
  renumber(edit changed.pieces[0], start, direction)
  changed
}

// A test that calls this runs with the outline as it is, and reversed.
pub fn each_direction(draft: Draft) -> Draft {
  if each(false, true) { relisted(draft, -1, -1) } else { draft }
}

// A test that calls this runs for each start, in both directions.
pub fn each_listing(draft: Draft) -> Draft {
  relisted(draft, each(0..draft.pieces[0].outline.size), each(1, -1))
}

pub fn outline_in(size: Str, draft: Draft) -> List<Point> {
  compile(draft).size(size).pieces[0].outline
}

// Returns where each mark is.
pub fn marks_in(size: Str, draft: Draft) -> List<Point> {
  compile(draft).size(size).pieces[0].marks.map(mark => mark.at)
}

// Whether L is refused for that reason, and not another.
pub fn runs_into_itself(draft: Draft) -> Bool {
  _ = compile(draft).size("L") catch problem { return problem is :crosses_itself(_) }
  false
}

// Expects a sketch's moves to make it run into itself, and the opposite moves to be sound.
pub fn expect_only_l_runs_into_itself(draft: Draft) {
  pattern = compile(draft)
  expect pattern.size("L") fails :crosses_itself(Place { piece: "sketch", .. })
  expect pattern.size("S") succeeds
}
