// Builds a draft of one piece, and grades it. Start with `sketch`, and add moves, holds and marks.
// What's given here is in millimeters, and what the library returns is in micrometers.

import /geometry { Point }
import /grading { Draft, compile }
import /hold { Bend, Hold, Keep }
import /measure { Going, Measure }
import /piece { Mark, Piece }
import /problem { Place }
import ./samples { draft_of, even_rule, key }

pub fn whole(number: F64) -> Int { number.round().to_int() else panic("too large") }

fn in_micrometers(millimeters: F64) -> Int { whole(1000.0 * millimeters) }

// A draft in S, M and L whose one piece, "sketch", is drawn in M. Unless the keys are listed, every
// point is a key. They stay put until they're given a move.
pub fn sketch(outline: [(F64, F64)], keys: [Size]? = none) -> Draft {
  drawn = outline.map(((x, y)) => Point { x: in_micrometers(x), y: in_micrometers(y) })
  every_point = List.filled_by(outline.size, point => Size(point))
  chosen = (keys else every_point).map(point => key(point))
  Draft { ..draft_of([Piece { name: "sketch", outline: drawn, keys: chosen }]), rules: [] }
}

// How a refusal names a point of a sketch.
pub fn at_point(point: Size) -> Place { Place { piece: "sketch", point } }

fn key_at(draft: Draft, point: Size) -> Size {
  draft.pieces[0].keys.find_where(found => found.point == point) else panic("not a key")
}

// Gives some keys one more move from M to L. S gets the opposite move.
pub fn moved(take draft: Draft, keys: [Size], x: F64, y: F64, zone: Str = "hip") -> Draft {
  var changed = draft
  name = "rule {changed.rules.size}"
  changed.rules.push(even_rule(name, zone, in_micrometers(x), in_micrometers(y)))
  for point in Set.of(keys) {
    at = key_at(changed, point)
    changed.pieces[0].keys[at].rules.push(name)
  }

  changed
}

pub fn held(take draft: Draft, point: Size, keep: Keep, bend: Bend) -> Draft {
  var changed = draft
  at = key_at(changed, point)
  changed.pieces[0].keys[at].hold = Hold { keep, bend }
  changed
}

// Adds a mark that rides on its point.
pub fn with_mark(take draft: Draft, point: Size) -> Draft {
  var changed = draft
  changed.pieces[0].marks.push(Mark { name: "notch", point })
  changed
}

// Adds one that's measured.
pub fn measured(
  take draft: Draft,
  point: Size,
  from: Size,
  going: Going,
  name: Str = "notch",
) -> Draft {
  var changed = draft
  changed.pieces[0].marks.push(Mark { name, point, measure: Measure { from, going } })
  changed
}

pub fn outline_in(size: Str, draft: Draft) -> List<Point> {
  compile(draft).size(size).pieces[0].outline
}

pub fn mark_in(size: Str, draft: Draft) -> Point { compile(draft).size(size).pieces[0].marks[0].at }
