// Curved pieces for the tests of holds and measured marks. Their coordinates and moves are in
// millimeters.

import ./geometry { Point }
import ./grading { Draft, compile }
import ./hold { Bend, Hold, Keep }
import ./measure { Going, Measure }
import ./panels { whole }
import ./piece { Mark, Piece }
import ./samples { draft_of, even_rule, key }

// A draft of one piece, "curved", whose keys stay put.
pub fn curved(outline: [(F64, F64)], keys: [Size]) -> Draft {
  drawn = outline.map(((x, y)) => Point { x: whole(1000.0 * x), y: whole(1000.0 * y) })
  draft_of([Piece { name: "curved", outline: drawn, keys: keys.map(point => key(point)) }])
}

fn key_at(draft: Draft, point: Size) -> Size {
  draft.pieces[0].keys.find_where(found => found.point == point) else panic("not a key")
}

// Adds to a key's move from M to L. S gets the opposite move.
pub fn moved(take draft: Draft, point: Size, x: Int, y: Int, zone: Str = "hip") -> Draft {
  var changed = draft
  (name, at) = ("rule {changed.rules.size}", key_at(changed, point))
  changed.rules.push(even_rule(name, zone, 1000 * x, 1000 * y))
  changed.pieces[0].keys[at].rules.push(name)
  changed
}

pub fn held(take draft: Draft, point: Size, keep: Keep, bend: Bend) -> Draft {
  var changed = draft
  at = key_at(changed, point)
  changed.pieces[0].keys[at].hold = Hold { keep, bend }
  changed
}

// Adds a mark that rides on its point.
pub fn with_mark(take draft: Draft, point: Size) -> Draft {
  var changed = draft
  changed.pieces[0].marks.push(Mark { name: "notch", point })
  changed
}

// Adds one that's measured.
pub fn measured(
  take draft: Draft,
  point: Size,
  from: Size,
  going: Going,
  name: Str = "notch",
) -> Draft {
  var changed = draft
  changed.pieces[0].marks.push(Mark { name, point, measure: Measure { from, going } })
  changed
}

pub fn outline_in(size: Str, draft: Draft) -> List<Point> {
  compile(draft).size(size).pieces[0].outline
}

pub fn mark_in(size: Str, draft: Draft) -> Point { compile(draft).size(size).pieces[0].marks[0].at }

// A quarter circle, from point 0 on the fold to point 40 at the shoulder.
pub fn still_neckline() -> Draft {
  curve = List.filled_by(41, n => {
    angle = (2.25 * F64(n)).to_radians()
    (80.0 * angle.sin(), 80.0 * angle.cos())
  })

  curved(curve + [(200.0, 40.0), (200.0, 400.0), (0.0, 400.0)], [0, 40, 41, 42, 43])
}

pub fn neckline() -> Draft { moved(moved(still_neckline(), 0, 0, 15), 40, 15, 0) }

// A rectangle whose corners are its keys, with some points along its hem.
pub fn hem(carried: [F64]) -> Draft {
  corners = [(200.0, 0.0), (200.0, 100.0), (0.0, 100.0)]
  last = carried.size
  curved([(0.0, 0.0)][..] + carried.map(x => (x, 0.0)) + corners, [0, last + 1, last + 2, last + 3])
}
