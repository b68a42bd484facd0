import ./curves { curved, mark_in, moved, outline_in, with_mark }
import ./geometry { Point }
import ./grading { Draft }
import ./problem { Place }

// A piece with an opening, whose two tips meet at points 3 and 6.
fn touching_tips(right: (Int, Int), left: (Int, Int)) -> Draft {
  opening = [(100.0, 200.0), (170.0, 100.0), (30.0, 100.0), (100.0, 200.0)]
  outline = [(0.0, 0.0), (200.0, 0.0), (200.0, 130.0)][..] + opening + [(0.0, 130.0)]
  moved(moved(curved(outline, [0, 1, 2, 3, 4, 5, 6, 7]), 3, right.0, right.1), 6, left.0, left.1)
}

test "two tips of cloth that were drawn touching can part, but can't cross" {
  move = each(7, 15, 30)
  draft = touching_tips((-move, 0), (move, 0))
  expect outline_in("L", draft) fails :crosses_itself(Place { piece: "curved", .. })
  expect outline_in("S", draft)[3] == Point { x: 100_000 + 1000 * move, y: 200_000 }
}

test "they can also stay together" {
  expect outline_in(each("S", "L"), touching_tips((0, 15), (0, 15))) succeeds
}

// A slit whose marked tip, point 2, is on the far edge.
fn tip_on_edge(x: Int, y: Int) -> Draft {
  slit = [(100.0, 0.0), (100.0, 100.0), (100.0, 0.0)]
  outline = [(0.0, 0.0)][..] + slit + [(200.0, 0.0), (200.0, 100.0), (0.0, 100.0)]
  moved(with_mark(curved(outline, [0, 1, 2, 3, 4, 5, 6]), 2), 2, x, y)
}

test "a slit's tip that was drawn on an edge can't go out through it" {
  expect mark_in("L", tip_on_edge(0, 20)) fails :crosses_itself(Place { piece: "curved", .. })
  expect mark_in("S", tip_on_edge(0, 20)) == Point { x: 100_000, y: 80_000 }
}

test "it can move with the edge, or slide along it" {
  expect mark_in("L", moved(moved(tip_on_edge(0, 20), 5, 0, 20), 6, 0, 20))
    == Point { x: 100_000, y: 120_000 }
  expect mark_in("L", tip_on_edge(20, 0)) == Point { x: 120_000, y: 100_000 }
}
