// The cases that the owner gave for measured marks, and others at their edges.

import ./grading { Draft, compile }
import ./growth { Fit }
import ./helpers/shapes { neckline, panel_with_hem }
import ./helpers/sketches { at_point, held, marked, measured, moved, outline_in, sketch }

// Each mark's number, and its place in millimeters.
fn landings_in(size: Str, draft: Draft, toward_next: Int = 0) -> List<(Int, F64, F64)> {
  marks = compile(draft).blend(Fit { size, toward_next }, []).pieces[0].marks
  marks.map(mark => (mark.point, F64(mark.at.x) / 1000.0, F64(mark.at.y) / 1000.0))
}

// A panel 200 mm by 100 mm with these points along its hem, which is `growth` wider in L.
fn widened(carried: [F64], growth: F64) -> Draft {
  moved(panel_with_hem(carried), [carried.size + 1, carried.size + 2], growth, 0)
}

test "a measured mark stays at its distance while its point moves on" {
  plain = widened([50.0], 20)
  draft = measured(plain, 1, 0, :forward)
  expect landings_in("S", marked(plain, [1])) == [(1, 45.0, 0.0)]
  expect landings_in("L", marked(plain, [1])) == [(1, 55.0, 0.0)]
  expect landings_in(each("S", "M"), draft) == [(1, 50.0, 0.0)]
  expect landings_in("M", draft, each(500, 1000)) == [(0, 50.0, 0.0)]
  for size in draft.sizes { expect outline_in(size, draft) == outline_in(size, plain) }
}

test "a mark can be measured backward" {
  draft = measured(widened([50.0], 20), 1, 2, :backward)
  expect landings_in("S", draft) == [(0, 30.0, 0.0)]
  expect landings_in("L", draft) == [(1, 70.0, 0.0)]
}

test "a mark that's measured from its own point stays on it" {
  draft = measured(widened([50.0], 20), 1, 1, each(Going.all))
  expect landings_in("S", draft) == [(1, 45.0, 0.0)]
  expect landings_in("L", draft) == [(1, 55.0, 0.0)]
}

test "a measured mark can go round a corner, and across the outline's start" {
  draft = measured(moved(panel_with_hem([50.0]), [3, 4], 0, 60), 1, 4, :forward)
  expect landings_in("S", draft) == [(1, 110.0, 0.0)]
  expect landings_in("L", draft) == [(4, 0.0, 10.0)]
  expect landings_in("M", draft, 500) == [(0, 20.0, 0.0)]
}

test "a double notch keeps its spacing, and the order that it was listed in" {
  draft = measured(measured(widened([50.0, 60.0], 20), 2, 0, :forward, "b"), 1, 0, :forward, "a")
  marks = compile(draft).size(each("S", "M", "L")).pieces[0].marks
  expect marks.map(mark => (mark.name, mark.at))
    == [("b", Point { x: 60_000, y: 0 }), ("a", Point { x: 50_000, y: 0 })]
}

fn expect_near(size: Str, draft: Draft, number: Int, x: F64, y: F64) {
  [found] = landings_in(size, draft) else panic("there's one mark")
  expect found.0 == number and (found.1 - x).hypot(found.2 - y) <= 0.003
}

test "a mark is measured along a curve, after any bend" {
  draft = measured(neckline(), 20, 0, :forward)
  expect_near("S", draft, 23, 55.086, 41.912)
  expect_near("L", draft, 17, 56.911, 70.599)

  bent = held(draft, 0, :angle, :after)
  expect_near("S", bent, 23, 55.325, 40.189)
  expect_near("L", bent, 17, 57.240, 72.614)
}

test "a size is refused if its whole outline is shorter than a mark's distance" {
  draft = measured(widened([50.0], 80), 1, 2, :forward)
  expect landings_in("S", draft) fails :too_short_to_measure(at_point(1))
  expect landings_in("L", draft) == [(4, 0.0, 30.0)]
}

test "a mark can't be measured from a point that doesn't exist" {
  expect compile(measured(widened([50.0], 80), 1, 5, each(Going.all))) fails :no_such_point(
    at_point(5)
  )
}

test "an outline that's just long enough takes the mark all the way around" {
  expect landings_in("S", measured(widened([50.0], 75), 1, 2, :forward)) == [(2, 125.0, 0.0)]
  expect landings_in("S", measured(widened([150.0], 75), 1, 0, :backward)) == [(0, 0.0, 0.0)]
  expect landings_in(
    "S",
    measured(widened([150.0], 76), 1, 0, :backward),
  ) fails :too_short_to_measure(at_point(1))
}

test "a mark that lands on a point has its number, whichever way it came" {
  draft = widened([40.0, 50.0, 62.5], 50)
  expect landings_in("L", measured(draft, 2, 0, :forward)) == [(1, 50.0, 0.0)]
  expect landings_in("L", measured(widened([50.0, 80.0], 50), 1, 3, :backward)) == [(2, 100.0, 0.0)]
}

test "a measured mark that's only rounded onto a point has that point's number" {
  // In L, the step before point 1 is 0.4 micrometers longer, and in S it's that much shorter.
  outline = [(0.0, 0.0), (400.0, 916.0), (0.0, 2000.0)]
  draft = measured(moved(sketch(outline), [1], 0.001, 0), 1, 0, :forward)
  expect landings_in("S", draft) == [(1, 399.999, 916.0)]
  expect landings_in("L", draft) == [(1, 400.001, 916.0)]
}

test "a mark on a repeated point keeps its own number, or takes the nearest one" {
  (own, going) = (each(1, 2, 3), each(Going.all))
  draft = measured(widened([50.0, 50.0, 50.0], 20), own, each(0, 4), going)
  expect landings_in("M", draft) == [(own, 50.0, 0.0)]

  twins = widened([40.0, 40.0, 50.0, 80.0, 80.0], 50)
  expect landings_in("L", measured(twins, 3, 0, :forward)) == [(2, 50.0, 0.0)]
  expect landings_in("L", measured(twins, 3, 6, :backward)) == [(4, 100.0, 0.0)]
}

test "a piece with a measured mark is refused if it shrinks to a point" {
  triangle = sketch([(0.0, 0.0), (9.0, 0.0), (0.0, 9.0)])
  draft = moved(moved(triangle, [1], -9, 0), [2], 0, -9)
  expect landings_in("L", measured(draft, 1, 0, :forward)) fails :too_short_to_measure(at_point(1))
  expect landings_in("L", measured(draft, 1, 1, :forward)) fails :inside_out("sketch")
}

// In L, the mark on point 1 is carried from 50 to 60 mm. The other one is measured, and stays put.
fn chased(measured_at: F64) -> Draft {
  measured(marked(widened([50.0, measured_at], 40), [1]), 2, 0, :forward)
}

test "a size is refused if a measured mark would crowd, meet or pass its neighbor" {
  expect landings_in("L", chased(61.0)) == [(1, 60.0, 0.0), (1, 61.0, 0.0)]
  expect landings_in("L", chased(60.999)) fails :marks_crowd(at_point(1))
  expect landings_in("L", chased(60.0)) fails :marks_meet(at_point(1))
  expect landings_in("L", chased(each(59.999, 55.0, 50.0))) fails :marks_swap(at_point(1))
  expect landings_in(each("S", "M"), chased(each(55.0, 50.0))) succeeds
}

test "marks that are measured from opposite ends can't pass each other" {
  draft = measured(measured(widened([90.0, 110.0], 30), 1, 0, :forward), 2, 3, :backward)
  expect landings_in("S", draft) fails :marks_swap(at_point(1))
  expect landings_in("L", draft) == [(0, 90.0, 0.0), (2, 140.0, 0.0)]
}

test "a measured mark can't pass its neighbor across the outline's start" {
  draft = measured(moved(panel_with_hem([50.0]), [3, 4], 0, 60), 1, 4, :forward)
  expect landings_in("L", marked(draft, [0])) fails :marks_swap(at_point(0))
  expect landings_in("L", marked(draft, [4])) succeeds

  first = measured(widened([], 60), 0, 1, :backward)
  expect landings_in("S", marked(first, [3])) == [(3, 0.0, 60.0), (3, 0.0, 100.0)]
  expect landings_in("S", marked(measured(widened([], 120), 0, 1, :backward), [
    3,
  ])) fails :marks_swap(at_point(3))
}

test "measured marks aren't refused for what only their points do" {
  plain =
    moved(sketch([(0.0, 0.0), (50.0, 0.0), (60.0, 0.0), (200.0, 0.0), (0.0, 100.0)]), [1], 10, 0)
  expect landings_in("L", marked(plain, [1, 2])) fails :marks_meet(at_point(1))
  expect landings_in("L", measured(measured(plain, 1, 0, :forward), 2, 0, :forward))
    == [(0, 50.0, 0.0), (2, 60.0, 0.0)]
}

test "marks that were drawn on one point can part either way" {
  draft = measured(marked(widened([50.0], 20), [1]), 1, 0, :forward)
  expect landings_in("S", draft) == [(1, 45.0, 0.0), (1, 50.0, 0.0)]
  expect landings_in("L", draft) == [(1, 55.0, 0.0), (0, 50.0, 0.0)]
}

test "marks that were drawn within 0.1 mm can meet, and aren't then crowded the long way round" {
  draft = measured(marked(widened([10.0, 10.05], 1), [1]), 2, 0, :forward)
  expect landings_in("L", draft) == [(1, 10.05, 0.0), (1, 10.05, 0.0)]
}
