import ./geometry { Point }
import ./grading { Draft, compile }
import ./growth { Fit }
import ./problem { Place }
import ./samples { keyed, mm, points }

fn marks_in(size: Str, draft: Draft) -> List<Point> {
  compile(draft).size(size).pieces[0].marks.map(mark => mark.at)
}

// A hem with two notches, `gap` apart. In L, the first moves `closing` toward the second.
fn double_notch(gap: Int, closing: Int) -> Draft {
  outline = [(0, 0), (50_000, 0), (50_000 + gap, 0)][..] + mm([(200, 0), (200, 100), (0, 100)])
  keyed(outline, [1], (closing, 0), [1, 2])
}

const first_notch = Place { piece: "keyed", point: 1 }

test "a double notch can't close up to less than 1 mm" {
  draft = double_notch(10_000, each(9999, 9001))
  expect marks_in("L", draft) fails :marks_crowd(first_notch)
  expect marks_in(each("S", "M"), draft) succeeds
}

test "it can close up to exactly 1 mm" {
  expect marks_in("L", double_notch(10_000, 9000)) == points(mm([(59, 0), (60, 0)]))
}

test "a blend can't crowd it either" {
  pattern = compile(double_notch(10_000, 10_000))
  expect pattern.blend(Fit { size: "M", toward_next: 900 }, []) succeeds
  expect pattern.blend(Fit { size: "M", toward_next: 901 }, []) fails :marks_crowd(first_notch)
}

test "marks that were drawn under 2 mm apart can still come closer" {
  expect marks_in("L", double_notch(2000, 1001)) fails :marks_crowd(first_notch)
  expect marks_in("L", double_notch(1999, 1998)) succeeds
}

test "marks that would meet or pass each other are still refused for that" {
  expect marks_in("L", double_notch(10_000, 10_000)) fails :marks_meet(first_notch)
  expect marks_in("L", double_notch(10_000, 10_001)) fails :folded(first_notch)
}

test "marks that face each other across a dart aren't close" {
  outline = mm([(0, 0), (90, 0), (100, 100), (110, 0), (200, 0), (200, 200), (0, 200)])
  expect marks_in("L", keyed(outline, [1], (19_500, 0), [1, 3]))
    == points([(109_500, 0), (110_000, 0)])
}

test "the last mark and the first are neighbors, in whatever order they're listed" {
  outline = mm([(60, 0), (200, 0), (200, 100), (0, 100), (0, 0), (50, 0)])
  draft = keyed(outline, [5], (9001, 0), [2, 5, 0, 0])
  expect marks_in("L", draft) fails :marks_crowd(Place { piece: "keyed", point: 5 })
}
