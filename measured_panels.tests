// Puts measured marks on made-up pieces, and judges their sizes by a plain model in floats.

import random { Rng }
import ./geometry { Point }
import ./grading { Draft, compile }
import ./growth { Fit }
import ./helpers/panels { any_panel }
import ./helpers/plain { distance, length_along, whole_length }
import ./helpers/samples { Mirror, mirrored, points, renumber }
import ./helpers/shapes { neckline, panel_with_hem }
import ./helpers/sketches { held, moved }
import ./measure { Going, Measure }
import ./piece { GradedMark, GradedPiece, Mark, Piece }

// How far forward of its own point a mark should be, or none if the outline is too short for it.
fn model_slide(drawn: [Point], graded: [Point], mark: Mark) -> F64? {
  measure = mark.measure else return 0.0
  direction = if measure.going == :forward { 1 } else { -1 }
  kept = length_along(drawn, measure.from, mark.point, direction)
  if kept > whole_length(graded) + 1e-6 { return none }
  F64(direction) * (kept - length_along(graded, measure.from, mark.point, direction))
}

// Expects a mark to be on the step that it names, and this far forward of its own point.
fn expect_landed(outline: [Point], own: Size, slide: F64, found: GradedMark) {
  (from, to) = (outline[found.point], outline[(found.point + 1) % outline.size])
  if found.at != from {
    (step, way) = (from.shift_to(to), from.shift_to(found.at))
    expect found.at != to and 0.0 < step.dot(way) < step.dot(step)
    expect step.cross(way).abs() <= 0.71 * distance(from, to)
  }

  error = length_along(outline, own, found.point) + distance(from, found.at) - slide
  lap = whole_length(outline)
  expect (error - lap * (error / lap).round()).abs() <= 0.71 + 0.001 * F64(outline.size)
}

// For each two marks that were drawn on different points, this has the first one's point, and how
// far ahead the second was drawn and should be now.
fn model_gaps(drawn: Piece, graded: [Point], slides: [F64]) -> List<(Size, F64, F64)> {
  var gaps = List<(Size, F64, F64)>()
  for i, a in drawn.marks {
    for j, b in drawn.marks {
      if a.point == b.point { continue }
      gap = length_along(graded, a.point, b.point) + slides[j] - slides[i]
      gaps.push((a.point, length_along(drawn.outline, a.point, b.point), gap))
    }
  }

  gaps
}

fn graded_in(fit: Fit, draft: Draft) -> GradedPiece { compile(draft).blend(fit, []).pieces[0] }

// Rounding can change a gap by this many micrometers.
const doubt = 2.0

fn expect_model_agrees(fit: Fit, plain: Draft, marks: List<Mark>) {
  var draft = copy plain
  draft.pieces[0].marks = marks
  (drawn, outline) = (draft.pieces[0], graded_in(fit, plain).outline)
  slides = marks.filter_map(mark => model_slide(drawn.outline, outline, mark))
  if marks.first_where(mark => model_slide(drawn.outline, outline, mark) is none) is some(mark) {
    place = drawn.place(mark.point)
    expect graded_in(fit, draft) fails :too_short_to_measure(place)
    return
  }

  gaps = model_gaps(drawn, outline, slides)
  is_lapped = (slides.max() else 0.0) - (slides.min() else 0.0) > whole_length(outline) - doubt
  graded = graded_in(fit, draft) catch problem {
    expect match problem {
      :marks_swap(place) =>
        is_lapped or gaps.any(((from, _, now)) => from == place.point and now < doubt)
      :marks_meet(place) => gaps.any(((from, _, now)) => from == place.point and now < doubt)
      :marks_crowd(place) => gaps.any(((from, was, now)) => {
        from == place.point and was >= 2000.0 - doubt and now < 1000.0 + doubt
      })
      else => false
    }

    return
  }

  expect graded.outline == outline
  expect graded.marks.map(mark => mark.name) == marks.map(mark => mark.name)
  for index, mark in marks {
    expect_landed(outline, mark.point, slides[index], graded.marks[index])
  }

  for (from, was, now) in gaps {
    is_next = gaps.all(other => other.0 != from or other.1 >= was)
    expect now > if is_next and was >= 2000.0 { 1000.0 - doubt } else { -doubt }
  }
}

// Up to five marks, which are often near each other. Most are measured, from near or far.
fn any_marks(edit rng: Rng, count: Int) -> List<Mark> {
  (first, spread) = (rng.below(count), 1 + rng.below(count) / (1 + rng.below(8)))
  List.filled_by(1 + rng.below(5), index => {
    point = (first + rng.below(spread)) % count
    (going, steps) = (Going.all[rng.below(2)], rng.below(count) / (1 + rng.below(4)))
    from = (if going == :forward { point - steps } else { point + steps }).floor_mod(count)
    measure = if rng.below(4) == 0 { none } else { Measure { from, going } }
    Mark { name: "notch {index}", point, measure }
  })
}

// A panel like a real one, a held neckline, or a hem with close points that grows by a lot.
fn any_plain(edit rng: Rng) -> Draft {
  var draft = match rng.below(3) {
    0 => any_panel(edit rng)
    1 => held(neckline(), 0, :angle, :after)
    else => {
      carried = List.filled_by(6, _ => F64(1 + rng.below(12))).sorted_by(x => x)
      growth = F64(rng.below(100) / (1 + rng.below(4)))
      moved(moved(panel_with_hem(carried), [7], growth, 0), [8], growth, F64(rng.below(20)))
    }
  }

  (draft.pieces[0].marks, draft.seams) = ([], [])
  draft
}

fn any_fit(edit rng: Rng, draft: Draft) -> Fit {
  toward_next = if rng.below(2) == 0 { 1000 * rng.below(2) } else { rng.below(1001) }
  Fit { size: draft.sizes[rng.below(2)], toward_next }
}

test "measured marks land where the model says, and are refused just if it says so" (seed: u64) {
  var rng = random.new(seed)
  plain = any_plain(edit rng)
  for _ in 0..4 {
    marks = any_marks(edit rng, plain.pieces[0].outline.size)
    expect_model_agrees(any_fit(edit rng, plain), plain, marks)
  }
}

test "in the base size, every mark is on its own point" (seed: u64) {
  var rng = random.new(seed), draft = any_plain(edit rng)
  draft.pieces[0].marks = any_marks(edit rng, draft.pieces[0].outline.size)
  drawn = draft.pieces[0]
  expect graded_in(Fit { size: "M" }, draft).marks.map(mark => (Int(mark.point), mark.at))
    == drawn.marks.map(mark => (mark.point, drawn.outline[mark.point]))
}

// Returns where the marks land, or none if the size is refused.
fn places_in(fit: Fit, draft: Draft) -> List<Point>? {
  graded = graded_in(fit, draft) catch _ { return none }
  graded.marks.map(mark => mark.at)
}

test "marks land alike when a piece is mirrored, or listed another way" (seed: u64) {
  var rng = random.new(seed), draft = any_plain(edit rng)
  count = draft.pieces[0].outline.size
  draft.pieces[0].marks = any_marks(edit rng, count)
  (fit, mirror) = (any_fit(edit rng, draft), Mirror.all[rng.below(4)])

  var twin = mirrored(draft, mirror)
  renumber(edit twin.pieces[0], rng.below(count), 2 * rng.below(2) - 1)
  expect places_in(fit, twin)
    == places_in(fit, draft).map(places => { points(places.map(at => mirror.image(at.x, at.y))) })
}
