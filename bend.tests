// The cases that the owner gave for holds, and others at their edges.

import ./geometry { Move, no_move }
import ./grading { Draft, compile }
import ./growth { Fit, Rule, ZoneFit }
import ./helpers/samples { mirrored, renumber }
import ./helpers/shapes { neckline, panel_with_hem, still_neckline }
import ./helpers/sketches { at_point, held, moved, outline_in, sketch }
import ./hold { Bend, Keep }
import ./seam { Edge, Seam }
import ./step { step_at }

// Expects the direction from one point to another to be within a quarter of a degree.
fn expect_heading(outline: [Point], from: Size, to: Size, degrees: F64) {
  way = outline[from].shift_to(outline[to])
  expect (way.y.atan2(way.x).to_degrees() - degrees).abs() <= 0.25
}

// How far an outline turns at a point, in degrees.
fn corner_at(outline: [Point], point: Size) -> F64 {
  step_at(outline, point - 1).angle_to(step_at(outline, point)).to_degrees()
}

test "a neckline stays square to its fold" {
  expect_heading(outline_in("S", neckline()), 0, 1, 6.46)
  expect_heading(outline_in("L", neckline()), 0, 1, -7.08)

  draft = held(neckline(), 0, :angle, :after)
  for size in draft.sizes { expect_heading(outline_in(size, draft), 0, 1, -1.13) }
  expect outline_in("L", draft)[0] == Point { x: 0, y: 95_000 }
  expect_heading(outline_in("L", draft), 40, 39, 97.08)
}

test "a held neckline's bend is spread along its run, and leaves the rest plain" {
  size = each("S", "L")
  (plain, bent) =
    (outline_in(size, neckline()), outline_in(size, held(neckline(), 0, :angle, :after)))
  expect bent[0] == plain[0] and bent[39..] == plain[39..]
  for point in 1..40 {
    expect squared_distance(plain[point], bent[point]) <= 5000 * 5000
    expect (corner_at(bent, point) - corner_at(plain, point)).abs() <= 1.5
  }
}

test "a held angle follows a fold that tilts, and a held direction doesn't" {
  tilted = moved(neckline(), [43], 30, 15)
  expect_heading(outline_in("S", held(tilted, 0, :angle, :after)), 0, 1, 4.22)
  expect_heading(outline_in("L", held(tilted, 0, :angle, :after)), 0, 1, -6.48)
  expect_heading(outline_in(each("S", "L"), held(tilted, 0, :direction, :after)), 0, 1, -1.13)
}

test "a size that needs a turn of 62 degrees is refused, and a smaller one still works" {
  pattern = compile(held(moved(neckline(), [43], -300, -105), 0, :angle, :after))
  expect pattern.size("L") fails :cannot_hold(at_point(0))
  expect pattern.size("M") succeeds
  expect pattern.blend(Fit { size: "M", toward_next: 500 }, []) succeeds
}

test "a turn of just 45 degrees is allowed" {
  draft = held(panel_with_hem(List.filled_by(19, n => 10.0 * F64(n + 1))), 0, :angle, :after)
  expect_heading(outline_in("L", moved(draft, [22], -100, 0)), 0, 1, 45.0)
  expect outline_in("L", moved(draft, [22], -101, 0)) fails :cannot_hold(at_point(0))
}

fn held_at_both_ends(draft: Draft) -> Draft {
  held(held(draft, 0, :angle, :after), 40, :angle, :before)
}

test "a run can be bent from both ends" {
  outline = outline_in("L", held_at_both_ends(neckline()))
  expect_heading(outline, 0, 1, -1.13)
  expect_heading(outline, 40, 39, 93.54)
}

test "a held piece can slide as a whole" {
  draft = moved(held_at_both_ends(still_neckline()), [0, 40, 41, 42, 43], 10, 5)
  expect outline_in("L", draft).map(point => point.moved(no_move))
    == draft.pieces[0].outline.map(point => point.moved(Move { x: 10_000, y: 5000 }))
}

test "a slanted edge that only grows longer is exactly plain, whatever its rounding" {
  edge = List.filled_by(61, n => (1.0001 * F64(n), 1.0001 * F64(n) / 3.0))
  plain = moved(sketch(edge + [(0.0, 100.0)], [0, 60, 61]), [60], 21, 7)
  size = each("S", "L")
  expect outline_in(size, held(plain, 0, each(Keep.all), :after)) == outline_in(size, plain)
}

// Point 0 follows the bust, and point 40 the waist.
fn side_seam() -> Draft {
  curve = List.filled_by(81, n => (220.0 + 20.0 * (4.5 * F64(n)).to_radians().cos(), 5.0 * F64(n)))
  draft = sketch(curve + [(0.0, 400.0), (0.0, 0.0)], [0, 40, 80, 81, 82])
  moved(moved(draft, [0], 20, 0), [40], 30, 0, "waist")
}

fn expect_waist(outline: [Point], before: F64, after: F64) {
  expect_heading(outline, 40, 39, before)
  expect_heading(outline, 40, 41, after)
}

fn with_large_waist(draft: Draft) -> List<Point> {
  waist = ZoneFit { zone: "waist", fit: Fit { size: "L" } }
  compile(draft).blend(Fit { size: "M" }, [waist]).pieces[0].outline
}

test "two runs that bend each make half of the turn, in a size or a blend" {
  expect_waist(outline_in("L", side_seam()), -92.08, 97.63)
  expect_waist(with_large_waist(side_seam()), -97.63, 97.63)

  draft = held(side_seam(), 40, :angle, :both)
  expect_waist(outline_in("M", draft), -89.29, 89.29)
  expect_waist(outline_in("L", draft), -86.52, 92.07)
  expect_waist(with_large_waist(draft), -89.29, 89.29)
}

test "where a held angle bends just one run, that run makes the whole turn" {
  outline = outline_in("L", held(side_seam(), 40, :angle, :before))
  expect_waist(outline, -80.95, 97.63)
  expect outline[40..] == outline_in("L", side_seam())[40..]
}

test "both runs at a held key can keep their directions" {
  expect_waist(outline_in("L", held(side_seam(), 40, :direction, :both)), -89.29, 89.29)
}

test "a hold cures a curved dart whose legs would cross" {
  legs = List.filled_by(41, n => {
    k = F64(n - 20)
    (100.0 + k * k.abs() / 40.0, 100.0 - 5.0 * k.abs())
  })

  square = [(200.0, 0.0), (200.0, 200.0), (0.0, 200.0)]
  draft = sketch([(0.0, 0.0)][..] + legs + square, [0, 1, 21, 41, 42, 43, 44])
  narrowed = moved(moved(draft, [1], 3, 0), [41], -3, 0)
  expect outline_in("L", narrowed) fails :crosses_itself(_)

  outline = outline_in("L", held(narrowed, 21, :angle, :both))
  expect_heading(outline, 21, 20, -90.29)
  expect_heading(outline, 21, 22, -89.71)
}

test "a size is refused if a bend takes a strap's edge through its other one" {
  edge = List.filled_by(21, n => (10.0 * F64(n), 0.0))
  plain = moved(sketch(edge + [(200.0, 4.0), (0.0, 4.0)], [0, 20, 21, 22]), [22], -1, 0)
  expect outline_in("L", plain) succeeds
  expect outline_in("L", held(plain, 0, :angle, :after)) fails :crosses_itself(_)
  expect outline_in("S", held(plain, 0, :angle, :after)) succeeds
}

test "a run with just two carried points can bend" {
  outline =
    outline_in("L", held(moved(panel_with_hem([50.0, 100.0]), [3], 0, 20), 0, :angle, :after))
  expect_heading(outline, 0, 1, 0.0)
  expect outline[2] == Point { x: 100_000, y: 10_000 }
}

test "a run can't bend if its only two carried points are on one spot" {
  draft = held(panel_with_hem([100.0, each(100.0, 100.1)]), 0, :angle, :after)
  expect compile(draft) fails :too_few_to_bend(at_point(0))
}

test "a long first step doesn't pass its corner on to the next point" {
  draft = panel_with_hem(List.filled_by(150, n => 50.0 + F64(n)))
  outline = outline_in("L", held(moved(draft, [151], 0, 20), 0, :direction, :after))
  expect_heading(outline, 0, 1, 0.0)
  for point in 1..151 { expect corner_at(outline, point).abs() <= 0.4 }
}

test "a straight run bends out and back just once" {
  draft = held(panel_with_hem(List.filled_by(19, n => 10.0 * F64(n + 1))), 0, :angle, :after)
  heights = outline_in("L", moved(draft, [22], -20, 0))[..21].map(point => point.y)
  peak = heights.find_max_by(height => height) else panic("empty")
  expect 5 <= peak <= 8 and heights[..peak].is_sorted() and heights[peak..].reversed().is_sorted()
  expect heights[18] > 0 and heights[19] == 0
}

test "only the bent outline has to be in range" {
  top = List.filled_by(21, n => (10.0 * F64(n), 999_999.0 - (F64(n) - 5.0).powi(2) / 5.0))
  plain = moved(sketch(top + [(0.0, 999_000.0)], [0, 20, 21]), [20], 0, 5)
  expect outline_in("L", plain) fails :out_of_range(_)
  expect outline_in("L", held(plain, 0, :direction, :after)) succeeds
  expect outline_in("L", held(moved(plain, [21], 100, 0), 0, :angle, :after)) fails :out_of_range(_)
}

// Sews the held neckline to an edge of another draft's piece, with no allowance.
fn is_flagged(size: Str, other: Draft, from: Size, to: Size) -> Bool {
  var draft = held(neckline(), 0, :angle, :after), facing = copy other.pieces[0]
  facing.name = "facing"
  for edit key in facing.keys { key.rules = key.rules.map(name => "facing {name}") }
  draft.pieces.push(facing)
  draft.rules += other.rules.map(rule => Rule { ..rule, name: "facing {rule.name}" })

  (first, second) = (Edge { piece: "sketch", from: 0, to: 40 }, Edge { piece: "facing", from, to })
  draft.seams.push(Seam { name: "neck", first: [first], second: [second], allowance: 0 })
  not compile(draft).size(size).mismatches.is_empty()
}

test "a seam is measured on the bent outline" {
  size = each("S", "M", "L")
  expect is_flagged(size, neckline(), 0, 40) == (size != "M")
}

test "a held edge matches its mirror image, which is listed backward" {
  var image = mirrored(held(neckline(), 0, :angle, :after), :left_right)
  renumber(edit image.pieces[0], 43, -1)
  expect image.pieces[0].keys[0].hold?.bend == :before
  expect not is_flagged(each("S", "M", "L"), image, 3, 43)
}

// A hem with two keys at its middle, points 10 and 11. In L, its ends drop by 10 and by 20 mm.
fn hem_with_twins(gap: F64) -> Draft {
  halves =
    List.filled_by(22, n => (if n <= 10 { 10.0 * F64(n) } else { 10.0 * F64(n - 1) + gap }, 0.0))
  draft = sketch(halves + [(200.0, 100.0), (0.0, 100.0)], [0, 10, 11, 21, 22, 23])
  moved(moved(draft, [0], 0, -10), [21], 0, -20)
}

test "a held angle allows for a bend that's just past the next key" {
  plain = hem_with_twins(each(0.0, 0.5))
  outline = outline_in("L", held(held(plain, 10, :angle, :before), 11, :direction, :after))
  expect_heading(outline, 11, 12, 0.0)
  expect_heading(outline, 9, 10, 0.0)
}

test "a held angle's run is exactly plain if a bend just past the next key keeps the angle" {
  plain = moved(hem_with_twins(0.0), [0], 0, 10)
  outline = outline_in("L", held(held(plain, 10, :angle, :before), 11, :direction, :after))
  expect outline[..12] == outline_in("L", plain)[..12]
}

test "twin keys that both hold their angle each make half of the turn" {
  draft = held(held(hem_with_twins(0.0), 10, :angle, :before), 11, :angle, :after)

  // Plain, the two halves run at 5.71 and -11.31 degrees.
  expect_heading(outline_in("L", draft), 9, 10, -2.8)
  expect_heading(outline_in("L", draft), 11, 12, -2.8)
}

test "keys that are under 1 mm apart can both hold their angles" {
  gap = F64(each(1, 50, 200, 500, 999)) / 1000.0
  outline =
    outline_in("L", held(held(hem_with_twins(gap), 10, :angle, :before), 11, :angle, :after))
  for key in [10, 11] {
    (arriving, leaving) = (outline[9].shift_to(outline[key]), outline[key].shift_to(outline[12]))
    expect arriving.cross(leaving).atan2(arriving.dot(leaving)).to_degrees().abs() <= 0.25
  }
}

test "a run that can't bend doesn't leave its half of a turn to the other one" {
  draft = sketch(
    [(0.0, 0.0), (30.0, 0.0), (60.0, 0.0), (90.0, 0.0), (0.0, 90.0), (0.0, 50.0), (0.0, 50.0)],
    [0, 3, 4],
  )
  expect compile(held(draft, 0, :angle, :after)) succeeds
  expect compile(held(draft, 0, :angle, :both)) fails :too_few_to_bend(at_point(0))
}

test "rounding never takes a bent point past one that's a micrometer away" {
  doubled = List.filled_by(398, n => 0.997 * F64(n / 2 + 1) + 0.001 * F64(n % 2))
  draft = moved(moved(panel_with_hem(doubled), [399], each(-21.0, -33.0, -47.0), 0), [401], -70, 0)
  expect outline_in("L", held(draft, 0, :angle, :after)) succeeds
}

test "a piece's only key can have a hold, and the piece still slides" {
  plain = moved(sketch([(0.0, 0.0), (90.0, 0.0), (0.0, 90.0)], [1]), [1], 7, 3)
  expect outline_in("L", held(plain, 1, each(Keep.all), each(Bend.all))) == outline_in("L", plain)
}
