import ./grading { Draft, compile }
import ./helpers/shapes { neckline, panel_with_hem }
import ./helpers/sketches { at_point, held, moved, outline_in, sketch }

test "a hold can't bend a run that has no carried points" {
  keep = each(Keep.all)
  expect compile(held(neckline(), 0, keep, each(:before, :both))) fails :too_few_to_bend(
    at_point(0)
  )
  expect compile(held(neckline(), 40, keep, each(:after, :both))) fails :too_few_to_bend(
    at_point(40)
  )
}

test "a run needs two carried points to bend" {
  expect compile(held(panel_with_hem([100.0]), 0, :angle, :after)) fails :too_few_to_bend(
    at_point(0)
  )
  expect compile(held(panel_with_hem([50.0, 100.0]), 0, :angle, :after)) succeeds
}

test "a point only helps a run to bend if it's at least 1 mm from both keys" {
  expect compile(
    held(panel_with_hem([0.999, 100.0, 199.001]), 0, :angle, :after)
  ) fails :too_few_to_bend(at_point(0))
  expect compile(held(panel_with_hem([1.0, 199.0]), 0, :angle, :after)) succeeds
}

// Its first run is 400 mm long, and gets its directions from points 1 and 2.
fn bunched(second: F64, slope: F64 = 0.0) -> Draft {
  run = [0.0, 200.0, second, 400.0][..].map(x => (x, slope * x))
  sketch(run + [(400.0, 300.0 + 400.0 * slope), (0.0, 300.0)], [0, 3, 4, 5])
}

test "the points that give a run's directions have to be a tenth of its length apart" {
  (key, bend) = each((0, Bend.after), (3, Bend.before))
  keep = each(Keep.all)
  expect compile(held(bunched(each(210.0, 239.999)), key, keep, bend)) fails :too_few_to_bend(
    at_point(key)
  )
  expect compile(held(bunched(240.0), key, keep, bend)) succeeds
}

test "a slanted run can bend if its directions' points are just a tenth of its length apart" {
  expect compile(held(bunched(240.0, F64(each(1..10))), 0, :angle, :after)) succeeds
}

test "the gap between a run's directions goes along it, and points near a key don't widen it" {
  run = [(0.0, 0.0), (200.0, 0.0), (205.0, 30.0), (210.0, 0.0), (400.0, 0.0)]
  peaked = sketch(run + [(400.0, 300.0), (0.0, 300.0)], [0, 4, 5, 6])
  expect compile(held(peaked, 0, :angle, :after)) succeeds
  expect compile(
    held(panel_with_hem([0.9, 100.0, 110.0, 199.1]), 0, :angle, :after)
  ) fails :too_few_to_bend(at_point(0))
}

test "a piece with holds comes back exactly in its base size" {
  draft = held(neckline(), 0, each(Keep.all), :after)
  expect outline_in("M", draft) == draft.pieces[0].outline
}

// Point 0 has its directions toward points 1 and 5, which are 50 and 100 mm away.
fn is_broken(keep: Keep, first: (Int, Int), last: (Int, Int)) -> Bool {
  drawn = held(panel_with_hem([50.0, 100.0]), 0, keep, :after).pieces[0]
  var graded = copy drawn.outline
  (graded[1], graded[5]) = (Point { x: first.0, y: first.1 }, Point { x: last.0, y: last.1 })
  find_broken_hold(held_ends(drawn), drawn, graded) == 0
}

test "a hold is kept to a quarter of a degree, and no more" {
  // A quarter of a degree is 218.2 micrometers in 50 mm.
  (keep, sign) = (each(Keep.all), each(1, -1))
  expect not is_broken(keep, (50_000, sign * 217), (0, 100_000))
  expect is_broken(keep, (50_000, sign * 219), (0, 100_000))
  expect is_broken(keep, each((-50_000, 0), (0, 0)), (0, 100_000))
}

test "an angle can turn as a whole, and a direction ignores the other side" {
  expect not is_broken(:angle, (40_000, 30_000), (-60_000, 80_000))
  expect is_broken(:direction, (40_000, 30_000), (-60_000, 80_000))
  expect is_broken(:angle, (50_000, 0), (-60_000, 80_000))
  expect not is_broken(:direction, (50_000, 0), (-60_000, 80_000))
  expect is_broken(:angle, (50_000, 0), (0, -100_000))
}

test "a direction is toward the first point that's 1 mm away, even past the next key" {
  outline = [
    (0.0, 0.0),
    (0.999, 0.0),
    (0.6, 0.8),
    (90.0, 9.0),
    (99.0, 50.0),
    (0.0, 9.0),
    (0.0, 0.5),
  ]
  [end] = held_ends(held(sketch(outline, [0, 4, 6]), 0, :angle, :after).pieces[0])
    else panic("one run bends")
  expect (end.toward, end.behind) == (2, 5)
}

test "a size is refused if a held angle's other side shrinks to nothing" {
  draft = moved(panel_with_hem([50.0, 100.0]), [5], 0, -100)
  expect outline_in("L", draft) succeeds
  expect outline_in("L", held(draft, 0, :direction, :after)) succeeds
  expect outline_in("L", held(draft, 0, :angle, :after)) fails :cannot_hold(at_point(0))
  expect outline_in("S", held(draft, 0, :angle, :after)) succeeds
}
