import ./curves { curved, held, hem, moved, neckline, outline_in }
import ./grading { compile }
import ./problem { Place }

fn at(point: Size) -> Place { Place { piece: "curved", point } }

test "a hold can't bend a run that has no carried points" {
  keep = each(Keep.all)
  expect compile(held(neckline(), 0, keep, each(:before, :both))) fails :too_few_to_bend(at(0))
  expect compile(held(neckline(), 40, keep, each(:after, :both))) fails :too_few_to_bend(at(40))
}

test "a run needs two carried points to bend" {
  expect compile(held(hem([100.0]), 0, :angle, :after)) fails :too_few_to_bend(at(0))
  expect compile(held(hem([50.0, 100.0]), 0, :angle, :after)) succeeds
}

test "a point only counts if it's at least 1 mm from both keys" {
  expect compile(held(hem([0.999, 100.0, 199.001]), 0, :angle, :after)) fails :too_few_to_bend(
    at(0)
  )
  expect compile(held(hem([1.0, 199.0]), 0, :angle, :after)) succeeds
}

test "a piece with holds comes back exactly in its base size" {
  draft = held(neckline(), 0, each(Keep.all), :after)
  expect outline_in("M", draft) == draft.pieces[0].outline
}

// Point 0 has its directions toward points 1 and 5, which are 50 and 100 mm away.
fn is_broken(keep: Keep, first: (Int, Int), last: (Int, Int)) -> Bool {
  drawn = held(hem([50.0, 100.0]), 0, keep, :after).pieces[0]
  var graded = copy drawn.outline
  (graded[1], graded[5]) = (Point { x: first.0, y: first.1 }, Point { x: last.0, y: last.1 })
  find_broken_hold(held_ends(drawn), drawn, graded) == 0
}

test "a hold is kept to a quarter of a degree, and no more" {
  // A quarter of a degree is 218.2 micrometers in 50 mm.
  (keep, sign) = (each(Keep.all), each(1, -1))
  expect not is_broken(keep, (50_000, sign * 217), (0, 100_000))
  expect is_broken(keep, (50_000, sign * 219), (0, 100_000))
  expect is_broken(keep, each((-50_000, 0), (0, 0)), (0, 100_000))
}

test "an angle can turn as a whole, and a direction ignores the other side" {
  expect not is_broken(:angle, (40_000, 30_000), (-60_000, 80_000))
  expect is_broken(:direction, (40_000, 30_000), (-60_000, 80_000))
  expect is_broken(:angle, (50_000, 0), (-60_000, 80_000))
  expect not is_broken(:direction, (50_000, 0), (-60_000, 80_000))
  expect is_broken(:angle, (50_000, 0), (0, -100_000))
}

test "a direction is toward the first point that's 1 mm away, even past the next key" {
  outline = [
    (0.0, 0.0),
    (0.999, 0.0),
    (0.6, 0.8),
    (90.0, 9.0),
    (99.0, 50.0),
    (0.0, 9.0),
    (0.0, 0.5),
  ]
  [end] = held_ends(held(curved(outline, [0, 4, 6]), 0, :angle, :after).pieces[0])
    else panic("one run bends")
  expect (end.toward, end.behind) == (2, 5)
}

test "a size is refused if a held angle's other side shrinks to nothing" {
  draft = moved(hem([50.0, 100.0]), 5, 0, -100)
  expect outline_in("L", draft) succeeds
  expect outline_in("L", held(draft, 0, :direction, :after)) succeeds
  expect outline_in("L", held(draft, 0, :angle, :after)) fails :cannot_hold(at(0))
  expect outline_in("S", held(draft, 0, :angle, :after)) succeeds
}
