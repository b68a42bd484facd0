import ./curves { held, hem, neckline, outline_in }
import ./grading { compile }
import ./problem { Place }

fn at(point: Size) -> Place { Place { piece: "curved", point } }

test "a hold can't bend a run that has no carried points" {
  keep = each(Keep.all)
  expect compile(held(neckline(), 0, keep, each(:before, :both))) fails :too_few_to_bend(at(0))
  expect compile(held(neckline(), 40, keep, each(:after, :both))) fails :too_few_to_bend(at(40))
}

test "a run needs two carried points to bend" {
  expect compile(held(hem([100.0]), 0, :angle, :after)) fails :too_few_to_bend(at(0))
  expect compile(held(hem([50.0, 100.0]), 0, :angle, :after)) succeeds
}

test "a point only counts if it's at least 1 mm from both keys" {
  expect compile(held(hem([0.999, 100.0, 199.001]), 0, :angle, :after)) fails :too_few_to_bend(
    at(0)
  )
  expect compile(held(hem([1.0, 199.0]), 0, :angle, :after)) succeeds
}

test "a piece with holds comes back exactly in its base size" {
  draft = held(neckline(), 0, each(Keep.all), :after)
  expect outline_in("M", draft) == draft.pieces[0].outline
}
