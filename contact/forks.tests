// Slits and each other. The arms of a fork keep their order, and no slit goes through another.

import random { Rng }
import /grading { Draft, compile }
import /growth { Rule }
import /helpers/samples { any_shares, draft_of, even_rule, key, piece_of }
import /helpers/shapes { slit_followed_by, square_with_hem }
import /helpers/sketches {
  Spot, each_direction, each_listing, expect_only_l_runs_into_itself, moved, outline_in, sketch,
  whole,
}

test "the arms of a forked slit can spread, but can't trade places" {
  arms = [(45.0, 50.0), (50.0, 40.0), (55.0, 50.0)]
  cut = [(50.0, 0.0), (50.0, 40.0)][..] + arms + [(50.0, 40.0), (50.0, 0.0)]
  draft = each_direction(moved(square_with_hem(cut), [3], 15, 0))
  expect_only_l_runs_into_itself(draft)
}

test "a fork's arms keep their order, wherever the outline starts" {
  square: List<Spot> = [(50, 0), (100, 0), (100, 100), (0, 100), (0, 0), (50, 0)]
  outline = [(50.0, 40.0), (55.0, 50.0), (50.0, 40.0)][..] + square + [(50.0, 40.0), (45.0, 50.0)]
  expect_only_l_runs_into_itself(each_listing(moved(sketch(outline), [10], 15, 0)))
}

test "an arm of a fork can swing when it has a point just short of the fork" {
  fork = (50.0, 40.0)
  left = [(49.92, 40.08), (49.84, 40.16), (40.0, 50.0), (49.92, 40.08), fork]
  rest = [(60.0, 35.0), fork, (50.0, 0.0), (100.0, 0.0), (100.0, 100.0), (0.0, 100.0)]
  outline = [(0.0, 0.0), (50.0, 0.0), fork][..] + left + rest
  expect outline_in("L", moved(sketch(outline, [2, 5, 7]), [5], 0, -5)) succeeds
}

// How far it is from where an arm starts to its tip. Its angle is in units of 5 degrees.
fn arm_tip(angle: Int, length: Int) -> (Int, Int) {
  radians = F64(5 * angle).to_radians()
  (whole(F64(length) * radians.cos()), whole(F64(length) * radians.sin()))
}

// The points along one leg of an arm, from its start. Some legs have one every 0.1 mm or less.
fn any_leg(edit rng: Rng, start: (Int, Int), tip: (Int, Int)) -> List<(Int, Int)> {
  is_fine = rng.below(4) == 0
  count = 200 + rng.below(200)
  shares = if is_fine {
    List.filled_by(count + 1, at => 10_000 * at / count)
  } else {
    any_shares(edit rng)
  }

  shares.map(share => (start.0 + tip.0 * share / 10_000, start.1 + tip.1 * share / 10_000))
}

test "slits that fan out from one point are refused just when they change their order" (seed: u64) {
  // They start at the hem, or at the end of a stem. `left` and `right` are the angles of those.
  var rng = random.new(seed)
  (stem, left, right) = if rng.below(2) == 0 { (0, 36, 0) } else { (40_000, 54, -18) }
  drawn = List
    .filled_by(1 + rng.below(3), _ => right + 1 + rng.below(left - right - 1))
    .sorted_by(angle => -angle)
  graded = drawn.map(angle => angle + rng.below(25) - 12)
  order = [left][..] + graded + [right]
  if Set.of(drawn).size < drawn.size or Set.of(order).size < order.size { return }

  start = (50_000, stem)
  var outline: List<(Int, Int)> = [(0, 0), (50_000, 0), start]
  var keys = copy [key(0), key(2)][..], rules = List<Rule>()
  for arm, angle in drawn {
    length = 10_000 + rng.below(10_000)
    (from, to) = (arm_tip(angle, length), arm_tip(graded[arm], length))
    rules.push(even_rule("{arm}", "hip", to.0 - from.0, to.1 - from.1))
    outline.extend(any_leg(edit rng, start, from)[1..])
    keys.push(key(outline.size - 1, ["{arm}"]))
    outline.extend(any_leg(edit rng, start, from).reversed()[1..])
    keys.push(key(outline.size - 1))
  }

  outline.extend([(50_000, 0), (100_000, 0), (100_000, 100_000), (0, 100_000)])
  pattern = compile(Draft { ..draft_of([piece_of("fan", outline, keys)]), rules })
  if order.reversed().is_sorted() {
    expect pattern.size("L") succeeds
  } else {
    expect pattern.size("L") fails :crosses_itself(_)
  }
}

test "a slit can't run into another one" {
  draft = slit_followed_by([(90, 0), (90, 40), (53, 40), (90, 40), (90, 90), (0, 90)])
  expect_only_l_runs_into_itself(moved(draft, [8], -5, 0))
}

test "two slits in one hem can't cross" {
  draft = slit_followed_by([(53, 0), (53, 40), (53, 0), (90, 0), (90, 90), (0, 90)])
  expect_only_l_runs_into_itself(moved(draft, [7], -5, 0))
}

test "two slits in one line can't meet tip to tip" {
  draft = slit_followed_by([(90, 0), (90, 90), (50, 90), (50, 53), (50, 90), (0, 90)])
  expect_only_l_runs_into_itself(moved(draft, [3], 0, 5))
}
