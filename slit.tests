import random { Rng }
import ./geometry { Move, Point }
import ./grading { Draft, compile }
import ./growth { Fit, Rule }
import ./helpers/plain { plain_winding, stays_away }
import ./helpers/samples { draft_of, even_rule, key, piece_of }
import ./helpers/shapes { slit_followed_by }
import ./helpers/sketches {
  expect_only_l_runs_into_itself, moved, outline_in, partway, plus, sketch, spot_of, whole,
}

// Some places from 0 to 1, in order, that include both ends.
fn any_shares(edit rng: Rng) -> List<Int> {
  between = List.filled_by(rng.below(8), _ => 1 + rng.below(9999))
  ([0, 10_000][..] + between).sorted()
}

fn any_move(edit rng: Rng) -> Move {
  Move { x: rng.below(8001) - 4000, y: rng.below(8001) - 4000 }
}

// A 100 mm square with a straight slit up from its hem, whose legs have their own points.
fn any_slit(edit rng: Rng) -> Draft {
  lean = if rng.below(3) == 0 { 0 } else { rng.below(60_001) - 30_000 }
  up = any_shares(edit rng).map(share => (50_000 + lean * share / 10_000, 5 * share))
  down = any_shares(edit rng).map(share => (50_000 + lean * share / 10_000, 5 * share)).reversed()
  outline = [(0, 0)][..] + up + down[1..] + [(100_000, 0), (100_000, 100_000), (0, 100_000)]

  (tip, end) = (up.size, up.size + down.size - 1)
  keys = [key(0), key(1, ["mouth"]), key(tip, ["tip"]), key(end, ["mouth"]), key(end + 1)]
  rules = ["mouth", "tip"][..].map(name => {
    Rule { name, zone: "hip", steps: [any_move(edit rng), any_move(edit rng)] }
  })

  Draft { ..draft_of([piece_of("slit", outline, keys)]), rules }
}

test "a slit can stay closed when its legs have points at different places" (seed: u64) {
  var rng = random.new(seed)
  pattern = compile(any_slit(edit rng))
  expect pattern.size("S") succeeds
  expect pattern.size("L") succeeds
}

test "a slit's legs can't pass through each other, wherever their points are" (seed: u64) {
  var rng = random.new(seed), draft = any_slit(edit rng)
  draft.rules.push(even_rule("through", "hip", 300 + rng.below(1 << rng.below(14)), 0))
  draft.pieces[0].keys[1].rules.push("through")
  expect compile(draft).size("L") fails :crosses_itself(_)
  expect compile(draft).size("S") succeeds
}

test "a doubled tip can part with its slit's legs, unless they pass through each other" (
  seed: u64,
) {
  var rng = random.new(seed), draft = any_slit(edit rng)
  edit drawn = draft.pieces[0]
  tip = drawn.keys[2].point
  drawn.outline.insert(tip, drawn.outline[tip])
  for edit later in drawn.keys[2..] { later.point += 1 }

  // The left leg moves as a whole, and takes the first of the tip's two points with it.
  drawn.keys[1].rules.push("through")
  drawn.keys.push(key(tip, ["tip", "through"]))
  draft.rules.push(even_rule("through", "hip", 300 + rng.below(1 << rng.below(14)), 0))
  expect compile(draft).size("S") succeeds
  expect compile(draft).size("L") fails :crosses_itself(_)
}

test "however a slit's points move, no size comes back with cloth that's doubled" (seed: u64) {
  var rng = random.new(seed), draft = any_slit(edit rng)
  count = draft.pieces[0].outline.size
  for point in 2..count - 4 {
    if rng.below(4) != 0 or draft.pieces[0].keys.any(found => found.point == point) { continue }
    draft.rules.push(even_rule("{point}", "hip", rng.below(2001) - 1000, rng.below(2001) - 1000))
    draft.pieces[0].keys.push(key(point, ["{point}", "mouth"]))
  }

  // The slit slides as a whole, so that only those points bend it.
  draft.rules[1].steps = draft.rules[0].steps

  for size in ["S", "L"] {
    garment = compile(draft).size(size) catch _ { continue }
    outline = garment.pieces[0].outline.map(spot_of)
    for _ in 0..200 {
      // A place within a millimeter of one of the slit's steps.
      start = 1 + rng.below(count - 5)
      (from, to, share) = (outline[start], outline[start + 1], rng.float().powi(1 + rng.below(3)))
      (x, y) = spot_of(Point { x: rng.below(2001) - 1000, y: rng.below(2001) - 1000 })
      spot = plus(partway(from, to, share), x, y)
      if stays_away(outline, spot, 0.15) { expect plain_winding(outline, spot) is 0 | 1 }
    }
  }
}

// How far it is from where an arm starts to its tip. Its angle is in units of 5 degrees.
fn arm_tip(angle: Int, length: Int) -> (Int, Int) {
  radians = F64(5 * angle).to_radians()
  (whole(F64(length) * radians.cos()), whole(F64(length) * radians.sin()))
}

// The points along one leg of an arm, from its start. Some legs have one every 0.1 mm or less.
fn any_leg(edit rng: Rng, start: (Int, Int), tip: (Int, Int)) -> List<(Int, Int)> {
  is_fine = rng.below(4) == 0
  count = 200 + rng.below(200)
  shares = if is_fine {
    List.filled_by(count + 1, at => 10_000 * at / count)
  } else {
    any_shares(edit rng)
  }

  shares.map(share => (start.0 + tip.0 * share / 10_000, start.1 + tip.1 * share / 10_000))
}

test "slits that fan out from one point are refused just when they change their order" (seed: u64) {
  // They start at the hem, or at the end of a stem. `left` and `right` are the angles of those.
  var rng = random.new(seed)
  (stem, left, right) = if rng.below(2) == 0 { (0, 36, 0) } else { (40_000, 54, -18) }
  drawn = List
    .filled_by(1 + rng.below(3), _ => right + 1 + rng.below(left - right - 1))
    .sorted_by(angle => -angle)
  graded = drawn.map(angle => angle + rng.below(25) - 12)
  order = [left][..] + graded + [right]
  if Set.of(drawn).size < drawn.size or Set.of(order).size < order.size { return }

  start = (50_000, stem)
  var outline: List<(Int, Int)> = [(0, 0), (50_000, 0), start]
  var keys = copy [key(0), key(2)][..], rules = List<Rule>()
  for arm, angle in drawn {
    length = 10_000 + rng.below(10_000)
    (from, to) = (arm_tip(angle, length), arm_tip(graded[arm], length))
    rules.push(even_rule("{arm}", "hip", to.0 - from.0, to.1 - from.1))
    outline.extend(any_leg(edit rng, start, from)[1..])
    keys.push(key(outline.size - 1, ["{arm}"]))
    outline.extend(any_leg(edit rng, start, from).reversed()[1..])
    keys.push(key(outline.size - 1))
  }

  outline.extend([(50_000, 0), (100_000, 0), (100_000, 100_000), (0, 100_000)])
  pattern = compile(Draft { ..draft_of([piece_of("fan", outline, keys)]), rules })
  if order.reversed().is_sorted() {
    expect pattern.size("L") succeeds
  } else {
    expect pattern.size("L") fails :crosses_itself(_)
  }
}

test "an arm of a fork can swing when it has a point just short of the fork" {
  fork = (50.0, 40.0)
  left = [(49.92, 40.08), (49.84, 40.16), (40.0, 50.0), (49.92, 40.08), fork]
  rest = [(60.0, 35.0), fork, (50.0, 0.0), (100.0, 0.0), (100.0, 100.0), (0.0, 100.0)]
  outline = [(0.0, 0.0), (50.0, 0.0), fork][..] + left + rest
  expect outline_in("L", moved(sketch(outline, [2, 5, 7]), [5], 0, -5)) succeeds
}

// A generated panel was once refused for this.
test "a long chord can come to touch the short ones that were drawn standing off from it" {
  gaps = [0.0, 0.15, 0.2, 0.25, 0.3, 0.25, 0.2, 0.15, 0.0]
  leg = List.filled_by(gaps.size, step => (50.0 + gaps[step], 45.0 - 5.0 * F64(step)))
  rest = [(50.0, 0.0), (100.0, 0.0), (100.0, 100.0), (0.0, 100.0)]
  outline = [(0.0, 0.0), (50.0, 0.0), (50.0, 50.0)][..] + leg + rest
  expect outline_in("L", moved(sketch(outline, [0, 6, 7, 8]), [7], -0.31, 0)) succeeds
}

test "a point on one leg can slide past a point on the other" {
  draft = moved(slit_followed_by([(90, 0), (90, 90), (0, 90)]), [2], 0, 5)
  expect outline_in(each("S", "L"), draft) succeeds
}

test "a slit can't run into another one" {
  draft = slit_followed_by([(90, 0), (90, 40), (53, 40), (90, 40), (90, 90), (0, 90)])
  expect_only_l_runs_into_itself(moved(draft, [8], -5, 0))
}

test "two slits in one hem can't cross" {
  draft = slit_followed_by([(53, 0), (53, 40), (53, 0), (90, 0), (90, 90), (0, 90)])
  expect_only_l_runs_into_itself(moved(draft, [7], -5, 0))
}

test "two slits in one line can't meet tip to tip" {
  draft = slit_followed_by([(90, 0), (90, 90), (50, 90), (50, 53), (50, 90), (0, 90)])
  expect_only_l_runs_into_itself(moved(draft, [3], 0, 5))
}

test "a dart isn't a slit just because its legs have points near its tip" {
  left = [(0.0, 0.0), (45.0, 0.0), (49.97, 49.7), (50.0, 50.0)]
  right = [(50.03, 49.7), (55.0, 0.0), (90.0, 0.0), (90.0, 90.0), (0.0, 90.0)]
  pattern = compile(moved(sketch(left[..] + right, [0, 1, 3, 6]), [1], 10, 0))
  expect pattern.size("L") fails :crosses_itself(_)
  expect pattern.blend(Fit { size: "M", toward_next: 900 }, []) succeeds
}

// A slot this wide, whose mouth closes in L.
fn closing_slot(gap: F64) -> Draft {
  slot = [(50.0, 0.0), (50.0, 50.0), (50.0 + gap, 50.0), (50.0 + gap, 0.0)]
  outline = [(0.0, 0.0)][..] + slot + [(90.0, 0.0), (90.0, 90.0), (0.0, 90.0)]
  moved(sketch(outline, [0, 1, 2, 5]), [1], gap, 0)
}

test "legs that were drawn within 0.1 mm can close up, and ones that were further apart can't" {
  expect outline_in("L", closing_slot(0.1)) succeeds
  expect outline_in("L", closing_slot(0.101)) fails :crosses_itself(_)
}

test "a leg can come to touch another that was drawn a little to one side of it" {
  left = [(0.0, 0.0), (50.0, 0.0), (50.0, 20.0), (50.0, 40.0), (50.025, 50.0)]
  right = [(50.05, 45.0), (50.05, 10.0), (50.05, 0.0), (90.0, 0.0), (90.0, 90.0), (0.0, 90.0)]
  expect outline_in("L", moved(sketch(left[..] + right, [1, 2, 3]), [2], 0.06, 0)) succeeds
}
