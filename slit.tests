import random { Rng }
import ./geometry { Move }
import ./grading { Draft, compile }
import ./growth { Fit, Rule }
import ./helpers/samples { draft_of, even_rule, key, piece_of, plain_layers }
import ./helpers/sketches { whole }

// Some places from 0 to 1, in order, that include both ends.
fn any_shares(edit rng: Rng) -> List<Int> {
  between = List.filled_by(rng.below(8), _ => 1 + rng.below(9999))
  ([0, 10_000][..] + between).sorted()
}

fn any_move(edit rng: Rng) -> Move {
  Move { x: rng.below(8001) - 4000, y: rng.below(8001) - 4000 }
}

// A 100 mm square with a straight slit up from its hem, whose legs have their own points.
fn any_slit(edit rng: Rng) -> Draft {
  lean = if rng.below(3) == 0 { 0 } else { rng.below(60_001) - 30_000 }
  up = any_shares(edit rng).map(share => (50_000 + lean * share / 10_000, 5 * share))
  down = any_shares(edit rng).map(share => (50_000 + lean * share / 10_000, 5 * share)).reversed()
  outline = [(0, 0)][..] + up + down[1..] + [(100_000, 0), (100_000, 100_000), (0, 100_000)]

  (tip, end) = (up.size, up.size + down.size - 1)
  keys = [key(0), key(1, ["mouth"]), key(tip, ["tip"]), key(end, ["mouth"]), key(end + 1)]
  rules = ["mouth", "tip"][..].map(name => {
    Rule { name, zone: "hip", steps: [any_move(edit rng), any_move(edit rng)] }
  })

  Draft { ..draft_of([piece_of("slit", outline, keys)]), rules }
}

test "a slit can stay closed when its legs have points at different places" (seed: u64) {
  var rng = random.new(seed)
  pattern = compile(any_slit(edit rng))
  expect pattern.size("S") succeeds
  expect pattern.size("L") succeeds
}

test "a slit's legs can't pass through each other, wherever their points are" (seed: u64) {
  var rng = random.new(seed), draft = any_slit(edit rng)
  draft.rules.push(even_rule("through", "hip", 300 + rng.below(1 << rng.below(14)), 0))
  draft.pieces[0].keys[1].rules.push("through")
  expect compile(draft).size("L") fails :crosses_itself(_)
  expect compile(draft).size("S") succeeds
}

test "a doubled tip can part with its slit's legs, unless they pass through each other" (
  seed: u64,
) {
  var rng = random.new(seed), draft = any_slit(edit rng)
  edit drawn = draft.pieces[0]
  tip = drawn.keys[2].point
  drawn.outline.insert(tip, drawn.outline[tip])
  for edit later in drawn.keys[2..] { later.point += 1 }

  // The left leg moves as a whole, and takes the first of the tip's two points with it.
  drawn.keys[1].rules.push("through")
  drawn.keys.push(key(tip, ["tip", "through"]))
  draft.rules.push(even_rule("through", "hip", 300 + rng.below(1 << rng.below(14)), 0))
  expect compile(draft).size("S") succeeds
  expect compile(draft).size("L") fails :crosses_itself(_)
}

test "however a slit's points move, no size comes back with cloth that's doubled" (seed: u64) {
  var rng = random.new(seed), draft = any_slit(edit rng)
  count = draft.pieces[0].outline.size
  for point in 2..count - 4 {
    if rng.below(4) != 0 or draft.pieces[0].keys.any(found => found.point == point) { continue }
    draft.rules.push(even_rule("{point}", "hip", rng.below(2001) - 1000, rng.below(2001) - 1000))
    draft.pieces[0].keys.push(key(point, ["{point}", "mouth"]))
  }

  // The slit slides as a whole, so that only those points bend it.
  draft.rules[1].steps = draft.rules[0].steps

  for size in ["S", "L"] {
    garment = compile(draft).size(size) catch _ { continue }
    outline = garment.pieces[0].outline
    for _ in 0..200 {
      // A place within a millimeter of one of the slit's steps.
      start = 1 + rng.below(count - 5)
      (from, to, share) = (outline[start], outline[start + 1], rng.float().powi(1 + rng.below(3)))
      x = F64(from.x) + share * F64(to.x - from.x) + F64(rng.below(2001) - 1000)
      y = F64(from.y) + share * F64(to.y - from.y) + F64(rng.below(2001) - 1000)
      if plain_layers(outline, x, y) is some(layers) { expect layers == 0 or layers == 1 }
    }
  }
}

// How far it is from where an arm starts to its tip. Its angle is in units of 5 degrees.
fn reach(angle: Int, length: Int) -> (Int, Int) {
  radians = F64(5 * angle).to_radians()
  (whole(F64(length) * radians.cos()), whole(F64(length) * radians.sin()))
}

// The points along one leg of an arm, from its start. Some legs have one every 0.1 mm or less.
fn any_leg(edit rng: Rng, start: (Int, Int), tip: (Int, Int)) -> List<(Int, Int)> {
  is_fine = rng.below(4) == 0
  count = 200 + rng.below(200)
  shares = if is_fine {
    List.filled_by(count + 1, at => 10_000 * at / count)
  } else {
    any_shares(edit rng)
  }

  shares.map(share => (start.0 + tip.0 * share / 10_000, start.1 + tip.1 * share / 10_000))
}

test "slits that fan out from one point are refused just when they change their order" (seed: u64) {
  // They start at the hem, or at the end of a stem. `left` and `right` are the angles of those.
  var rng = random.new(seed)
  (stem, left, right) = if rng.below(2) == 0 { (0, 36, 0) } else { (40_000, 54, -18) }
  drawn = List
    .filled_by(1 + rng.below(3), _ => right + 1 + rng.below(left - right - 1))
    .sorted_by(angle => -angle)
  graded = drawn.map(angle => angle + rng.below(25) - 12)
  order = [left][..] + graded + [right]
  if Set.of(drawn).size < drawn.size or Set.of(order).size < order.size { return }

  start = (50_000, stem)
  var outline: List<(Int, Int)> = [(0, 0), (50_000, 0), start]
  var keys = copy [key(0), key(2)][..], rules = List<Rule>()
  for arm, angle in drawn {
    length = 10_000 + rng.below(10_000)
    (from, to) = (reach(angle, length), reach(graded[arm], length))
    rules.push(even_rule("{arm}", "hip", to.0 - from.0, to.1 - from.1))
    outline.extend(any_leg(edit rng, start, from)[1..])
    keys.push(key(outline.size - 1, ["{arm}"]))
    outline.extend(any_leg(edit rng, start, from).reversed()[1..])
    keys.push(key(outline.size - 1))
  }

  outline.extend([(50_000, 0), (100_000, 0), (100_000, 100_000), (0, 100_000)])
  pattern = compile(Draft { ..draft_of([piece_of("fan", outline, keys)]), rules })
  if order.reversed().is_sorted() {
    expect pattern.size("L") succeeds
  } else {
    expect pattern.size("L") fails :crosses_itself(_)
  }
}

test "an arm of a fork can swing when it has a point just short of the fork" {
  fork = (50_000, 40_000)
  left = [(49_920, 40_080), (49_840, 40_160), (40_000, 50_000), (49_920, 40_080), fork]
  rest = [(60_000, 35_000), fork, (50_000, 0), (100_000, 0), (100_000, 100_000), (0, 100_000)]
  outline = [(0, 0), (50_000, 0), fork][..] + left + rest
  drawn = piece_of("fork", outline, [key(2), key(5, ["down"]), key(7)])
  expect compile(Draft { ..draft_of([drawn]), rules: [even_rule("down", "hip", 0, -5000)] })
    .size("L") succeeds
}

// A generated panel was once refused for this.
test "a long chord can come to touch the short ones that were drawn standing off from it" {
  gaps = [0, 150, 200, 250, 300, 250, 200, 150, 0]
  leg = List.filled_by(gaps.size, step => (50_000 + gaps[step], 45_000 - 5000 * step))
  rest = [(50_000, 0), (100_000, 0), (100_000, 100_000), (0, 100_000)]
  outline = [(0, 0), (50_000, 0), (50_000, 50_000)][..] + leg + rest
  drawn = piece_of("slit", outline, [key(0), key(6), key(7, ["in"]), key(8)])
  expect compile(Draft { ..draft_of([drawn]), rules: [even_rule("in", "hip", -310, 0)] })
    .size("L") succeeds
}

// An outline with a slit from (500, 0) to (500, 500), and then the given points, all in tenths of a
// millimeter. In L, one point moves by 50 of those.
fn slit_and(rest: [(Int, Int)], moving: Size, rule: Str) -> Draft {
  outline = [(0, 0), (500, 0), (500, 200), (500, 500), (500, 220), (500, 0)][..] + rest
  keys =
    List.filled_by(outline.size, point => key(point, if point == moving { [rule] } else { [] }))
  scaled = outline.map(((x, y)) => (100 * x, 100 * y))
  rules: List<Rule> = [even_rule("up", "hip", 0, 5000), even_rule("left", "hip", -5000, 0)]
  Draft { ..draft_of([piece_of("slit", scaled, keys)]), rules }
}

test "a point on one leg can slide past a point on the other" {
  expect compile(slit_and([(900, 0), (900, 900), (0, 900)], 2, "up")).size(each("S", "L")) succeeds
}

test "a slit can't run out through the far edge" {
  pattern = compile(slit_and([(900, 0), (900, 540), (0, 540)], 3, "up"))
  expect pattern.size("L") fails :crosses_itself(_)
  expect pattern.size("S") succeeds
}

test "nor through a finely drawn edge, though merging its near repeats shifts both of its legs" {
  legs = [(49_910, 0), (50_000, 0), (50_000, 50_000), (49_910, 50_000), (50_000, 0)]
  start = 51_000 + 15 * each(0..7)
  far = List.filled_by(20, step => (start - 105 * step, 54_000))
  outline = [(0, 0)][..] + legs + [(90_000, 0), (90_000, 54_000)] + far + [(0, 54_000)]
  drawn = piece_of("slit", outline, [key(2), key(3, ["up"]), key(4, ["up"]), key(5)])
  pattern = compile(Draft { ..draft_of([drawn]), rules: [even_rule("up", "hip", 0, 45_000)] })
  expect pattern.size("L") fails :crosses_itself(_)
  expect pattern.size("S") succeeds
}

test "a slit can't run into another one" {
  rest = [(900, 0), (900, 400), (530, 400), (900, 400), (900, 900), (0, 900)]
  pattern = compile(slit_and(rest, 8, "left"))
  expect pattern.size("L") fails :crosses_itself(_)
  expect pattern.size("S") succeeds
}

test "two slits in one hem can't cross" {
  rest = [(530, 0), (530, 400), (530, 0), (900, 0), (900, 900), (0, 900)]
  pattern = compile(slit_and(rest, 7, "left"))
  expect pattern.size("L") fails :crosses_itself(_)
  expect pattern.size("S") succeeds
}

test "two slits in one line can't meet tip to tip" {
  rest = [(900, 0), (900, 900), (500, 900), (500, 530), (500, 900), (0, 900)]
  pattern = compile(slit_and(rest, 3, "up"))
  expect pattern.size("L") fails :crosses_itself(_)
  expect pattern.size("S") succeeds
}

test "a dart isn't a slit just because its legs have points near its tip" {
  left = [(0, 0), (45_000, 0), (49_970, 49_700), (50_000, 50_000)]
  right = [(50_030, 49_700), (55_000, 0), (90_000, 0), (90_000, 90_000), (0, 90_000)]
  drawn = piece_of("dart", left[..] + right, [key(0), key(1, ["close"]), key(3), key(6)])
  draft = Draft { ..draft_of([drawn]), rules: [even_rule("close", "hip", 10_000, 0)] }
  expect compile(draft).size("L") fails :crosses_itself(_)
  expect compile(draft).blend(Fit { size: "M", toward_next: 900 }, []) succeeds
}

test "legs that were drawn within 0.1 mm can close up, and ones that were further apart can't" {
  gap = each(100, 101)
  slot = [(50_000, 0), (50_000, 50_000), (50_000 + gap, 50_000), (50_000 + gap, 0)]
  outline = [(0, 0)][..] + slot + [(90_000, 0), (90_000, 90_000), (0, 90_000)]
  drawn = piece_of("slot", outline, [key(0), key(1, ["close"]), key(2), key(5)])
  pattern = compile(Draft { ..draft_of([drawn]), rules: [even_rule("close", "hip", gap, 0)] })
  if gap == 100 {
    expect pattern.size("L") succeeds
  } else {
    expect pattern.size("L") fails :crosses_itself(_)
  }
}

test "a leg can come to touch another that was drawn a little to one side of it" {
  left = [(0, 0), (50_000, 0), (50_000, 20_000), (50_000, 40_000), (50_025, 50_000)]
  right = [(50_050, 45_000), (50_050, 10_000), (50_050, 0), (90_000, 0), (90_000, 90_000)]
  drawn = piece_of("slot", left[..] + right + [(0, 90_000)], [key(1), key(2, ["close"]), key(3)])
  draft = Draft { ..draft_of([drawn]), rules: [even_rule("close", "hip", 60, 0)] }
  expect compile(draft).size("L") succeeds
}
