// A slit's own two legs. They can open, stay closed or slide along each other, but they can't pass
// through each other by much more than they were drawn to.

import random { Rng }
import /geometry { Move, Point }
import /grading { Draft, compile }
import /growth { Rule }
import /helpers/plain { plain_winding, stays_away }
import /helpers/samples { any_shares, draft_of, even_rule, key, piece_of }
import /helpers/shapes { slit_followed_by, square_with_hem }
import /helpers/sketches {
  each_direction, each_listing, expect_only_l_runs_into_itself, moved, outline_in, partway, plus,
  sketch, spot_of,
}

const slit = [(50.0, 0.0), (50.0, 50.0), (50.0, 0.0)]

test "a slit can open, but its legs can't pass through each other" {
  draft = each_direction(moved(square_with_hem(slit), [1], each(10.0, 0.15), 0))
  expect_only_l_runs_into_itself(draft)
}

test "legs that pass through each other are refused whichever way the hem tilts" {
  expect outline_in(
    "L",
    moved(square_with_hem(slit), [1], 10, each(-1.0, 1.0)),
  ) fails :crosses_itself(_)
}

test "a slit's legs can overlap by less than can be cut" {
  expect outline_in("L", moved(square_with_hem(slit), [1], 0.1, 0)) succeeds
}

test "a slit's legs can't pass through each other halfway up" {
  cut = [(50.0, 0.0), (50.0, 20.0), (50.0, 50.0), (50.0, 20.0), (50.0, 0.0)]
  draft = moved(square_with_hem(cut), [2], 0.15, 0)
  expect_only_l_runs_into_itself(draft)
}

test "a slit is refused if its legs cross at their middles" {
  cut = [(50.0, 0.0), (50.0, 50.0), (51.0, 50.0), (50.0, 0.0)]
  expect outline_in("L", moved(square_with_hem(cut), [1], 1, 0)) fails :crosses_itself(_)
}

test "a slit that bends just before its tip can still open" {
  hook = [(50.0, 20.0), (50.5, 20.0), (50.0, 20.0)]
  cut = [(50.0, 0.0), (50.0, 18.5)][..] + hook + [(50.0, 17.0), (50.0, 0.0)]
  expect outline_in("L", each_direction(moved(square_with_hem(cut), [6, 7], 1, 0))) succeeds
  expect outline_in("L", each_direction(moved(square_with_hem(cut), [1, 2], -1, 0))) succeeds
}

test "a slit whose tip is a doubled point can open into a slot" {
  // On a slant, the point partway down the right leg is rounded to one side or the other.
  tip = (60.0, 30.0)
  cut = [(50.0, 0.0), tip, tip, (each(53.333, 53.334), 10.0), (50.0, 0.0)]
  expect outline_in("L", moved(square_with_hem(cut), [1, 2], -3, 0)) succeeds
}

test "an overlap that was drawn can stay, but can't grow far" {
  cut = [(50.5, 0.0), (50.0, 50.0), (50.0, 0.0)]
  expect outline_in(each("S", "M", "L"), moved(square_with_hem(cut), [1], 0.3, 0)) succeeds
  expect outline_in("L", moved(square_with_hem(cut), [1], 1.6, 0)) fails :crosses_itself(_)
}

test "an overlap that was drawn can open out, or stay while an edge before it shrinks to nothing" {
  cut = [(40.0, 0.0), (45.0, 0.0), (50.5, 0.0), (50.0, 50.0), (50.0, 0.0)]
  expect outline_in("L", moved(square_with_hem(cut), [3], -1.6, 0)) succeeds

  // A second slit stays closed, so that the piece is still checked for flipped corners.
  second = [(70.0, 0.0), (70.0, 50.0), (70.0, 0.0)]
  expect outline_in("L", moved(square_with_hem(cut[..] + second), [3], -1.6, 0)) succeeds
  expect outline_in("L", each_direction(moved(square_with_hem(cut), [1], 5, 0))) succeeds
}

test "a leg that was drawn standing off near the tip can come to touch the other" {
  cut = [(50.0, 0.0), (50.0, 50.0), (50.3, 45.0), (50.0, 40.0), (50.0, 0.0)]
  expect outline_in("L", moved(square_with_hem(cut), [3], -0.31, 0)) succeeds
}

// A 90 mm square with a slit up from its hem. One leg is a single step, and the other has points
// that stand off from it by these gaps, 5 mm apart. The middle one, point 7, moves by `shift`.
fn chord_and_leg(gaps: [F64; 9], shift: F64) -> Draft {
  leg = List.filled_by(gaps.size, step => (50.0 + gaps[step], 45.0 - 5.0 * F64(step)))
  rest = [(50.0, 0.0), (90.0, 0.0), (90.0, 90.0), (0.0, 90.0)]
  moved(sketch([(0.0, 0.0), (50.0, 0.0), (50.0, 50.0)][..] + leg + rest), [7], shift, 0)
}

test "an overlap that only shows beside one step is found, wherever the outline starts" {
  expect_only_l_runs_into_itself(
    each_listing(chord_and_leg([0, 0, 0, -0.02, -0.02, -0.02, 0, 0, 0], -0.1))
  )
}

test "a leg that stands off a chord can come to touch it, wherever the outline starts" {
  draft = chord_and_leg([0, 0.15, 0.2, 0.25, 0.3, 0.25, 0.2, 0.15, 0], -0.31)
  expect compile(each_listing(draft)).size("L") succeeds
}

fn any_move(edit rng: Rng) -> Move {
  Move { x: rng.below(8001) - 4000, y: rng.below(8001) - 4000 }
}

// A 100 mm square with a straight slit up from its hem, whose legs have their own points.
fn any_slit(edit rng: Rng) -> Draft {
  lean = if rng.below(3) == 0 { 0 } else { rng.below(60_001) - 30_000 }
  up = any_shares(edit rng).map(share => (50_000 + lean * share / 10_000, 5 * share))
  down = any_shares(edit rng).map(share => (50_000 + lean * share / 10_000, 5 * share)).reversed()
  outline = [(0, 0)][..] + up + down[1..] + [(100_000, 0), (100_000, 100_000), (0, 100_000)]

  (tip, end) = (up.size, up.size + down.size - 1)
  keys = [key(0), key(1, ["mouth"]), key(tip, ["tip"]), key(end, ["mouth"]), key(end + 1)]
  rules = ["mouth", "tip"][..].map(name => {
    Rule { name, zone: "hip", steps: [any_move(edit rng), any_move(edit rng)] }
  })

  Draft { ..draft_of([piece_of("slit", outline, keys)]), rules }
}

test "a slit can stay closed when its legs have points at different places" (seed: u64) {
  var rng = random.new(seed)
  pattern = compile(any_slit(edit rng))
  expect pattern.size("S") succeeds
  expect pattern.size("L") succeeds
}

test "a slit's legs can't pass through each other, wherever their points are" (seed: u64) {
  var rng = random.new(seed), draft = any_slit(edit rng)
  draft.rules.push(even_rule("through", "hip", 300 + rng.below(1 << rng.below(14)), 0))
  draft.pieces[0].keys[1].rules.push("through")
  expect compile(draft).size("L") fails :crosses_itself(_)
  expect compile(draft).size("S") succeeds
}

test "a doubled tip can part with its slit's legs, unless they pass through each other" (
  seed: u64,
) {
  var rng = random.new(seed), draft = any_slit(edit rng)
  edit drawn = draft.pieces[0]
  tip = drawn.keys[2].point
  drawn.outline.insert(tip, drawn.outline[tip])
  for edit later in drawn.keys[2..] { later.point += 1 }

  // The left leg moves as a whole, and takes the first of the tip's two points with it.
  drawn.keys[1].rules.push("through")
  drawn.keys.push(key(tip, ["tip", "through"]))
  draft.rules.push(even_rule("through", "hip", 300 + rng.below(1 << rng.below(14)), 0))
  expect compile(draft).size("S") succeeds
  expect compile(draft).size("L") fails :crosses_itself(_)
}

test "however a slit's points move, no size comes back with cloth that's doubled" (seed: u64) {
  var rng = random.new(seed), draft = any_slit(edit rng)
  count = draft.pieces[0].outline.size
  for point in 2..count - 4 {
    if rng.below(4) != 0 or draft.pieces[0].keys.any(found => found.point == point) { continue }
    draft.rules.push(even_rule("{point}", "hip", rng.below(2001) - 1000, rng.below(2001) - 1000))
    draft.pieces[0].keys.push(key(point, ["{point}", "mouth"]))
  }

  // The slit slides as a whole, so that only those points bend it.
  draft.rules[1].steps = draft.rules[0].steps

  for size in ["S", "L"] {
    garment = compile(draft).size(size) catch _ { continue }
    outline = garment.pieces[0].outline.map(spot_of)
    for _ in 0..200 {
      // A place within a millimeter of one of the slit's steps.
      start = 1 + rng.below(count - 5)
      (from, to, share) = (outline[start], outline[start + 1], rng.float().powi(1 + rng.below(3)))
      (x, y) = spot_of(Point { x: rng.below(2001) - 1000, y: rng.below(2001) - 1000 })
      spot = plus(partway(from, to, share), x, y)
      if stays_away(outline, spot, 0.15) { expect plain_winding(outline, spot) is 0 | 1 }
    }
  }
}

// A generated panel was once refused for this.
test "a long chord can come to touch the short ones that were drawn standing off from it" {
  gaps = [0.0, 0.15, 0.2, 0.25, 0.3, 0.25, 0.2, 0.15, 0.0]
  leg = List.filled_by(gaps.size, step => (50.0 + gaps[step], 45.0 - 5.0 * F64(step)))
  rest = [(50.0, 0.0), (100.0, 0.0), (100.0, 100.0), (0.0, 100.0)]
  outline = [(0.0, 0.0), (50.0, 0.0), (50.0, 50.0)][..] + leg + rest
  expect outline_in("L", moved(sketch(outline, [0, 6, 7, 8]), [7], -0.31, 0)) succeeds
}

test "a point on one leg can slide past a point on the other" {
  draft = moved(slit_followed_by([(90, 0), (90, 90), (0, 90)]), [2], 0, 5)
  expect outline_in(each("S", "L"), draft) succeeds
}

// A slot this wide, whose mouth closes in L.
fn closing_slot(gap: F64) -> Draft {
  slot = [(50.0, 0.0), (50.0, 50.0), (50.0 + gap, 50.0), (50.0 + gap, 0.0)]
  outline = [(0.0, 0.0)][..] + slot + [(90.0, 0.0), (90.0, 90.0), (0.0, 90.0)]
  moved(sketch(outline, [0, 1, 2, 5]), [1], gap, 0)
}

test "legs that were drawn within 0.1 mm can close up, and ones that were further apart can't" {
  expect outline_in("L", closing_slot(0.1)) succeeds
  expect outline_in("L", closing_slot(0.101)) fails :crosses_itself(_)
}

test "a leg can come to touch another that was drawn a little to one side of it" {
  left = [(0.0, 0.0), (50.0, 0.0), (50.0, 20.0), (50.0, 40.0), (50.025, 50.0)]
  right = [(50.05, 45.0), (50.05, 10.0), (50.05, 0.0), (90.0, 0.0), (90.0, 90.0), (0.0, 90.0)]
  expect outline_in("L", moved(sketch(left[..] + right, [1, 2, 3]), [2], 0.06, 0)) succeeds
}
