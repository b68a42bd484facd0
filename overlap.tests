import ./grading { Draft, compile }
import ./growth { Rule }
import ./helpers/samples { draft_of, even_rule, key, piece_of, points }
import ./problem { Place }

// A 100 mm square with this run of points between the two halves of its hem. Every point is a key,
// and those at `moving` in the run move by `move` in L, and the other way in S.
fn cut(run: [(Int, Int)], moving: [Size], move: (Int, Int), is_backward: Bool = false) -> Draft {
  var outline: List<(Int, Int)> = [(0, 0)]
  outline.extend(run)
  outline.extend([(100_000, 0), (100_000, 100_000), (0, 100_000)])
  var moves = List.filled_by(outline.size, point => moving.any(at => at + 1 == point))
  if is_backward {
    outline.reverse()
    moves.reverse()
  }

  keys = List.filled_by(outline.size, point => {
    if moves[point] { key(point, ["move"]) } else { key(point) }
  })

  rules: List<Rule> = [even_rule("move", "hip", move.0, move.1)]
  Draft { ..draft_of([piece_of("cut", outline, keys)]), rules }
}

const slit = [(50_000, 0), (50_000, 50_000), (50_000, 0)]

test "a slit can open, but its legs can't pass through each other" {
  pattern = compile(cut(slit, [0], (each(10_000, 150), 0), each(false, true)))
  expect pattern.size("L") fails :crosses_itself(Place { piece: "cut", .. })
  expect pattern.size("S") succeeds
}

test "legs that pass through each other are refused whichever way the hem tilts" {
  expect compile(cut(slit, [0], (10_000, each(-1000, 1000)))).size("L") fails :crosses_itself(_)
}

test "legs can overlap by less than can be cut" {
  expect compile(cut(slit, [0], (100, 0))).size("L") succeeds
}

test "legs can't pass through each other halfway up" {
  run = [(50_000, 0), (50_000, 20_000), (50_000, 50_000), (50_000, 20_000), (50_000, 0)]
  pattern = compile(cut(run, [1], (150, 0)))
  expect pattern.size("L") fails :crosses_itself(_)
  expect pattern.size("S") succeeds
}

test "legs that cross at their middles are refused" {
  run = [(50_000, 0), (50_000, 50_000), (51_000, 50_000), (50_000, 0)]
  expect compile(cut(run, [0], (1000, 0))).size("L") fails :crosses_itself(_)
}

test "a spike of no width can widen, but can't turn inside out" {
  pattern = compile(cut([(50_000, 0), (50_000, -50_000), (50_000, 0)], [0], (10_000, 0)))
  expect pattern.size("L") fails :crosses_itself(_)
  expect pattern.size("S") succeeds
}

test "a dart at the end of a slit can't turn inside out, though its ends stay closed" {
  // The legs part so gently that the steps which touch are within 0.1 mm of each other.
  left = [(50_000, 0), (50_000, 9000), (49_990, 10_000), (49_000, 30_000), (49_990, 49_000)]
  right = [(50_000, 50_000), (50_000, 49_500), (50_000, 9500), (50_000, 9000), (50_000, 0)]
  var draft = cut(left[..] + right, [2, 4], (20, 0))
  draft.rules.push(even_rule("far", "hip", 2000, 0))
  draft.pieces[0].keys[4] = key(4, ["far"])
  expect compile(draft).size("L") fails :crosses_itself(_)
  expect compile(draft).size("S") succeeds
}

test "the arms of a forked slit can spread, but can't trade places" {
  arms = [(45_000, 50_000), (50_000, 40_000), (55_000, 50_000)]
  run = [(50_000, 0), (50_000, 40_000)][..] + arms + [(50_000, 40_000), (50_000, 0)]
  pattern = compile(cut(run, [2], (15_000, 0), each(false, true)))
  expect pattern.size("L") fails :crosses_itself(_)
  expect pattern.size("S") succeeds
}

test "a slit can't swing out through the edge that it was cut from" {
  gap = each(0, 1, 50, 100)
  pattern = compile(cut([(50_000, 0), (80_000, 5000), (50_000 + gap, 0)], [1], (0, -10_000)))
  expect pattern.size("L") fails :crosses_itself(_)
  expect pattern.size("S") succeeds
}

test "a slit that bends just before its tip can still open" {
  hook = [(50_000, 20_000), (50_500, 20_000), (50_000, 20_000)]
  run = [(50_000, 0), (50_000, 18_500)][..] + hook + [(50_000, 17_000), (50_000, 0)]
  expect compile(cut(run, [5, 6], (1000, 0), each(false, true))).size("L") succeeds
  expect compile(cut(run, [0, 1], (-1000, 0), each(false, true))).size("L") succeeds
}

test "a slit whose tip is a doubled point can open into a slot" {
  // On a slant, the point partway down the right leg is rounded to one side or the other.
  tip = (60_000, 30_000)
  run = [(50_000, 0), tip, tip, (each(53_333, 53_334), 10_000), (50_000, 0)]
  expect compile(cut(run, [0, 1], (-3000, 0))).size("L") succeeds
}

test "a step's samples find an overlap near either end, if it's as long as it is far from that" {
  // A finger of cloth comes round from below, and lies over the hem from `left` to `right`.
  (distance, is_at_start) = (each(100, 1000, 20_000), each(true, false))
  left = if is_at_start { distance } else { 100_000 - 2 * distance - 100 }
  right = left + distance + 100
  finger = [(100_000, -5000), (right, -5000), (right, 1000), (left, 1000), (left, -9000)]
  rest = [(110_000, -9000), (110_000, 50_000), (0, 50_000)]
  tree = StepTree.new(points([(0, 0), (100_000, 0)][..] + finger + rest))
  expect Cloth { tree, winding: 1 }.has_bad_patch(0, 90.0, true)
}

test "an overlap that was drawn can stay, but can't grow far" {
  run = [(50_500, 0), (50_000, 50_000), (50_000, 0)]
  expect compile(cut(run, [0], (300, 0))).size(each("S", "M", "L")) succeeds
  expect compile(cut(run, [0], (1600, 0))).size("L") fails :crosses_itself(_)
}

test "it can also open out, or stay while an edge before it shrinks to nothing" {
  run = [(40_000, 0), (45_000, 0), (50_500, 0), (50_000, 50_000), (50_000, 0)]
  expect compile(cut(run, [2], (-1600, 0))).size("L") succeeds

  // A second slit stays closed, so that the piece is still checked for flipped corners.
  second = [(70_000, 0), (70_000, 50_000), (70_000, 0)]
  expect compile(cut(run[..] + second, [2], (-1600, 0))).size("L") succeeds
  expect compile(cut(run, [0], (5000, 0), each(false, true))).size("L") succeeds
}

test "a leg that was drawn standing off near the tip can come to touch the other" {
  run = [(50_000, 0), (50_000, 50_000), (50_300, 45_000), (50_000, 40_000), (50_000, 0)]
  expect compile(cut(run, [2], (-310, 0))).size("L") succeeds
}
