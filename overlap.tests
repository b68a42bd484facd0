import ./helpers/samples { points }
import ./helpers/shapes { square_with_hem }
import ./helpers/sketches { each_direction, expect_only_l_runs_into_itself, moved, outline_in }

const slit = [(50.0, 0.0), (50.0, 50.0), (50.0, 0.0)]

test "a slit can open, but its legs can't pass through each other" {
  draft = each_direction(moved(square_with_hem(slit), [1], each(10.0, 0.15), 0))
  expect_only_l_runs_into_itself(draft)
}

test "legs that pass through each other are refused whichever way the hem tilts" {
  expect outline_in(
    "L",
    moved(square_with_hem(slit), [1], 10, each(-1.0, 1.0)),
  ) fails :crosses_itself(_)
}

test "legs can overlap by less than can be cut" {
  expect outline_in("L", moved(square_with_hem(slit), [1], 0.1, 0)) succeeds
}

test "legs can't pass through each other halfway up" {
  cut = [(50.0, 0.0), (50.0, 20.0), (50.0, 50.0), (50.0, 20.0), (50.0, 0.0)]
  draft = moved(square_with_hem(cut), [2], 0.15, 0)
  expect_only_l_runs_into_itself(draft)
}

test "legs that cross at their middles are refused" {
  cut = [(50.0, 0.0), (50.0, 50.0), (51.0, 50.0), (50.0, 0.0)]
  expect outline_in("L", moved(square_with_hem(cut), [1], 1, 0)) fails :crosses_itself(_)
}

test "a spike of no width can widen, but can't turn inside out" {
  draft = moved(square_with_hem([(50.0, 0.0), (50.0, -50.0), (50.0, 0.0)]), [1], 10, 0)
  expect_only_l_runs_into_itself(draft)
}

test "a dart at the end of a slit can't turn inside out, though its ends stay closed" {
  // The legs part so gently that the steps which touch are within 0.1 mm of each other.
  left = [(50.0, 0.0), (50.0, 9.0), (49.99, 10.0), (49.0, 30.0), (49.99, 49.0)]
  right = [(50.0, 50.0), (50.0, 49.5), (50.0, 9.5), (50.0, 9.0), (50.0, 0.0)]
  draft = moved(moved(square_with_hem(left[..] + right), [3, 5], 0.02, 0), [4], 2, 0)
  expect_only_l_runs_into_itself(draft)
}

test "the arms of a forked slit can spread, but can't trade places" {
  arms = [(45.0, 50.0), (50.0, 40.0), (55.0, 50.0)]
  cut = [(50.0, 0.0), (50.0, 40.0)][..] + arms + [(50.0, 40.0), (50.0, 0.0)]
  draft = each_direction(moved(square_with_hem(cut), [3], 15, 0))
  expect_only_l_runs_into_itself(draft)
}

test "a slit that bends just before its tip can still open" {
  hook = [(50.0, 20.0), (50.5, 20.0), (50.0, 20.0)]
  cut = [(50.0, 0.0), (50.0, 18.5)][..] + hook + [(50.0, 17.0), (50.0, 0.0)]
  expect outline_in("L", each_direction(moved(square_with_hem(cut), [6, 7], 1, 0))) succeeds
  expect outline_in("L", each_direction(moved(square_with_hem(cut), [1, 2], -1, 0))) succeeds
}

test "a slit whose tip is a doubled point can open into a slot" {
  // On a slant, the point partway down the right leg is rounded to one side or the other.
  tip = (60.0, 30.0)
  cut = [(50.0, 0.0), tip, tip, (each(53.333, 53.334), 10.0), (50.0, 0.0)]
  expect outline_in("L", moved(square_with_hem(cut), [1, 2], -3, 0)) succeeds
}

test "an overlap that was drawn can stay, but can't grow far" {
  cut = [(50.5, 0.0), (50.0, 50.0), (50.0, 0.0)]
  expect outline_in(each("S", "M", "L"), moved(square_with_hem(cut), [1], 0.3, 0)) succeeds
  expect outline_in("L", moved(square_with_hem(cut), [1], 1.6, 0)) fails :crosses_itself(_)
}

test "it can also open out, or stay while an edge before it shrinks to nothing" {
  cut = [(40.0, 0.0), (45.0, 0.0), (50.5, 0.0), (50.0, 50.0), (50.0, 0.0)]
  expect outline_in("L", moved(square_with_hem(cut), [3], -1.6, 0)) succeeds

  // A second slit stays closed, so that the piece is still checked for flipped corners.
  second = [(70.0, 0.0), (70.0, 50.0), (70.0, 0.0)]
  expect outline_in("L", moved(square_with_hem(cut[..] + second), [3], -1.6, 0)) succeeds
  expect outline_in("L", each_direction(moved(square_with_hem(cut), [1], 5, 0))) succeeds
}

test "a leg that was drawn standing off near the tip can come to touch the other" {
  cut = [(50.0, 0.0), (50.0, 50.0), (50.3, 45.0), (50.0, 40.0), (50.0, 0.0)]
  expect outline_in("L", moved(square_with_hem(cut), [3], -0.31, 0)) succeeds
}

test "a step's samples find an overlap near either end, if it's as long as it is far from that" {
  // A finger of cloth comes round from below, and lies over the hem from `left` to `right`.
  (distance, is_at_start) = (each(100, 1000, 20_000), each(true, false))
  left = if is_at_start { distance } else { 100_000 - 2 * distance - 100 }
  right = left + distance + 100
  finger = [(100_000, -5000), (right, -5000), (right, 1000), (left, 1000), (left, -9000)]
  rest = [(110_000, -9000), (110_000, 50_000), (0, 50_000)]
  tree = StepTree.new(points([(0, 0), (100_000, 0)][..] + finger + rest))
  expect Cloth { tree, winding: 1 }.has_bad_patch(0, 90.0, true)
}
