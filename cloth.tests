import ./helpers/samples { points }

test "a step's samples find an overlap near either end, if it's as long as it is far from that" {
  // A finger of cloth comes round from below, and lies over the hem from `left` to `right`.
  (distance, is_at_start) = (each(100, 1000, 20_000), each(true, false))
  left = if is_at_start { distance } else { 100_000 - 2 * distance - 100 }
  right = left + distance + 100
  finger = [(100_000, -5000), (right, -5000), (right, 1000), (left, 1000), (left, -9000)]
  rest = [(110_000, -9000), (110_000, 50_000), (0, 50_000)]
  tree = StepTree.new(points([(0, 0), (100_000, 0)][..] + finger + rest))
  expect Cloth { tree, winding: 1 }.has_bad_patch(0, 90.0, :all_along)
}
