import ./samples { points }

const square = points([(0, 0), (10, 0), (10, 10), (0, 10)])

test "the step from the last point to the first can fold too" {
  expect find_fold(square, points([(0, 0), (10, 0), (10, 10), (0, -1)])) == 3
}

test "a step can turn as far as a right angle" {
  expect find_fold(square, points([(0, 0), (10, 0), (20, 0), (0, 10)])) is none
  expect find_fold(square, points([(0, 0), (10, 0), (20, -1), (0, 10)])) == 1
}

test "the last mark and the first are neighbors" {
  graded = points([(0, 0), (10, 0), (10, 10), (0, 0)])
  expect find_merged(square, graded, [0, 1, 3]) == 3
  expect find_merged(square, graded, [1, 3]) is none
}
