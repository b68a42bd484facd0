import ./helpers/samples { points, riding }

const square = points([(0, 0), (1000, 0), (1000, 1000), (0, 1000)])

test "a fold is found in the step from the last point to the first" {
  expect find_fold(square, points([(0, 0), (1000, 0), (1000, 1000), (0, -1)])) == 3
}

test "a step can turn as far as a right angle" {
  expect find_fold(square, points([(0, 0), (1000, 0), (2000, 0), (0, 1000)])) is none
  expect find_fold(square, points([(0, 0), (1000, 0), (2000, -1), (0, 1000)])) == 1
}

test "the last mark can't land on the first" {
  graded = points([(0, 0), (1000, 0), (1000, 1000), (0, 0)])
  expect find_marks_that_meet(square, riding(graded, [0, 1, 3])) == 3
  expect find_marks_that_meet(square, riding(graded, [1, 3])) is none
}
