// Lengths, worked out from the squares of an outline's steps.

import ./geometry { Square }

const nanometers_per_micrometer = 1000

// Returns a step's length in nanometers, rounded down.
pub fn nanometers_down(square: Square) -> Int {
  target = in_square_nanometers(square)

  // The float is only a first guess, which the loops make exact.
  guess = F64(square).sqrt() * F64(nanometers_per_micrometer)
  var root = guess.to_int_clamped(0, 3_000_000_000_000)
  while i128(root) * root > target { root -= 1 }
  while i128(root + 1) * (root + 1) <= target { root += 1 }
  root
}

// Returns a step's length in nanometers, rounded up.
fn nanometers_up(square: Square) -> Int {
  root = nanometers_down(square)
  if i128(root) * root == in_square_nanometers(square) { root } else { root + 1 }
}

fn in_square_nanometers(square: Square) -> i128 {
  i128(square) * nanometers_per_micrometer * nanometers_per_micrometer
}

// The true length of some steps is between these two.
fn at_least(steps: [Square]) -> i128 { steps.sum(step => i128(nanometers_down(step))) }
fn at_most(steps: [Square]) -> i128 { steps.sum(step => i128(nanometers_up(step))) }

// Returns the length of some steps in whole micrometers, to show to a person.
pub fn micrometers(steps: [Square]) -> Int {
  Int(
    (at_least(steps) + at_most(steps)).div_round(2 * nanometers_per_micrometer, :half_up) else never
  )
}

// Whether two lengths differ by more than an allowance, in micrometers. A length is a sum of square
// roots, so it's seldom known exactly, and a difference that's too close to call counts as too
// much.
pub fn differ_by_more(first: [Square], second: [Square], allowance: Size) -> Bool {
  // Steps that both have cancel exactly, so twin edges match even with no allowance.
  (only_first, only_second) = without_shared(first.sorted(), second.sorted())
  limit = i128(allowance) * nanometers_per_micrometer
  at_most(only_first) - at_least(only_second) > limit
    or at_most(only_second) - at_least(only_first) > limit
}

// Returns what's left of two sorted lists once their equal items have been paired off.
fn without_shared(first: [Square], second: [Square]) -> (List<Square>, List<Square>) {
  var only_first = List<Square>(), only_second = List<Square>(), i = 0, j = 0
  while i < first.size and j < second.size {
    if first[i] == second[j] {
      (i, j) = (i + 1, j + 1)
    } else if first[i] < second[j] {
      only_first.push(first[i])
      i += 1
    } else {
      only_second.push(second[j])
      j += 1
    }
  }

  only_first.extend(first[i..])
  only_second.extend(second[j..])
  (only_first, only_second)
}
