// Lengths, worked out from the squares of an outline's steps.

part proofs/length

import ./geometry { Square }

const nanometers_per_micrometer = 1000

// The square root, rounded down.
spec fn floor_root(number: Int) -> Int {
  claim result >= 0
  claim if number >= 0 { result * result <= number < (result + 1) * (result + 1) }

  if number <= 0 { return 0 }
  below = floor_root(number - 1)
  if (below + 1) * (below + 1) <= number { below + 1 } else { below }
}

// A step's length on a ruler with `scale` ticks to the micrometer, read low and read high.
pub spec fn read_low(square: Int, scale: Int) -> Int { floor_root(square * scale * scale) }

spec fn read_high(square: Int, scale: Int) -> Int {
  low = read_low(square, scale)
  if low * low == square * scale * scale { low } else { low + 1 }
}

// The least by which `a` can be longer than `b`, in that ruler's ticks. On finer and finer rulers,
// it closes in on the true difference.
spec fn least_excess(a: [Int], b: [Int], scale: Int) -> Int {
  a.sum(step => read_low(step, scale)) - b.sum(step => read_high(step, scale))
}

// Whether some ruler, however fine, shows that two lengths differ by more than the allowance.
pub spec fn is_over(a: [Int], b: [Int], allowance: Int) -> Bool {
  any scale: Int {
    scale > 0 and max(least_excess(a, b, scale), least_excess(b, a, scale)) > allowance * scale
  }
}

// Whether a ruler marked in nanometers shows that they don't.
pub spec fn is_within(a: [Int], b: [Int], allowance: Int) -> Bool {
  min(least_excess(a, b, 1000), least_excess(b, a, 1000)) >= -allowance * 1000
}

// Whether some ruler, however fine, shows that a length is less than a limit.
pub spec fn is_under(steps: [Int], limit: Int) -> Bool {
  any scale: Int { reads_under(steps, limit, scale) }
}

spec fn reads_under(steps: [Int], limit: Int, scale: Int) -> Bool {
  scale > 0 and steps.sum(step => read_high(step, scale)) < limit * scale
}

// Whether a length in micrometers is what a ruler in nanometers could show, once it's rounded.
pub spec fn is_length_of(length: Int, steps: [Int]) -> Bool {
  steps.sum(step => read_low(step, 1000)) - 500
    <= 1000 * length
    <= steps.sum(step => read_high(step, 1000)) + 500
}

// Returns a step's length in nanometers, rounded down.
pub fn nanometers_down(square: Square) -> Int {
  claim result == read_low(square, 1000)

  target = in_square_nanometers(square)

  // The float is only a first guess, which the loops make exact.
  guess = F64(square).sqrt() * F64(nanometers_per_micrometer)
  var root = guess.to_int_clamped(0, 3_000_000_000_000)
  while i128(root) * root > target { root -= 1 }
  while i128(root + 1) * (root + 1) <= target { root += 1 }
  root
}

// Returns a step's length in nanometers, rounded up.
fn nanometers_up(square: Square) -> Int {
  claim result == read_high(square, 1000)

  root = nanometers_down(square)
  if i128(root) * root == in_square_nanometers(square) { root } else { root + 1 }
}

fn in_square_nanometers(square: Square) -> i128 {
  i128(square) * nanometers_per_micrometer * nanometers_per_micrometer
}

// The true length of some steps is between these two.
fn at_least(steps: [Square]) -> i128 {
  claim result == steps.sum(step => read_low(step, 1000))

  steps.sum(step => i128(nanometers_down(step)))
}

fn at_most(steps: [Square]) -> i128 {
  claim result == steps.sum(step => read_high(step, 1000))

  steps.sum(step => i128(nanometers_up(step)))
}

// Whether a length is less than a limit, in micrometers. It isn't if it's too close to call.
pub fn is_surely_under(steps: [Square], limit: Size) -> Bool {
  claim if result { is_under(steps, limit) }

  prove reads_under(steps, limit, 1000) == (at_most(steps) < limit * 1000)

  at_most(steps) < i128(limit) * nanometers_per_micrometer
}

// The same, but it is if it's too close to call.
pub fn may_be_under(steps: [Square], limit: Size) -> Bool {
  claim if is_under(steps, limit) { result }

  proof under_shows(steps, limit)

  at_least(steps) < i128(limit) * nanometers_per_micrometer
}

// Whether one length is less than a tenth of another. It isn't if it's too close to call.
pub fn is_surely_under_a_tenth(part: [Square], whole: [Square]) -> Bool {
  10 * at_most(part) < at_least(whole)
}

// Returns the length of some steps in whole micrometers, to show to a person.
pub fn micrometers(steps: [Square]) -> Int {
  claim is_length_of(result, steps)

  Int(
    (at_least(steps) + at_most(steps)).div_round(2 * nanometers_per_micrometer, :half_up) else never
  )
}

// Whether two lengths differ by more than an allowance, in micrometers. A length is a sum of square
// roots, so it's seldom known exactly, and a difference that's too close to call counts as too
// much.
pub fn differ_by_more(first: [Square], second: [Square], allowance: Size) -> Bool {
  claim if is_over(first, second, allowance) { result }
  claim if is_within(first, second, allowance) { not result }

  // Steps that both have cancel exactly, so twin edges match even with no allowance.
  (only_first, only_second) = without_shared(first.sorted(), second.sorted())
  prove every scale: Int {
    least_excess(first, second, scale) <= least_excess(only_first, only_second, scale)
      and least_excess(second, first, scale) <= least_excess(only_second, only_first, scale)
  }

  proof over_is_not_within(only_first, only_second, allowance)

  limit = i128(allowance) * nanometers_per_micrometer
  at_most(only_first) - at_least(only_second) > limit
    or at_most(only_second) - at_least(only_first) > limit
}

// Returns what's left of two sorted lists once their equal items have been paired off.
fn without_shared(first: [Square], second: [Square]) -> (List<Square>, List<Square>) {
  claim every scale: Int {
    least_excess(first, second, scale) <= least_excess(result.0, result.1, scale)
      and least_excess(second, first, scale) <= least_excess(result.1, result.0, scale)
  }

  var only_first = List<Square>(), only_second = List<Square>(), i = 0, j = 0
  while i < first.size and j < second.size {
    invariant every scale: Int {
      least_excess(first[..i], second[..j], scale) <= least_excess(only_first, only_second, scale)
        and least_excess(second[..j], first[..i], scale)
          <= least_excess(only_second, only_first, scale)
    }

    if first[i] == second[j] {
      (i, j) = (i + 1, j + 1)
    } else if first[i] < second[j] {
      only_first.push(first[i])
      i += 1
    } else {
      only_second.push(second[j])
      j += 1
    }
  }

  only_first.extend(first[i..])
  only_second.extend(second[j..])
  (only_first, only_second)
}
