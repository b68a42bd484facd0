// Lengths, worked out from the squares of an outline's steps.

import ./geometry { Square }

const nanometers_per_micrometer = 1000

// Returns a step's length in nanometers, rounded down.
pub fn nanometers_down(square: Square) -> Int {
  target = i128(square) * nanometers_per_micrometer * nanometers_per_micrometer

  // The float is only a first guess, which the loops make exact.
  guess = F64(square).sqrt() * F64(nanometers_per_micrometer)
  var root = guess.to_int_clamped(0, 3_000_000_000_000)
  while i128(root) * root > target { root -= 1 }
  while i128(root + 1) * (root + 1) <= target { root += 1 }
  root
}
