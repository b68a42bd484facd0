// Why a reading on one ruler can't contradict a reading on another.

part of length

proof fn low_is_under_high(square: Int, scale: Int, other: Int) {
  require square >= 0, scale > 0, other > 0

  claim read_low(square, scale) * other <= read_high(square, other) * scale

  low = read_low(square, scale)
  high = read_high(square, other)
  prove low * low * (other * other) <= square * scale * scale * (other * other)
  prove square * other * other * (scale * scale) <= high * high * (scale * scale)
}

proof fn lows_are_under_highs(steps: [Int], scale: Int, other: Int) {
  require scale > 0, other > 0, every step in steps { step >= 0 }

  claim steps.sum(step => read_low(step, scale)) * other
    <= steps.sum(step => read_high(step, other)) * scale

  if steps.last() is some(last) {
    lows_are_under_highs(steps[..steps.size - 1], scale, other)
    low_is_under_high(last, scale, other)
  }
}

// If one ruler shows that `a` is too long, then a ruler in nanometers can't show that it isn't.
proof fn excess_shows(a: [Int], b: [Int], allowance: Int, scale: Int) {
  require every step in a { step >= 0 }, every step in b { step >= 0 }

  claim if scale > 0 and least_excess(a, b, scale) > allowance * scale {
    -least_excess(b, a, 1000) > allowance * 1000
  }

  if scale > 0 {
    lows_are_under_highs(a, scale, 1000)
    lows_are_under_highs(b, 1000, scale)
  }
}

proof fn over_is_not_within(a: [Int], b: [Int], allowance: Int) {
  require every step in a { step >= 0 }, every step in b { step >= 0 }

  claim if is_over(a, b, allowance) { not is_within(a, b, allowance) }

  prove every scale: Int {
    if scale > 0 and is_within(a, b, allowance) {
      least_excess(a, b, scale) <= allowance * scale
        and least_excess(b, a, scale) <= allowance * scale
    }
  } by {
    excess_shows(a, b, allowance, scale)
    excess_shows(b, a, allowance, scale)
  }
}

// If one ruler shows that a length is under a limit, one in nanometers can't show that it isn't.
pub proof fn under_shows(steps: [Int], limit: Int) {
  require every step in steps { step >= 0 }

  claim if is_under(steps, limit) { steps.sum(step => read_low(step, 1000)) < limit * 1000 }

  prove every scale: Int {
    if reads_under(steps, limit, scale) { steps.sum(step => read_low(step, 1000)) < limit * 1000 }
  } by {
    lows_are_under_highs(steps, 1000, scale)
  }
}
