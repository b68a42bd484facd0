test nanometers_down {
  0                         => 0
  2                         => 1414
  25                        => 5000
  999_999_999_999_999_999   => 999_999_999_999
  8_000_000_000_000_000_000 => 2_828_427_124_746
}

test nanometers_up {
  0                         => 0
  2                         => 1415
  25                        => 5000
  1_000_000_000_000_000_001 => 1_000_000_000_001
}

test micrometers {
  []            => 0
  [25, 144]     => 17
  [2]           => 1
  [2, 2]        => 3
  [2, 2, 2, 98] => 14
}

test "a difference of just the allowance is allowed" {
  expect not differ_by_more([100], [49], 3) and not differ_by_more([49], [100], 3)
  expect differ_by_more([100], [49], 2) and differ_by_more([49], [100], 2)
}

test "a difference that's over by far less than a nanometer is still too much" {
  // As floats, these two lengths are the same.
  expect differ_by_more([1_000_000_000_000_000_001], [1_000_000_000_000_000_000], 0)
}

test "small differences between two lengths' steps add up" {
  expect differ_by_more(List.filled(1000, 1_000_002), List.filled(1000, 1_000_001), 0)
  expect differ_by_more(List.filled(1000, 2), List.filled(1000, 1), 414)
  expect not differ_by_more(List.filled(1000, 2), List.filled(1000, 1), 415)
}

test "steps that both sides have leave no doubt" (steps: List<Square>, extra: u16) {
  expect not differ_by_more(steps, steps.reversed(), 0)

  longer = steps + [(Int(extra) + 1).pow(2)]
  expect not differ_by_more(steps, longer, Int(extra) + 1)
  expect differ_by_more(steps, longer, extra)
}

test "equal lengths that are too close to call are flagged, but only with no allowance" {
  expect differ_by_more([8], [2, 2], 0) and not differ_by_more([8], [2, 2], 1)
}
