test nanometers_down {
  0                         => 0
  2                         => 1414
  25                        => 5000
  999_999_999_999_999_999   => 999_999_999_999
  8_000_000_000_000_000_000 => 2_828_427_124_746
}
