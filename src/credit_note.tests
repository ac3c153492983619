fn due(credit: Money, issued: Money, waived: Money) -> Money {
  Balance { issued, waived }.due(credit)
}

test due {
  0, 0, 0         => 0
  30, 0, 0        => 30
  30, 30, 0       => 0
  30.01, 30, 0    => 0.01
  29.99, 30, 0    => -0.01
  0, 55, 0        => -55

  // 90.00 has been waived.
  30, 120, 90     => 0
  60, 120, 90     => 0
  120, 120, 90    => 0
  120.01, 120, 90 => 0.01
  29.99, 120, 90  => -0.01
  0, 120, 90      => -30

  // An earlier version reclaimed 30.00 that had been waived. That note stands.
  0, 0, 30        => 0
}
