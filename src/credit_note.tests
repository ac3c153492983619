fn due(credit: Money, issued: Money, last_credit: Money) -> Money {
  Balance { issued, last_credit }.due(credit)
}

test due {
  0, 0, 0         => 0
  30, 0, 0        => 30
  30, 30, 30      => 0
  30.01, 30, 30   => 0.01
  29.99, 30, 30   => -0.01
  0, 55, 55       => -55

  // 90.00 has been waived.
  30, 120, 30     => 0
  60, 120, 30     => 0
  120, 120, 30    => 0
  120.01, 120, 30 => 0.01
  0, 120, 30      => -30
}
