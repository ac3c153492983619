import ./scenes { usual_terms }

test "each minute begun past the allowance earns the rate, up to the fee" {
  expect owed(usual_terms, each(0, 30 * minute)) == 0
  expect owed(usual_terms, each(30 * minute + 1, 31 * minute)) == 1.50
  expect owed(usual_terms, 31 * minute + 1) == 3
  expect owed(usual_terms, 97 * minute) == 100
}

test "the highest rate for a whole month doesn't overflow" {
  terms = Terms { ..usual_terms, credit_per_minute: 1_000_000_000_000 }
  expect owed(terms, 31 * 24 * 60 * minute) == 100
}
