test "half a cent goes up, and anything less goes down" {
  cents = each(0, 1, 12_345, max_cents - 1)
  expect round(cents * million) == cents
  expect round(cents * million + 499_999) == cents
  expect round(cents * million + 500_000) == cents + 1
}

test "rounding agrees with a division" (amount: Unrounded) {
  expect round(amount) == (amount + 500_000) / 1_000_000
}
