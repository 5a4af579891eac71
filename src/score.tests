test "scores compare as their numbers do" (a: F64, b: F64) {
  if not a.is_finite() or not b.is_finite() { return }
  expect (from_number(a) < from_number(b)) == (a < b)
  expect (from_number(a) == from_number(b)) == (a == b)
}

test "the extremes and the nearest neighbors keep their order" {
  tiniest = F64.from_bits(1)
  rising = [-F64.max_value(), -1.0, -tiniest, 0.0, tiniest, 0.3, 0.1 + 0.2, F64.max_value()]
  for i in 1..rising.size { expect from_number(rising[i - 1]) < from_number(rising[i]) }
}

expect from_number(F64.from_bits(1 << 63)) == from_number(0.0)  // -0 ties with 0.
