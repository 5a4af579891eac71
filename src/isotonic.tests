fn fitted(samples: [(Int, Bool)]) -> IsotonicMap {
  fit(samples.map(((score, is_positive)) => Observation { score, is_positive }))
}

test "a map is a staircase, and is level beyond its ends" {
  map = fitted([(10, false), (10, false), (10, true), (20, true), (30, false), (40, true)])
  expect [-99, 10, 19].all(score => map.value_at(score) == 333_333)
  expect [20, 25, 30, 39].all(score => map.value_at(score) == 500_000)
  expect [40, 99].all(score => map.value_at(score) == 1_000_000)
}

expect fitted([(5, false)]).value_at(9) == 0
expect fitted([(5, true)]).value_at(1) == 1_000_000

test "a score gets the rate of its own pool" (observations: List<Observation>) {
  if observations.is_empty() { return }
  map = fit(observations)
  for pool in pooling.pool(observations) {
    expected = millionths.rate(pool.positives, pool.weight)
    expect map.value_at(pool.lowest) == expected and map.value_at(pool.highest) == expected
  }
}
