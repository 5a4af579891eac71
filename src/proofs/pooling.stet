// The lemmas that pooling's claims need.
part of pooling

proof fn ranges_add(observations: [Observation], low: Int, cut: Int, high: Int) {
  require low - 1 <= cut <= high
  claim weight_in(observations, low, high)
    == weight_in(observations, low, cut) + weight_in(observations, cut + 1, high)
  claim positives_in(observations, low, high)
    == positives_in(observations, low, cut) + positives_in(observations, cut + 1, high)
}

proof fn counts_are_bounded(observations: [Observation], low: Int, high: Int) {
  claim 0 <= positives_in(observations, low, high) <= weight_in(observations, low, high)
}

// If a/b >= c/d and c/d >= e/f, then a/b >= e/f.
proof fn rates_chain(a: Int, b: Int, c: Int, d: Int, e: Int, f: Int) {
  require b >= 0, d >= 1, f >= 0, a * d >= c * b, c * f >= e * d
  claim a * f >= e * b
}

spec fn can_join(lower: Pool, upper: Pool, both: Pool, observations: [Observation]) -> Bool {
  counts_its_range(lower, observations)
    and cannot_be_split(lower, observations)
    and counts_its_range(upper, observations)
    and cannot_be_split(upper, observations)
    and lower.highest < upper.lowest
    and weight_in(observations, lower.highest + 1, upper.lowest - 1) == 0
    and lower.positives * upper.weight >= upper.positives * lower.weight
    and both.lowest == lower.lowest
    and both.highest == upper.highest
    and both.weight == lower.weight + upper.weight
    and both.positives == lower.positives + upper.positives
}

// Joining two neighbors whose rates don't rise gives a pool that can't be split either.
proof fn violators_join(lower: Pool, upper: Pool, both: Pool, observations: [Observation]) {
  require can_join(lower, upper, both, observations)
  claim counts_its_range(both, observations) and cannot_be_split(both, observations)

  counts_are_bounded(observations, lower.highest + 1, upper.lowest - 1)
  ranges_add(observations, lower.lowest, lower.highest, upper.lowest - 1)
  ranges_add(observations, lower.lowest, upper.lowest - 1, upper.highest)
  prove every cut in both.lowest..both.highest {
    positives_in(observations, both.lowest, cut) * both.weight
      >= both.positives * weight_in(observations, both.lowest, cut)
  } by {
    cut_of_join(lower, upper, both, observations, cut)
  }
}

// The cut is in the lower pool, between the two, or in the upper.
proof fn cut_of_join(lower: Pool, upper: Pool, both: Pool, observations: [Observation], cut: Int) {
  require can_join(lower, upper, both, observations), both.lowest <= cut < both.highest
  claim positives_in(observations, both.lowest, cut) * both.weight
    >= both.positives * weight_in(observations, both.lowest, cut)

  positives = positives_in(observations, both.lowest, cut)
  weight = weight_in(observations, both.lowest, cut)
  counts_are_bounded(observations, both.lowest, cut)
  if cut < lower.highest {
    rates_chain(positives, weight, lower.positives, lower.weight, both.positives, both.weight)
  } else if cut < upper.lowest {
    ranges_add(observations, lower.lowest, lower.highest, cut)
    ranges_add(observations, lower.highest + 1, cut, upper.lowest - 1)
    prove positives == lower.positives and weight == lower.weight
  } else {
    counts_are_bounded(observations, lower.highest + 1, upper.lowest - 1)
    ranges_add(observations, lower.lowest, lower.highest, upper.lowest - 1)
    ranges_add(observations, lower.lowest, upper.lowest - 1, cut)
    ranges_add(observations, upper.lowest, cut, upper.highest)
    prove positives - lower.positives == positives_in(observations, upper.lowest, cut)
    prove weight - lower.weight == weight_in(observations, upper.lowest, cut)
    prove positives_in(observations, upper.lowest, cut) * upper.weight
      >= upper.positives * weight_in(observations, upper.lowest, cut)
    rates_chain(
      both.positives,
      both.weight,
      upper.positives,
      upper.weight,
      both.positives - positives,
      both.weight - weight,
    )
  }
}

proof fn holds_in_any_order(pools: [Pool], a: [Observation], b: [Observation]) {
  require is_regression(pools, a), is_permutation(a, b)
  claim is_regression(pools, b)

  prove every pool in pools { counts_its_range(pool, b) and cannot_be_split(pool, b) } by {
    pool_holds_in_any_order(pool, a, b)
  }
}

proof fn pool_holds_in_any_order(pool: Pool, a: [Observation], b: [Observation]) {
  require counts_its_range(pool, a), cannot_be_split(pool, a), is_permutation(a, b)
  claim counts_its_range(pool, b) and cannot_be_split(pool, b)
}
