// The proof that some observations have only one regression.
part of pooling

// The observations that follow a pool, up to any score, have a higher rate than it does.
proof fn later_rate_is_higher(pools: [Pool], observations: [Observation], at: Int, high: Int) {
  require is_regression(pools, observations), 0 <= at < pools.size
  require weight_in(observations, pools[at].highest + 1, high) > 0
  claim positives_in(observations, pools[at].highest + 1, high) * pools[at].weight
    > pools[at].positives * weight_in(observations, pools[at].highest + 1, high)
  decreases pools.size - at

  prove at + 1 < pools.size

  (pool, next) = (pools[at], pools[at + 1])
  prove weight_in(observations, pool.highest + 1, next.lowest - 1) == 0
  prove high >= next.lowest
  counts_are_bounded(observations, pool.highest + 1, next.lowest - 1)
  ranges_add(observations, pool.highest + 1, next.lowest - 1, high)

  positives = positives_in(observations, next.lowest, high)
  weight = weight_in(observations, next.lowest, high)
  if high > next.highest {
    ranges_add(observations, next.lowest, next.highest, high)
    counts_are_bounded(observations, next.highest + 1, high)
    if weight > next.weight { later_rate_is_higher(pools, observations, at + 1, high) }
    prove positives * next.weight >= next.positives * weight
  } else {
    prove counts_its_range(next, observations) and cannot_be_split(next, observations)
    prove positives * next.weight >= next.positives * weight
  }

  prove pool.positives * next.weight < next.positives * pool.weight
  rates_chain_strictly(positives, weight, next.positives, next.weight, pool.positives, pool.weight)
}

// If a/b >= c/d and c/d > e/f, then a/b > e/f.
proof fn rates_chain_strictly(a: Int, b: Int, c: Int, d: Int, e: Int, f: Int) {
  require b >= 1, d >= 1, f >= 0, a * d >= c * b, c * f > e * d
  claim a * f > e * b
}

// A longer pool from the same score could be split where this one ends.
proof fn no_pool_is_longer(pools: [Pool], observations: [Observation], at: Int, other: Pool) {
  require is_regression(pools, observations), 0 <= at < pools.size
  require counts_its_range(other, observations), cannot_be_split(other, observations)
  require other.lowest == pools[at].lowest
  claim other.highest <= pools[at].highest

  pool = pools[at]
  if other.highest > pool.highest {
    ranges_add(observations, pool.lowest, pool.highest, other.highest)
    ranges_add(observations, pool.highest + 1, other.highest - 1, other.highest)
    later_rate_is_higher(pools, observations, at, other.highest)
    prove counts_its_range(pool, observations)
    prove (other.positives - pool.positives) * pool.weight
      > pool.positives * (other.weight - pool.weight)
  }
}

// A pool begins at the first score after the pool before it.
proof fn begins_at_next_score(pools: [Pool], observations: [Observation], at: Int, score: Int) {
  require is_regression(pools, observations), 0 <= at <= pools.size
  require weight_in(observations, score, score) > 0, at == 0 or pools[at - 1].highest < score
  claim at < pools.size and pools[at].lowest <= score
}

proof fn first_pools_agree(a: [Pool], b: [Pool], observations: [Observation], count: Int) {
  require is_regression(a, observations), is_regression(b, observations), 0 <= count <= a.size
  claim count <= b.size and every i in 0..count { a[i] == b[i] }
  decreases count

  if count > 0 {
    at = count - 1
    first_pools_agree(a, b, observations, at)

    // The next two pools begin at the same score, and neither is longer than the other.
    begins_at_next_score(b, observations, at, a[at].lowest)
    begins_at_next_score(a, observations, at, b[at].lowest)  // the same, with a and b swapped
    no_pool_is_longer(a, observations, at, b[at])
    no_pool_is_longer(b, observations, at, a[at])
  }
}
