// Pooling adjacent violators, for one class against the rest. All of it is exact.
part proofs/pooling, proofs/uniqueness

import ./score { Score }

// One sample, as one class sees it: its score for that class, and whether that was its label.
pub data Observation { score: Score, is_positive: Bool }

// The observations with scores from `lowest` to `highest`. Each weighs 1.
pub data Pool { lowest: Score, highest: Score, weight: Int, positives: Int }
  where lowest <= highest and 0 <= positives <= weight and weight >= 1

// Whether a smaller share of this pool is positive than of `other`.
fn Pool.has_lower_rate(self, other: Pool) -> Bool {
  @positives * other.weight < other.positives * @weight
}

// The pools are in order of score, and no score is in two of them.
pub spec fn are_apart(pools: [Pool]) -> Bool {
  every j in 0..pools.size {
    every i in 0..j { pools[i].highest < pools[j].lowest }
  }
}

pub spec fn rates_rise(pools: [Pool]) -> Bool {
  every i in 1..pools.size {
    pools[i - 1].positives * pools[i].weight < pools[i].positives * pools[i - 1].weight
  }
}

// The counts of the observations with scores from `low` to `high`.
pub spec fn weight_in(observations: [Observation], low: Int, high: Int) -> Int {
  observations.count(seen => low <= seen.score <= high)
}

pub spec fn positives_in(observations: [Observation], low: Int, high: Int) -> Int {
  observations.count(seen => seen.is_positive and low <= seen.score <= high)
}

// The pool's counts are those of the observations in its range, which begins and ends at one.
pub spec fn counts_its_range(pool: Pool, observations: [Observation]) -> Bool {
  pool.weight == weight_in(observations, pool.lowest, pool.highest)
    and pool.positives == positives_in(observations, pool.lowest, pool.highest)
    and weight_in(observations, pool.lowest, pool.lowest) > 0
    and weight_in(observations, pool.highest, pool.highest) > 0
}

// The pool had to be merged: wherever it's cut, the lower part's rate is at least the whole's.
pub spec fn cannot_be_split(pool: Pool, observations: [Observation]) -> Bool {
  every cut in pool.lowest..pool.highest {
    positives_in(observations, pool.lowest, cut) * pool.weight
      >= pool.positives * weight_in(observations, pool.lowest, cut)
  }
}

// No observation falls between two neighboring pools.
pub spec fn leave_no_gaps(pools: [Pool], observations: [Observation]) -> Bool {
  every i in 1..pools.size {
    weight_in(observations, pools[i - 1].highest + 1, pools[i].lowest - 1) == 0
  }
}

// No observation is below the first pool or above the last.
pub spec fn reach_both_ends(pools: [Pool], observations: [Observation]) -> Bool {
  every seen in observations {
    pools.size > 0 and pools[0].lowest <= seen.score <= pools[pools.size - 1].highest
  }
}

// These are the conditions for the least-squares fit that never decreases.
pub spec fn is_regression(pools: [Pool], observations: [Observation]) -> Bool {
  are_apart(pools)
    and rates_rise(pools)
    and leave_no_gaps(pools, observations)
    and reach_both_ends(pools, observations)
    and every pool in pools {
      counts_its_range(pool, observations) and cannot_be_split(pool, observations)
    }
}

// Returns the isotonic regression of the observations, as pools whose rates rise with their scores.
pub fn pool(take observations: List<Observation>) -> List<Pool> {
  claim result.sum(pool => pool.weight) == (old observations).size
  claim result.sum(pool => pool.positives) == (old observations).count(seen => seen.is_positive)
  claim is_regression(result, old observations)

  spec unsorted = observations
  observations.sort_by_int(seen => seen.score)
  pools = merge_violators(pool_ties(observations), proof_only(observations))
  proof holds_in_any_order(pools, observations, unsorted)
  pools
}

// No other list of pools meets `pool`'s claims, so they leave no room for a wrong fit.
pub proof fn regression_is_unique(a: [Pool], b: [Pool], observations: [Observation]) {
  require is_regression(a, observations), is_regression(b, observations)
  claim a == b

  // Each list begins with all of the other.
  first_pools_agree(a, b, observations, a.size)
  first_pools_agree(b, a, observations, b.size)
}

pub proof fn order_is_ignored(a: List<Observation>, b: List<Observation>) {
  require is_permutation(a, b)
  claim pool(a) == pool(b)

  holds_in_any_order(pool(a), a, b)
  regression_is_unique(pool(a), pool(b), b)
}

// Makes one pool for each different score.
fn pool_ties(sorted: [Observation]) -> List<Pool> {
  proved require sorted.sorted((a, b) => a.score < b.score)
  claim are_apart(result)
  claim every pool in result { pool.lowest == pool.highest }
  claim result.sum(pool => pool.weight) == sorted.size
  claim result.sum(pool => pool.positives) == sorted.count(seen => seen.is_positive)
  claim every pool in result { counts_its_range(pool, sorted) }
  claim leave_no_gaps(result, sorted) and reach_both_ends(result, sorted)

  var pools = List<Pool>()
  for at, seen in sorted {
    invariant are_apart(pools) and pools.is_empty() == (at == 0)
    invariant at == 0 or pools[pools.size - 1].highest == sorted[at - 1].score
    invariant every pool in pools {
      pool.lowest == pool.highest and counts_its_range(pool, sorted[..at])
    }

    invariant leave_no_gaps(pools, sorted[..at])
    invariant at == 0 or pools[0].lowest == sorted[0].score

    var next = Pool {
      lowest: seen.score,
      highest: seen.score,
      weight: 1,
      positives: Int(seen.is_positive),
    }

    if pools.last() is some(last) and last.highest == seen.score {
      next = join(last, next)
      _ = pools.pop()
    }

    pools.push(next)
  }

  pools
}

// Merges each pool into the one before it, for as long as its rate isn't the higher. Only the
// proof reads `observations`, which are what the ties were made from.
fn merge_violators(ties: [Pool], observations: ProofOnly<List<Observation>>) -> List<Pool> {
  proved require are_apart(ties) and leave_no_gaps(ties, observations)
  proved require reach_both_ends(ties, observations)
  proved require every tie in ties {
    tie.lowest == tie.highest and counts_its_range(tie, observations)
  }

  claim is_regression(result, observations)
  claim result.sum(pool => pool.weight) == ties.sum(pool => pool.weight)
  claim result.sum(pool => pool.positives) == ties.sum(pool => pool.positives)

  var pools = List<Pool>()
  for at, tie in ties {
    invariant are_apart(pools) and rates_rise(pools)
    invariant pools.sum(pool => pool.weight) == ties[..at].sum(pool => pool.weight)
    invariant pools.sum(pool => pool.positives) == ties[..at].sum(pool => pool.positives)
    invariant every pool in pools {
      counts_its_range(pool, observations) and cannot_be_split(pool, observations)
    }

    invariant leave_no_gaps(pools, observations)
    invariant at == 0 or pools[pools.size - 1].highest == ties[at - 1].highest

    var next = tie
    while pools.last() is some(last) and not last.has_lower_rate(next) {
      invariant are_apart(pools) and rates_rise(pools)
      invariant pools.sum(pool => pool.weight) + next.weight
        == ties[..at + 1].sum(pool => pool.weight)
      invariant pools.sum(pool => pool.positives) + next.positives
        == ties[..at + 1].sum(pool => pool.positives)

      // `next` is always a sound pool, and only its rate may be too low to follow the others.
      invariant counts_its_range(next, observations) and cannot_be_split(next, observations)
      invariant (pools.first() else next).lowest == ties[0].lowest
      invariant pools.is_empty() or pools[pools.size - 1].highest < next.lowest

      // No sample lies between the last pool and the next.
      invariant pools.is_empty()
        or weight_in(observations, pools[pools.size - 1].highest + 1, next.lowest - 1) == 0

      spec upper = next
      next = join(last, next)
      proof violators_join(last, upper, next, observations)
      _ = pools.pop()
    }

    pools.push(next)
  }

  pools
}

fn join(lower: Pool, upper: Pool) -> Pool {
  Pool {
    lowest: lower.lowest,
    highest: upper.highest,
    weight: lower.weight + upper.weight,
    positives: lower.positives + upper.positives,
  }
}
