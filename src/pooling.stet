// Pooling adjacent violators, for one class against the rest. All of it is exact.
import ./score { Score }

// One sample, as one class sees it: its score for that class, and whether that was its label.
pub data Observation { score: Score, is_positive: Bool }

// The observations with scores from `lowest` to `highest`. Each weighs 1.
pub data Pool { lowest: Score, highest: Score, weight: Int, positives: Int }
  where lowest <= highest and 0 <= positives <= weight and weight >= 1

// Whether a smaller share of this pool is positive than of `other`.
fn Pool.has_lower_rate(self, other: Pool) -> Bool {
  @positives * other.weight < other.positives * @weight
}

// The pools are in order of score, and no score is in two of them.
pub spec fn are_apart(pools: [Pool]) -> Bool {
  every j in 0..pools.size {
    every i in 0..j { pools[i].highest < pools[j].lowest }
  }
}

pub spec fn rates_rise(pools: [Pool]) -> Bool {
  every i in 1..pools.size {
    pools[i - 1].positives * pools[i].weight < pools[i].positives * pools[i - 1].weight
  }
}

// Returns the isotonic regression of the observations, as pools whose rates rise with their scores.
pub fn pool(take observations: List<Observation>) -> List<Pool> {
  claim are_apart(result) and rates_rise(result)
  claim result.sum(pool => pool.weight) == (old observations).size
  claim result.sum(pool => pool.positives) == (old observations).count(seen => seen.is_positive)

  observations.sort_by_int(seen => seen.score)
  merge_violators(pool_ties(observations))
}

// Makes one pool for each different score.
fn pool_ties(sorted: [Observation]) -> List<Pool> {
  proved require sorted.sorted((a, b) => a.score < b.score)
  claim are_apart(result)
  claim every pool in result { pool.lowest == pool.highest }
  claim result.sum(pool => pool.weight) == sorted.size
  claim result.sum(pool => pool.positives) == sorted.count(seen => seen.is_positive)

  var pools = List<Pool>()
  for seen in sorted {
    var next = Pool {
      lowest: seen.score,
      highest: seen.score,
      weight: 1,
      positives: Int(seen.is_positive),
    }

    if pools.last() is some(last) and last.highest == seen.score {
      next = join(last, next)
      _ = pools.pop()
    }

    pools.push(next)
  }

  pools
}

// Merges each pool into the one before it, for as long as its rate isn't the higher.
fn merge_violators(ties: [Pool]) -> List<Pool> {
  proved require are_apart(ties)
  claim are_apart(result) and rates_rise(result)
  claim result.sum(pool => pool.weight) == ties.sum(pool => pool.weight)
  claim result.sum(pool => pool.positives) == ties.sum(pool => pool.positives)

  var pools = List<Pool>()
  for at, tie in ties {
    invariant are_apart(pools) and rates_rise(pools)
    invariant every pool in pools { at > 0 and pool.highest <= ties[at - 1].highest }
    invariant pools.sum(pool => pool.weight) == ties[..at].sum(pool => pool.weight)
    invariant pools.sum(pool => pool.positives) == ties[..at].sum(pool => pool.positives)

    var next = tie
    while pools.last() is some(last) and not last.has_lower_rate(next) {
      invariant are_apart(pools) and rates_rise(pools)
      invariant pools.sum(pool => pool.weight) + next.weight
        == ties[..at + 1].sum(pool => pool.weight)
      invariant pools.sum(pool => pool.positives) + next.positives
        == ties[..at + 1].sum(pool => pool.positives)

      next = join(last, next)
      _ = pools.pop()
    }

    pools.push(next)
  }

  pools
}

fn join(lower: Pool, upper: Pool) -> Pool {
  Pool {
    lowest: lower.lowest,
    highest: upper.highest,
    weight: lower.weight + upper.weight,
    positives: lower.positives + upper.positives,
  }
}
