// An isotonic map, which takes a score for one class to a probability that never falls as the score
// rises.
import server/store
import ./millionths { Millionths }
import ./pooling { Observation, Pool }
import ./score { Score }

// The map has this value from the score `start` up to the next step.
pub data Step { start: Score, value: Millionths }

pub type IsotonicMap { pub readonly steps: List<Step> }
  claim @steps.size >= 1
  claim every i in 1..@steps.size {
    @steps[i - 1].start < @steps[i].start and @steps[i - 1].value <= @steps[i].value
  }

pub IsotonicMap is store.Row

// There's a step for each pool, which starts where the pool does and has the pool's rate.
pub spec fn has_steps_of(steps: [Step], pools: [Pool]) -> Bool {
  steps.size == pools.size and every at, pool in pools {
    steps[at].start == pool.lowest
      and millionths.is_nearest(steps[at].value, pool.positives, pool.weight)
  }
}

pub fn fit(take observations: List<Observation>) -> IsotonicMap {
  require not observations.is_empty()
  claim has_steps_of(result.steps, pooling.pool(old observations))

  pools = pooling.pool(observations)
  steps = pools.map(pool => Step {
    start: pool.lowest,
    value: millionths.rate(pool.positives, pool.weight),
  })

  prove every i in 1..steps.size { steps[i - 1].value <= steps[i].value } by {
    rounding_keeps_order(pools[i - 1], steps[i - 1].value, pools[i], steps[i].value)
  }

  IsotonicMap { steps }
}

proof fn rounding_keeps_order(lower: Pool, lower_value: Int, upper: Pool, upper_value: Int) {
  require lower.positives * upper.weight < upper.positives * lower.weight
  require millionths.is_nearest(lower_value, lower.positives, lower.weight)
  require millionths.is_nearest(upper_value, upper.positives, upper.weight)
  claim lower_value <= upper_value

  spec both = lower.weight * upper.weight

  // Over a common denominator, the lower value less a half is at most its rate...
  prove (2 * lower_value - 1) * both <= 2_000_000 * lower.positives * upper.weight

  // ...and the upper rate is under its value plus a half.
  prove 2_000_000 * upper.positives * lower.weight < (2 * upper_value + 1) * both
}

// A score that's below every step gets the first one's value.
pub fn IsotonicMap.value_at(self, score: Score) -> Millionths {
  claim every at, step in @steps {
    if (at == 0 or step.start <= score)
        and (at == @steps.size - 1 or score < @steps[at + 1].start) {
      result == step.value
    }
  }

  reached = @steps.partition_point(step => step.start <= score)
  @steps[max(reached - 1, 0)].value
}

pub proof fn never_decreases(map: IsotonicMap, lower: Score, higher: Score) {
  require lower <= higher
  claim map.value_at(lower) <= map.value_at(higher)
}

// A score gets the share of positives among the samples in its pool's range.
pub proof fn gives_observed_rate(observations: List<Observation>, at: Int, score: Score) {
  require not observations.is_empty()

  spec pools = pooling.pool(observations)

  require 0 <= at < pools.size, pools[at].lowest <= score <= pools[at].highest

  claim millionths.is_nearest(
    fit(observations).value_at(score),
    pooling.positives_in(observations, pools[at].lowest, pools[at].highest),
    pooling.weight_in(observations, pools[at].lowest, pools[at].highest),
  )
}

pub proof fn order_is_ignored(a: List<Observation>, b: List<Observation>) {
  require not a.is_empty(), is_permutation(a, b)
  claim fit(a) == fit(b)

  pooling.order_is_ignored(a, b)
}
