// An isotonic map, which takes a score for one class to a probability that never falls as the score
// rises.
import server/store
import ./millionths { Millionths }
import ./pooling { Observation, Pool }
import ./score { Score }

// The map has this value from the score `start` up to the next step.
pub data Step { start: Score, value: Millionths }

pub type IsotonicMap { pub readonly steps: List<Step> }
  claim @steps.size >= 1
  claim every i in 1..@steps.size {
    @steps[i - 1].start < @steps[i].start and @steps[i - 1].value <= @steps[i].value
  }

pub IsotonicMap is store.Row

pub fn fit(take observations: List<Observation>) -> IsotonicMap {
  require not observations.is_empty()

  pools = pooling.pool(observations)
  steps = pools.map(pool => Step {
    start: pool.lowest,
    value: millionths.rate(pool.positives, pool.weight),
  })

  prove every i in 1..steps.size { steps[i - 1].value <= steps[i].value } by {
    rounding_keeps_order(pools[i - 1], steps[i - 1].value, pools[i], steps[i].value)
  }

  IsotonicMap { steps }
}

proof fn rounding_keeps_order(lower: Pool, lower_value: Int, upper: Pool, upper_value: Int) {
  require lower.positives * upper.weight < upper.positives * lower.weight
  require millionths.is_nearest(lower_value, lower.positives, lower.weight)
  require millionths.is_nearest(upper_value, upper.positives, upper.weight)
  claim lower_value <= upper_value

  // Over a common denominator, the lower value less a half is at most its rate...
  spec both = lower.weight * upper.weight
  prove (2 * lower_value - 1) * both <= 2_000_000 * lower.positives * upper.weight

  // ...and the upper rate is under its value plus a half.
  prove 2_000_000 * upper.positives * lower.weight < (2 * upper_value + 1) * both
}

// A score that's below every step gets the first one's value.
pub fn IsotonicMap.value_at(self, score: Score) -> Millionths {
  reached = @steps.partition_point(step => step.start <= score)
  @steps[max(reached - 1, 0)].value
}

pub proof fn never_decreases(map: IsotonicMap, lower: Score, higher: Score) {
  require lower <= higher
  claim map.value_at(lower) <= map.value_at(higher)
}
