// Each pool is (lowest, highest, positives, weight).
fn pooled(samples: [(Int, Bool)]) -> List<(Int, Int, Int, Int)> {
  observations = samples.map(((score, is_positive)) => Observation { score, is_positive })
  pool(observations).map(it => (it.lowest, it.highest, it.positives, it.weight))
}

expect pooled([]).is_empty()
expect pooled([(2, true), (1, false)]) == [(1, 1, 0, 1), (2, 2, 1, 1)]
expect pooled([(1, true), (2, false)]) == [(1, 2, 1, 2)]

test "a violation reaches back through several pools" {
  samples = [(1, true), (1, false), (2, true), (3, false), (4, false), (5, true)]
  expect pooled(samples) == [(1, 4, 2, 5), (5, 5, 1, 1)]
}

// Taken one at a time, the first sample at 2 would pull 1 into its pool.
test "ties are pooled before any merging" {
  samples = [(1, true), (1, false), (2, false), (2, true), (2, true), (2, true)]
  expect pooled(samples) == [(1, 1, 1, 2), (2, 2, 3, 4)]
}

type FewScores = Int where -4 <= it <= 4  // so that there are many ties

// The textbook definition of an isotonic regression, which does no pooling: the value at a score is
// the greatest, over ranges' starts, of the least rate of a range that has the score.
fn min_max_rate(samples: [(FewScores, Bool)], score: Int) -> F64 {
  var greatest = 0.0
  for low in -4..=score {
    var least = 1.0
    for high in score..=4 {
      inside = samples.filter(sample => low <= sample.0 <= high)
      least = min(least, F64(inside.count(sample => sample.1)) / F64(inside.size))
    }

    greatest = max(greatest, least)
  }

  greatest
}

test "pooling gives the isotonic regression" (samples: List<(FewScores, Bool)>) {
  pools = pool(samples.map(((score, is_positive)) => Observation { score, is_positive }))
  for (score, _) in samples {
    found = pools.first_where(it => it.lowest <= score <= it.highest) else panic("it has no pool")
    expect F64(found.positives) / F64(found.weight) == min_max_rate(samples, score)
  }
}

test "the samples' order doesn't matter" (samples: List<(FewScores, Bool)>) {
  observations = samples.map(((score, is_positive)) => Observation { score, is_positive })
  expect pool(observations.reversed()) == pool(observations)
}
