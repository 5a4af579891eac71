expect bin_of(0) == 0 and bin_of(99_999) == 0 and bin_of(100_000) == 1
expect bin_of(899_999) == 8 and bin_of(900_000) == 9 and bin_of(1_000_000) == 9

type FewScores = Int where 0 <= it <= 5
type Label = Int where 0 <= it <= 2
type Floor = Int where 0 <= it <= 333_333
data Sample { scores: [FewScores; 3], label: Label }

fn columns_of(samples: [Sample]) -> List<List<Observation>> {
  List.filled_by(3, class => samples.map(sample => {
    Observation { score: sample.scores[class], is_positive: sample.label == class }
  }))
}

test "each class counts every sample once, however they're split" (
  a: List<Sample>,
  b: List<Sample>,
  floor: Floor,
) {
  samples = a + b
  if samples.is_empty() { return }
  maps = columns_of(samples).map(column => isotonic.fit(column))
  var joined = tally(maps, floor, columns_of(a))
  joined.add(tally(maps, floor, columns_of(b)))
  expect joined == tally(maps, floor, columns_of(samples))

  for class, bins in joined.bins {
    expect bins.sum(bin => bin.samples) == samples.size
    expect bins.sum(bin => bin.positives) == samples.count(sample => sample.label == class)
  }

  expect joined.bins.sum(bins => bins.sum(bin => bin.total_predicted)) == samples.size * 1_000_000
  expect joined.bins.all(bins => bins.all(bin => bin.total_predicted >= bin.samples * floor))
}

test "the largest model's rates don't overflow" {
  var full = Table(2)
  full.bins[1][9] = Bin {
    samples: 5_000_000,
    positives: 5_000_000,
    total_predicted: 5_000_000 * one,
  }

  var sheet = full.to_sheet()
  expect sheet.take_text().lines()[1..] == ["1,900000,1000000,5000000,5000000,1000000,1000000"]
}
