expect renormalize([250_000, 750_000], 0) == [250_000, 750_000]
expect renormalize([0, 1, 0], 0) == [0, 1_000_000, 0]
expect renormalize([0, 0, 0], 0) == [333_334, 333_333, 333_333]
expect renormalize([1_000_000, 1_000_000, 1_000_000], 0) == [333_334, 333_333, 333_333]

// 1/3 and 2/3 lose .33 and .67, but 1/6 and 5/6 lose .67 and .33.
test "the remainder goes by the raw entries, and not by what rounding took from them" {
  expect renormalize([1, 2], 0) == [333_333, 666_667]
  expect renormalize([1, 5], 0) == [166_666, 833_334]
}

test "a remainder of several millionths is given out one at a time" {
  expect renormalize([1, 1, 1, 1, 2, 1, 0], 0)
    == [142_857, 142_857, 142_857, 142_857, 285_715, 142_857, 0]
  expect renormalize([0, 1, 1, 1, 1, 1, 1], 0)
    == [0, 166_667, 166_667, 166_667, 166_667, 166_666, 166_666]
}

test "ties go to the lower class in a long vector too" {
  shares = renormalize(List<Millionths>.filled(997, 5), 0)
  expect shares[..9].all(share => share == 1_004) and shares[9..].all(share => share == 1_003)
}

test "every class gets the floor, and the rest is shared by the raw entries" {
  expect renormalize([1_000_000, 0], 1_000) == [999_000, 1_000]
  expect renormalize([750_000, 250_000], 100_000) == [700_000, 300_000]
  expect renormalize([666_667, 500_000, 0], 1_000) == [570_715, 428_285, 1_000]
  expect renormalize([0, 0, 0], 1_000) == [333_334, 333_333, 333_333]
}

test "the highest floor leaves only a remainder, which goes to the largest raw entries" {
  expect renormalize([1_000_000, 0], 500_000) == [500_000, 500_000]
  expect renormalize([0, 500_000, 666_667], 333_333) == [333_333, 333_333, 333_334]
  expect renormalize([0, 1, 0, 0, 0, 0], 166_666)
    == [166_666, 166_670, 166_666, 166_666, 166_666, 166_666]
}
