// What one more sample does to a class's bins.
part of reliability

spec fn gained_sample(bins: Bins, was: Bins, probability: Int, is_positive: Bool) -> Bool {
  bins.sum(bin => bin.samples) == was.sum(bin => bin.samples) + 1
    and bins.sum(bin => bin.positives) == was.sum(bin => bin.positives) + Int(is_positive)
    and every at, bin in bins {
      if is_in_bin(probability, at) {
        bin.samples == was[at].samples + 1
          and bin.positives == was[at].positives + Int(is_positive)
          and bin.total_predicted == was[at].total_predicted + probability
      } else {
        bin == was[at]
      }
    }
}

proof fn one_more_sample(
  bins: Bins,
  was: Bins,
  predicted: [Int],
  probability: Int,
  column: [Observation],
) {
  require predicted.size < column.size, are_bins_of(was, predicted, column)
  require gained_sample(bins, was, probability, column[predicted.size].is_positive)
  claim are_bins_of(bins, predicted + [probability], column)

  prove every at in 0..bins_per_class {
    positives_in_bin(at, predicted + [probability], column)
      == positives_in_bin(at, predicted, column)
        + Int(is_in_bin(probability, at) and column[predicted.size].is_positive)
  }
}
