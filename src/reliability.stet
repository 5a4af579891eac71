// Reliability tables, which compare each class's calibrated probabilities with how often it was the
// label.
part proofs/reliability

import csv
import ./calibrated
import ./isotonic { IsotonicMap }
import ./millionths { Millionths, one }
import ./pooling { Observation }

const bins_per_class = 10
const bin_width = one / bins_per_class

// The samples whose probability for one class fell in one tenth of the range.
pub data Bin { samples: Size = 0, positives: Size = 0, total_predicted: Size = 0 }

pub type Bins = [Bin; bins_per_class]
pub data Table { bins: List<[Bin; bins_per_class]> }  // by class

pub fn Table.new(class_count: Size) -> Table {
  Table { bins: List.filled(class_count, [Bin {}; bins_per_class]) }
}

// Whether a probability is in the tenth `at`. The last has 1,000,000 too.
pub spec fn is_in_bin(probability: Int, at: Int) -> Bool {
  100_000 * at <= probability < 100_000 * (at + 1) or (at == 9 and probability == 1_000_000)
}

// One class's calibrated probability for each of the first `count` samples.
pub spec fn predictions(
  maps: [IsotonicMap],
  floor: Millionths,
  columns: [List<Observation>],
  class: Int,
  count: Int,
) -> [Int] {
  range_list(0, count)
    .map(sample => Int(probabilities_of(maps, floor, columns, sample).get(class) else 0))
}

// Each bin has the counts of just those samples whose probability is in its tenth.
pub spec fn are_bins_of(bins: Bins, predicted: [Int], column: [Observation]) -> Bool {
  every at, bin in bins {
    bin.samples == predicted.count(probability => is_in_bin(probability, at))
      and bin.total_predicted
        == predicted.sum(probability => if is_in_bin(probability, at) { probability } else { 0 })
      and bin.positives == positives_in_bin(at, predicted, column)
  }
}

pub spec fn positives_in_bin(at: Int, predicted: [Int], column: [Observation]) -> Int {
  range_list(0, min(predicted.size, column.size)).count(
    sample => is_in_bin(predicted.get(sample) else 0, at)
      and column.get(sample)?.is_positive == true
  )
}

pub spec fn total_positives(by_class: [Bins]) -> Int {
  by_class.sum(bins => bins.sum(bin => bin.positives))
}

// How many classes say that they're this sample's label.
pub spec fn label_count(columns: [List<Observation>], sample: Int) -> Int {
  columns.count(column => column.get(sample)?.is_positive == true)
}

// `columns` has the same samples for each class.
pub fn tally(maps: [IsotonicMap], floor: Millionths, columns: [List<Observation>]) -> Table {
  require columns.size == maps.size, not maps.is_empty(), floor * maps.size <= one
  require every column in columns { column.size == columns[0].size }
  claim result.bins.size == maps.size
  claim every class, bins in result.bins {
    are_bins_of(bins, predictions(maps, floor, columns, class, columns[0].size), columns[class])
  }

  // Each class counts every sample once, and each of its positives once.
  claim every class, bins in result.bins {
    bins.sum(bin => bin.samples) == columns[class].size
      and bins.sum(bin => bin.positives) == columns[class].count(seen => seen.is_positive)
  }

  // If each sample has one label, there are as many positives as samples.
  claim if every sample in 0..columns[0].size { label_count(columns, sample) == 1 } {
    total_positives(result.bins) == columns[0].size
  }

  var tallied = Table(maps.size)
  for sample in 0..columns[0].size {
    invariant tallied.bins.size == maps.size
    invariant every class, bins in tallied.bins {
      are_bins_of(bins, predictions(maps, floor, columns, class, sample), columns[class])
    }

    invariant every class, bins in tallied.bins {
      bins.sum(bin => bin.samples) == sample
        and bins.sum(bin => bin.positives)
          == columns[class][..sample].count(seen => seen.is_positive)
    }

    invariant if every done in 0..sample { label_count(columns, done) == 1 } {
      total_positives(tallied.bins) == sample
    }

    spec was = tallied.bins
    probabilities = probabilities_of(maps, floor, columns, sample)
    tallied.add_sample(probabilities, columns, sample)
    prove every class, bins in tallied.bins {
      are_bins_of(bins, predictions(maps, floor, columns, class, sample + 1), columns[class])
    } by {
      prove predictions(maps, floor, columns, class, sample + 1)
        == predictions(maps, floor, columns, class, sample) + [Int(probabilities[class])]
      one_more_sample(
        bins,
        was[class],
        predictions(maps, floor, columns, class, sample),
        probabilities[class],
        columns[class],
      )
    }
  }

  tallied
}

fn probabilities_of(
  maps: [IsotonicMap],
  floor: Millionths,
  columns: [List<Observation>],
  sample: Int,
) -> List<Millionths> {
  calibrated.calibrate(maps, floor, columns.map(column => column[sample].score)).probabilities
}

fn Table.add_sample(
  edit self,
  probabilities: [Millionths],
  columns: [List<Observation>],
  sample: Int,
) {
  proved require probabilities.size == @bins.size and columns.size == @bins.size
  proved require every column in columns { 0 <= sample < column.size }
  claim @bins.size == old @bins.size
  claim total_positives(@bins) == total_positives(old @bins) + label_count(columns, sample)
  claim every class, bins in @bins {
    gained_sample(
      bins,
      (old @bins)[class],
      probabilities[class],
      columns[class][sample].is_positive,
    )
  }

  for class, probability in probabilities {
    invariant total_positives(@bins)
      == total_positives(old @bins) + label_count(columns[..class], sample)
    invariant every done in 0..class {
      gained_sample(
        @bins[done],
        (old @bins)[done],
        probabilities[done],
        columns[done][sample].is_positive,
      )
    }

    is_positive = columns[class][sample].is_positive
    one_sample = Bin { samples: 1, positives: Int(is_positive), total_predicted: probability }
    @bins[class][bin_of(probability)].add(one_sample)
  }
}

// The last bin has 1,000,000 too.
fn bin_of(probability: Millionths) -> Int { min(probability / bin_width, bins_per_class - 1) }

fn Bin.add(edit self, other: Bin) {
  @samples += other.samples
  @positives += other.positives
  @total_predicted += other.total_predicted
}

pub spec fn is_total(bin: Bin, a: Bin, b: Bin) -> Bool {
  bin.samples == a.samples + b.samples
    and bin.positives == a.positives + b.positives
    and bin.total_predicted == a.total_predicted + b.total_predicted
}

pub fn Table.add(edit self, other: Table) {
  require other.bins.size == @bins.size
  claim @bins.size == other.bins.size
  claim every class, bins in @bins {
    every at, bin in bins { is_total(bin, (old @bins)[class][at], other.bins[class][at]) }
  }

  for class, bins in other.bins {
    for at, bin in bins { @bins[class][at].add(bin) }
  }
}

// An empty bin has no rates, so it has no row.
pub fn Table.to_sheet(self) -> csv.Writer {
  var sheet = csv.Writer.for_programs(',')
  sheet.write_row(["class", "from", "through", "samples", "positives", "predicted", "observed"])
  for class, bins in @bins {
    for at, bin in bins {
      if bin.samples == 0 { continue }
      last = if at == bins_per_class - 1 { one } else { (at + 1) * bin_width - 1 }
      mean = millionths.mean(bin.total_predicted, bin.samples)
      observed = millionths.rate(bin.positives, bin.samples)
      cells = [class, at * bin_width, last, bin.samples, bin.positives, mean, observed]
      sheet.write_row(cells.map(cell => "{cell}"))
    }
  }

  sheet
}
