// Reliability tables, which compare each class's calibrated probabilities with how often it was the
// label.
import csv
import ./calibrated
import ./isotonic { IsotonicMap }
import ./millionths { Millionths, one }
import ./pooling { Observation }

const bins_per_class = 10
const bin_width = one / bins_per_class

// The samples whose probability for one class fell in one tenth of the range.
pub data Bin { samples: Size = 0, positives: Size = 0, total_predicted: Size = 0 }

pub data Table { bins: List<[Bin; bins_per_class]> }  // by class

pub fn Table.new(class_count: Size) -> Table {
  Table { bins: List.filled(class_count, [Bin {}; bins_per_class]) }
}

// `columns` has the same samples for each class.
pub fn tally(maps: [IsotonicMap], columns: [List<Observation>]) -> Table {
  var tallied = Table(maps.size)
  for sample in 0..columns[0].size {
    scores = columns.map(column => column[sample].score)
    for class, probability in calibrated.calibrate(maps, scores).probabilities {
      is_positive = columns[class][sample].is_positive
      one_sample = Bin { samples: 1, positives: Int(is_positive), total_predicted: probability }
      tallied.bins[class][bin_of(probability)].add(one_sample)
    }
  }

  tallied
}

// The last bin has 1,000,000 too.
fn bin_of(probability: Millionths) -> Int { min(probability / bin_width, bins_per_class - 1) }

fn Bin.add(edit self, other: Bin) {
  @samples += other.samples
  @positives += other.positives
  @total_predicted += other.total_predicted
}

pub fn Table.add(edit self, other: Table) {
  for class, bins in other.bins {
    for at, bin in bins { @bins[class][at].add(bin) }
  }
}

// An empty bin has no rates, so it has no row.
pub fn Table.to_sheet(self) -> csv.Writer {
  var sheet = csv.Writer.for_programs(',')
  sheet.write_row(["class", "from", "through", "samples", "positives", "predicted", "observed"])
  for class, bins in @bins {
    for at, bin in bins {
      if bin.samples == 0 { continue }
      last = if at == bins_per_class - 1 { one } else { (at + 1) * bin_width - 1 }
      predicted = millionths.mean(bin.total_predicted, bin.samples)
      observed = millionths.rate(bin.positives, bin.samples)
      cells = [class, at * bin_width, last, bin.samples, bin.positives, predicted, observed]
      sheet.write_row(cells.map(cell => "{cell}"))
    }
  }

  sheet
}
