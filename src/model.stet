// A model stands for one of a team's classifiers. Its samples are numbered from 0 as they arrive,
// and never change.
import error
import ./pooling { Observation }

pub type ModelName = Text where 1 <= it.size <= 200
pub type ClassCount = Int where 2 <= it <= 1_000

// A fit holds all of one class's samples in memory.
const max_samples = 5_000_000

// Every batch takes a row for each class, so a small one is charged for this many samples.
const min_charged_samples = 100

// `quota_used` is in scores.
pub data Model {
  name: ModelName,
  class_count: ClassCount,
  sample_count: Size = 0,
  quota_used: Size = 0,
}

pub fn Model.add_batch(edit self, size: Size) {
  if @sample_count + size > max_samples {
    fail error.conflict("a model may have at most 5,000,000 samples", code: "model_full")
  }

  @sample_count += size
  @quota_used += max(size, min_charged_samples) * @class_count
}

// One batch, as one class sees it. Batches are stored this way so that fitting a class reads only
// that class's scores.
pub data Column { observations: List<Observation> }
