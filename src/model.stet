// A model stands for one of a team's classifiers. Its samples are numbered from 0 as they arrive,
// and never change. A withdrawn batch leaves a gap in the numbers.
import error
import json { Json }
import server/store
import ./fit_numbers { FitNumbers }
import ./isotonic { IsotonicMap }
import ./millionths { Millionths, one }
import ./pooling { Observation }
import ./reliability

pub type ModelName = Text where 1 <= it.size <= 200
pub type ClassCount = Int where 2 <= it <= 1_000

// A fit holds all of one class's samples in memory.
const max_samples = 5_000_000

// Every batch takes a row for each class, so a small one is charged for this many samples.
const min_charged_samples = 100

pub data Model {
  name: ModelName,
  class_count: ClassCount,
  sample_count: Size = 0,  // without those that were withdrawn
  withdrawn_count: Size = 0,
  requested_count: Size = 0,  // how many of the samples the team has asked to have fitted
  fitted_count: Size = 0,     // how many the latest fit was made from
  quota_used: Size = 0,       // in scores
  fits: FitNumbers = FitNumbers(),
  has_new_withdrawal: Bool = false,  // since the latest fit
  floor: Millionths = 0,
  has_new_floor: Bool = false,  // since the latest fit began
} where requested_count <= sample_count and (fitted_count <= requested_count or has_new_withdrawal)

pub Model is store.Row {
  version = 2
  fn upgrade(take old: ModelV1) -> Model {
    Model {
      name: old.name,
      class_count: old.class_count,
      sample_count: old.sample_count,
      requested_count: old.requested_count,
      fitted_count: old.fitted_count,
      quota_used: old.quota_used,
      fits: FitNumbers(latest: if old.fitted_count == 0 { 0 } else { 1 }),
    }
  }
}

// A model as it was saved before fits had numbers, when it kept just one.
data ModelV1 {
  name: ModelName,
  class_count: ClassCount,
  sample_count: Size = 0,
  requested_count: Size = 0,
  fitted_count: Size = 0,
  quota_used: Size = 0,
} where fitted_count <= requested_count <= sample_count

pub ModelV1 is store.Row

pub fn Model.is_fitting(self) -> Bool {
  @fitted_count < @requested_count or @has_new_withdrawal or @has_new_floor
}

// This is also the number that the next sample gets.
pub fn Model.uploaded_count(self) -> Int { @sample_count + @withdrawn_count }

// Whether a batch has been withdrawn since the model had this `withdrawn_count`. If so, a fit that
// began then is abandoned, since it may have read that batch.
pub fn Model.has_withdrawal_since(self, withdrawn_count: Size) -> Bool {
  @withdrawn_count != withdrawn_count
}

pub type Status = unfitted | fitting | ready

pub fn Model.status(self) -> Status {
  if @is_fitting() { :fitting } else if @fitted_count == 0 { :unfitted } else { :ready }
}

// This is opaque because the proof of the store's rules gets lost if it can see the product.
pub spec fn scores_in(sample_count: Int, class_count: Int) -> Int {
  opaque
  sample_count * class_count
}

pub fn Model.add_batch(edit self, size: Size) {
  claim fails == (old @sample_count + size > 5_000_000)
  claim if succeeds {
    @sample_count == old @sample_count + size
      and @quota_used - old @quota_used >= scores_in(size, @class_count)
  }

  claim identical(self, Model { ..old self, sample_count: @sample_count, quota_used: @quota_used })

  if @sample_count + size > max_samples {
    fail error.conflict("a model may have at most 5,000,000 samples", code: "model_full")
  }

  @sample_count += size
  @quota_used += max(size, min_charged_samples) * @class_count
}

// Asks for a fit of all the samples so far, including any that were held back.
pub fn Model.request_fit(edit self) {
  claim identical(self, Model { ..old self, requested_count: old @sample_count })

  @requested_count = @sample_count
}

// Takes a batch out of the counts, and asks for a fit of the rest.
pub fn Model.withdraw_batch(edit self, size: Size) {
  require 1 <= size <= @sample_count
  claim fails == (size == old @sample_count)
  claim if succeeds {
    @sample_count == old @sample_count - size
      and @withdrawn_count == old @withdrawn_count + size
      and @requested_count == @sample_count
      and @has_new_withdrawal
      and old @quota_used - @quota_used == scores_in(max(size, 100), @class_count)
  }

  claim identical(@fits, old @fits) and @fitted_count == old @fitted_count

  if size == @sample_count {
    fail error.conflict("a model's only batch can't be withdrawn", code: "last_batch")
  }

  @has_new_withdrawal = true
  @requested_count = @sample_count - size
  @sample_count -= size
  @withdrawn_count += size
  @quota_used -= max(size, min_charged_samples) * @class_count
}

// A fit keeps the floor that it was made with, so a model that has one needs another. That one
// takes no samples that are being held back.
pub fn Model.set_floor(edit self, floor: Int) {
  claim succeeds == (0 <= floor and floor * @class_count <= 1_000_000)
  claim if succeeds { @floor == floor }
  claim if fails or floor == old @floor { identical(self, old self) }
  claim if @floor != old @floor and @fits.latest > 0 { @is_fitting() }
  claim identical(self, Model { ..old self, floor: @floor, has_new_floor: @has_new_floor })

  highest = one / @class_count
  if not (0 <= floor <= highest) {
    fail error.bad_request("this model's floor must be 0 to {highest}", code: "bad_floor")
  }

  if floor != @floor and @fits.latest > 0 { @has_new_floor = true }
  @floor = floor
}

// One batch, as one class sees it. Batches are stored this way so that fitting a class reads only
// that class's scores.
pub data Column { observations: List<Observation> }

pub fn Column.quota_used(self) -> Size { max(@observations.size, min_charged_samples) }

// A map for each class and their reliability. It's made from the oldest `sample_count` samples that
// hadn't been withdrawn when it began, and stays the same if some of those are withdrawn later.
pub data Fit {
  sample_count: Size,
  maps: List<IsotonicMap>,
  reliability: reliability.Table,
  withdrawn_count: Size = 0,  // the model's, when the fit began
  number: Int = 1,            // Set as it's saved. One from before fits had numbers is fit 1.
  floor: Millionths = 0,      // the model's, when the fit began
}

// The saved job that makes a Fit.
pub data Refit { team: Text, model: Text }
pub Refit is Json { is_saved = true }
