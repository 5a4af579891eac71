// What `State.rules` asks of a model's counts and its columns. Each function is about one
// change, by the viewer's team. Together they keep each class's columns a chain of the model's
// `sample_count` samples, with no overlap, and gaps only where a batch was withdrawn. That chain is
// what a fit reads.
import server/saved_state { Tx }
import ./access { Viewer }
import ./model { scores_in }
import ./model_changes { earlier_version }
import ./state { State }

pub inline fn enforce(viewer: Viewer, before: State, after: State, edit tx: Tx) {
  stores_each_sample =
    tx.keeps_rule("each class stores each sample", samples_are_stored(viewer, before, after))
  proved require stores_each_sample

  counts_each_sample =
    tx.keeps_rule("each stored sample is counted once", columns_are_counted(viewer, before, after))
  proved require counts_each_sample

  withdraws_whole_batch = tx.keeps_rule(
    "a sample lasts until its batch is withdrawn or its model deleted",
    withdrawals_are_whole(viewer, before, after),
  )
  proved require withdraws_whole_batch

  charges_each_score =
    tx.keeps_rule("each score counts toward the quota", scores_are_charged(viewer, before, after))
  proved require charges_each_score

  requests_whole_batches =
    tx.keeps_rule("a refit is of whole batches", requests_are_whole(viewer, before, after))
  proved require requests_whole_batches

  tx.guard_rule(
    "a team stores no more while it has deleted samples",
    deleted_samples_go_first(viewer, before, after),
  )
}

// A model keeps its classes, and its samples unless they're withdrawn, and when it gains samples,
// every class gets a column.
inline fn samples_are_stored(viewer: Viewer, before: State, after: State) -> Bool {
  model_changes.all(viewer, before, after, ((team, id), was, model) => {
    if model.class_count != was.class_count
        or model.uploaded_count() < was.uploaded_count()
        or model.withdrawn_count < was.withdrawn_count {
      return false
    }

    model.uploaded_count() == was.uploaded_count() or every class in 0..model.class_count {
      after.columns.has((team, id, class, was.uploaded_count()))
    }
  })
}

// A new column begins where the model's samples ended, and has just those that it gained.
inline fn columns_are_counted(viewer: Viewer, before: State, after: State) -> Bool {
  after.columns.all_changes(before.columns, ((team, id, class, first), _, row) => {
    size = viewer.open(row else return true).observations.size
    model = viewer.find_model(after, (team, id)) else return false
    was = earlier_version(viewer, before.models.get((team, id)), model)
    0 <= class < model.class_count
      and size >= 1
      and first == was.uploaded_count()
      and size == model.uploaded_count() - was.uploaded_count()
  })
}

// A model loses columns only in a withdrawal, which takes one batch from every class, and counts
// just that batch's samples as withdrawn.
inline fn withdrawals_are_whole(viewer: Viewer, before: State, after: State) -> Bool {
  takes_one_batch = model_changes.all(viewer, before, after, ((team, id), was, model) => {
    model.withdrawn_count == was.withdrawn_count
      or (model.uploaded_count() == was.uploaded_count()
        and after.columns.count_under((team, id, 0))
          == before.columns.count_under((team, id, 0)) - 1)
  })

  takes_one_batch
    and after.columns.all_changes(before.columns, ((team, id, class, first), old_row, _) => {
      size = viewer.open(old_row else return true).observations.size
      model = viewer.find_model(after, (team, id)) else return true
      was = earlier_version(viewer, before.models.get((team, id)), model)
      if size != model.withdrawn_count - was.withdrawn_count { return false }
      if class == 0 {
        every other in 0..model.class_count { not after.columns.has((team, id, other, first)) }
      } else {
        not after.columns.has((team, id, 0, first))
      }
    })
}

// A withdrawal gives back no more than its batch was charged.
inline fn scores_are_charged(viewer: Viewer, before: State, after: State) -> Bool {
  model_changes.all(viewer, before, after, (_, was, model) => {
    withdrawn = model.withdrawn_count - was.withdrawn_count
    if withdrawn > 0 {
      return was.quota_used - model.quota_used
        <= score_count(max(withdrawn, 100), model.class_count)
    }

    model.quota_used - was.quota_used
      >= score_count(model.sample_count - was.sample_count, model.class_count)
  })
}

fn score_count(sample_count: Int, class_count: Int) -> i128 {
  claim result == scores_in(sample_count, class_count)

  i128(sample_count) * class_count
}

// The quota leaves out deleted models. So that it still bounds the disk, a team's columns may only
// grow once those models' samples are gone.
inline fn deleted_samples_go_first(viewer: Viewer, before: State, after: State) -> Bool {
  after.deleted_models.count_under(viewer.team()) == 0
    or after.columns.total_change(before.columns, stored => viewer.open(stored).quota_used()) <= 0
}

// A refit is asked of all the samples so far, so it ends where a batch does.
inline fn requests_are_whole(viewer: Viewer, before: State, after: State) -> Bool {
  model_changes.all(viewer, before, after, (_, was, model) => {
    model.requested_count == was.requested_count or model.requested_count == model.sample_count
  })
}
