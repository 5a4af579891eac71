// What `State.rules` asks of a model's fits. Each function is about one change, by the viewer's
// team. Together they keep the stored fits just those that the model's FitNumbers list, each as it
// was made.
part proofs/fit_rules

import server/private_rows { Private }
import server/saved_state { Tx }
import ./access { Viewer }
import ./fit_numbers { FitNumbers }
import ./millionths { one }
import ./model { Fit, Model }
import ./model_changes { earlier_version }
import ./state { State }

pub inline fn enforce(viewer: Viewer, before: State, after: State, edit tx: Tx) {
  refits_after_withdrawal = tx.keeps_rule(
    "a withdrawal starts a refit of what's left",
    withdrawals_are_refitted(viewer, before, after),
  )
  proved require refits_after_withdrawal

  moves_pin_alone =
    tx.keeps_rule("a pin changes only by itself", pins_move_alone(viewer, before, after))
  proved require moves_pin_alone

  moves_floor_alone =
    tx.keeps_rule("a floor changes only by itself", floors_move_alone(viewer, before, after))
  proved require moves_floor_alone

  refits_after_floor =
    tx.keeps_rule("a new floor starts a fit", floors_are_fitted(viewer, before, after))
  proved require refits_after_floor

  agrees_with_fit =
    tx.keeps_rule("a model agrees with its fit", fits_match_models(viewer, before, after))
  proved require agrees_with_fit

  leaves_kept_fits =
    tx.keeps_rule("a fit stays the same while it's kept", kept_fits_stay(viewer, before, after))
  proved require leaves_kept_fits

  stores_only_kept_fits =
    tx.keeps_rule("only kept fits are stored", only_kept_fits_are_stored(viewer, before, after))
  proved require stores_only_kept_fits

  tx.guard_rule("a fit counts each sample once", fits_are_complete(viewer, before, after))
}

// A model's `fitted_count` is its latest fit's count, and the fit in memory is the one in use. A
// new fit began after the model's last withdrawal, and leaves it fitting if it has another floor.
inline fn fits_match_models(viewer: Viewer, before: State, after: State) -> Bool {
  models_match = model_changes.all(viewer, before, after, (key, was, model) => {
    counts_match = if model.fits.latest == was.fits.latest {
      model.fitted_count == was.fitted_count
    } else {
      model.fits.latest == was.fits.latest + 1
        and fit_at(viewer, after, key, model.fits.latest) is some(latest)
        and viewer.open(latest).sample_count == model.fitted_count
        and viewer.open(latest).withdrawn_count == model.withdrawn_count
        and model.has_new_floor == (viewer.open(latest).floor != model.floor)
    }

    counts_match
      and (model.fits.in_use() == was.fits.in_use() or uses_right_fit(viewer, after, key))
  })

  models_match
    and after.fits.all_changes(before.fits, (key, _, _) => uses_right_fit(viewer, after, key))
}

fn uses_right_fit(viewer: Viewer, state: State, key: (Text, Text)) -> Bool {
  viewer.fit_in_memory(state, key) == viewer.find_model(state, key)?.fits.in_use()
}

// A fit may move between the two tables, but its number finds the same fit while it's kept.
inline fn kept_fits_stay(viewer: Viewer, before: State, after: State) -> Bool {
  used_ones_stay = after.fits.all_changes(before.fits, (key, old_row, row) => {
    (old_row is not some(left) or stays(viewer, before, after, key, viewer.open(left).number))
      and (row is not some(came) or stays(viewer, before, after, key, viewer.open(came).number))
  })

  used_ones_stay and after.spare_fits.all_changes(before.spare_fits, ((team, id, number), _, _) => {
    stays(viewer, before, after, (team, id), number)
  })
}

fn stays(viewer: Viewer, before: State, after: State, key: (Text, Text), number: Int) -> Bool {
  claim if changes_no_kept_fit(viewer, before, after) or after.models.row(key) is none { result }

  model = viewer.find_model(after, key) else return true
  was = earlier_version(viewer, before.models.get(key), model)
  not model.fits.keeps(number)
    or number > was.fits.latest
    or fit_at(viewer, after, key, number) == fit_at(viewer, before, key, number)
}

// A spare is saved under its own number and only if it's kept, and is removed when it's dropped.
inline fn only_kept_fits_are_stored(viewer: Viewer, before: State, after: State) -> Bool {
  added_are_kept = after.spare_fits.all_changes(before.spare_fits, ((team, id, number), _, row) => {
    fit = viewer.open(row else return true)
    model = viewer.find_model(after, (team, id)) else return false
    fit.number == number and model.fits.keeps(number)
  })

  added_are_kept and model_changes.all(viewer, before, after, ((team, id), was, model) => {
    has_no_dropped_fit(after, team, id, was.fits, model.fits)
  })
}

fn has_no_dropped_fit(state: State, team: Str, id: Str, was: FitNumbers, now: FitNumbers) -> Bool {
  claim result == every number: Int {
    if was.keeps(number) and not now.keeps(number) {
      state.spare_fits.row((team, id, number)) is none
    }
  }

  for number in was.kept() {
    if not now.keeps(number) and state.spare_fits.has((team, id, number)) { return false }
  }

  true
}

// A change that pins or unpins does nothing else to the model, so no upload, refit or withdrawal
// can move a pin.
inline fn pins_move_alone(viewer: Viewer, before: State, after: State) -> Bool {
  model_changes.all(viewer, before, after, (_, was, model) => {
    (model.fits.pins == was.fits.pins and model.fits.is_pinned == was.fits.is_pinned)
      or (model.fits.latest == was.fits.latest and model == Model { ..was, fits: model.fits })
  })
}

// A withdrawal asks for a fit of all that's left, and the model is fitting until it has one.
inline fn withdrawals_are_refitted(viewer: Viewer, before: State, after: State) -> Bool {
  model_changes.all(viewer, before, after, (_, was, model) => {
    has_new_fit = model.fits.latest != was.fits.latest
    if model.withdrawn_count != was.withdrawn_count {
      model.has_new_withdrawal and model.requested_count == model.sample_count and not has_new_fit
    } else {
      model.has_new_withdrawal == (was.has_new_withdrawal and not has_new_fit)
    }
  })
}

// A change that sets the floor does nothing else to the model. So no upload, refit or withdrawal
// can move a floor, and a floor can't ask for samples that are held back.
inline fn floors_move_alone(viewer: Viewer, before: State, after: State) -> Bool {
  model_changes.all(viewer, before, after, (_, was, model) => {
    model.floor == was.floor
      or model == Model { ..was, floor: model.floor, has_new_floor: model.has_new_floor }
  })
}

// A model that has a fit is fitting from when its floor changes until it gets another.
inline fn floors_are_fitted(viewer: Viewer, before: State, after: State) -> Bool {
  model_changes.all(viewer, before, after, (_, was, model) => {
    needs_fit = was.has_new_floor or (model.floor != was.floor and model.fits.latest > 0)
    model.fits.latest != was.fits.latest or model.has_new_floor == needs_fit
  })
}

// A new fit follows a withdrawal or a new floor, or has more samples than the last, and its table
// has counted each of them once.
inline fn fits_are_complete(viewer: Viewer, before: State, after: State) -> Bool {
  model_changes.all(viewer, before, after, (key, was, model) => {
    if model.fits.latest == was.fits.latest { return true }
    stored = fit_at(viewer, after, key, model.fits.latest) else return false
    fit = viewer.open(stored)
    (was.has_new_withdrawal or was.has_new_floor or fit.sample_count > was.fitted_count)
      and is_complete(fit, model.class_count)
  })
}

// Each sample is in one bin of each class, has one label, and has probabilities that add up to one.
fn is_complete(fit: Fit, class_count: Int) -> Bool {
  by_class = fit.reliability.bins
  fit.maps.size == class_count
    and by_class.size == class_count
    and by_class.all(bins => bins.sum(bin => bin.samples) == fit.sample_count)
    and by_class.sum(bins => bins.sum(bin => bin.positives)) == fit.sample_count
    and by_class.sum(bins => bins.sum(bin => bin.total_predicted)) == fit.sample_count * one
}

fn fit_at(viewer: Viewer, state: State, key: (Text, Text), number: Int) -> Private<Fit>? {
  if viewer.fit_in_memory(state, key) == number {
    state.fits.get(key)
  } else {
    state.spare_fits.get((key.0, key.1, number))
  }
}
