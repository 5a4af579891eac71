// Storing a model's fits. The one in use is in memory and the spares are on disk, so a fit moves
// from one table to the other when the model's FitNumbers change.
import server/private_rows { Private }
import ./access { Viewer }
import ./fit_numbers { FitNumbers }
import ./fit_rules
import ./model { Fit }
import ./state { State }

// Saves a fit that has just finished, as the model's latest.
pub fn add(edit state: State, viewer: Viewer, id: Str, take fit: Fit) {
  claim if succeeds { fit_rules.adds_fit(viewer, old state, state, id, old fit) }
  claim fit_rules.changes_no_kept_fit(viewer, old state, state)
  claim fit_rules.saves_only_kept_fits(viewer, old state, state)
  claim fit_rules.removes_dropped_fits(viewer, old state, state)

  var model = viewer.model(state, id)
  was = model.fits
  check_in_use(state, viewer, id, was)
  model.fits.add()
  model.fitted_count = fit.sample_count
  model.has_new_withdrawal = false
  model.has_new_floor = fit.floor != model.floor  // It may have changed during the fit.
  fit.number = model.fits.latest
  if model.fits.is_pinned {
    state.spare_fits.insert((viewer.team(), id, model.fits.latest), viewer.own(fit))
  } else {
    put_in_use(edit state, viewer, id, viewer.own(fit))
  }

  remove_dropped(edit state, viewer, id, was, model.fits)
  state.models.put(viewer.key(id), viewer.own(model))
}

// Pins that fit, or unpins if there's none.
pub fn set_pin(edit state: State, viewer: Viewer, id: Str, wanted: Int?) {
  claim if succeeds { fit_rules.moves_only_pin(viewer, old state, state, id) }
  claim fit_rules.changes_no_kept_fit(viewer, old state, state)
  claim fit_rules.saves_only_kept_fits(viewer, old state, state)
  claim fit_rules.removes_dropped_fits(viewer, old state, state)

  var model = viewer.model(state, id)
  was = model.fits
  match wanted {
    some(number) => if not model.fits.pin(number) { fail access.no_fit() }
    none => model.fits.unpin()
  }

  check_in_use(state, viewer, id, was)
  if model.fits.in_use() is some(number) and was.in_use() != number {
    spare = state.spare_fits.get((viewer.team(), id, number)) else panic("a kept fit is stored")
    if viewer.open(spare).number != number { panic("a spare fit is under its own number") }
    state.spare_fits.remove((viewer.team(), id, number))
    put_in_use(edit state, viewer, id, spare)
  }

  remove_dropped(edit state, viewer, id, was, model.fits)
  state.models.put(viewer.key(id), viewer.own(model))
}

fn check_in_use(state: State, viewer: Viewer, id: Str, numbers: FitNumbers) {
  if viewer.fit_in_memory(state, viewer.key(id)) != numbers.in_use() {
    panic("the fit in memory is the one in use")
  }
}

// The fit that was in use becomes a spare.
fn put_in_use(edit state: State, viewer: Viewer, id: Str, take fit: Private<Fit>) {
  if state.fits.get(viewer.key(id)) is some(replaced) {
    state.spare_fits.insert((viewer.team(), id, viewer.open(replaced).number), replaced)
  }

  state.fits.put(viewer.key(id), fit)
}

fn remove_dropped(edit state: State, viewer: Viewer, id: Str, was: FitNumbers, now: FitNumbers) {
  claim every key: (Text, Text, Int) {
    if key.0 == viewer.team() and key.1 == id and was.keeps(key.2) and not now.keeps(key.2) {
      state.spare_fits.row(key) is none
    } else {
      identical(state.spare_fits.row(key), (old state).spare_fits.row(key))
    }
  }

  for number in was.kept() {
    if not now.keeps(number) { state.spare_fits.remove((viewer.team(), id, number)) }
  }
}
