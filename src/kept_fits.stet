// Storing a model's fits. The one in use is in memory and the spares are on disk, so a fit moves
// from one table to the other when the model's FitNumbers change.
import ./access { Viewer }
import ./fit_numbers { FitNumbers }
import ./model { Fit, Model }
import ./state { State }

// Saves a fit that has just finished, as the model's latest. The caller saves `model` in the same
// change.
pub fn add(edit state: State, viewer: Viewer, id: Str, edit model: Model, take fit: Fit) {
  was = model.fits
  model.fits.add()
  model.fitted_count = fit.sample_count
  model.has_new_withdrawal = false
  fit.number = model.fits.latest
  if model.fits.is_pinned {
    state.spare_fits.insert((viewer.team(), id, model.fits.latest), viewer.own(fit))
  } else {
    put_in_use(edit state, viewer, id, fit)
  }

  remove_dropped(edit state, viewer, id, was, model.fits)
}

// Moves and drops the model's fits, after one has been pinned or unpinned.
pub fn follow_pin(edit state: State, viewer: Viewer, id: Str, was: FitNumbers, now: FitNumbers) {
  if now.in_use() is some(number) and was.in_use() != number {
    spare = state.spare_fits.get((viewer.team(), id, number)) else panic("a kept fit is stored")
    state.spare_fits.remove((viewer.team(), id, number))
    put_in_use(edit state, viewer, id, viewer.open(spare))
  }

  remove_dropped(edit state, viewer, id, was, now)
}

// The fit that was in use becomes a spare.
fn put_in_use(edit state: State, viewer: Viewer, id: Str, take fit: Fit) {
  if state.fits.get(viewer.key(id)) is some(replaced) {
    state.spare_fits.insert((viewer.team(), id, viewer.open(replaced).number), replaced)
  }

  state.fits.put(viewer.key(id), viewer.own(fit))
}

fn remove_dropped(edit state: State, viewer: Viewer, id: Str, was: FitNumbers, now: FitNumbers) {
  for number in was.kept() {
    if not now.keeps(number) { state.spare_fits.remove((viewer.team(), id, number)) }
  }
}
