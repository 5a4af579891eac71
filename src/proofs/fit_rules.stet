// What saving or pinning a fit does to the stored rows. Those edits are too much to follow in the
// proof of the store's rules, so kept_fits.stet claims these, and that proof goes on from them.
part of fit_rules

pub spec fn changes_no_kept_fit(viewer: Viewer, before: State, after: State) -> Bool {
  opaque
  every key: (Text, Text, Int) {
    if model_row(viewer, before, (key.0, key.1)) is some(was)
        and model_row(viewer, after, (key.0, key.1)) is some(now)
        and now.fits.keeps(key.2)
        and key.2 <= was.fits.latest {
      identical(fit_row(viewer, after, key), fit_row(viewer, before, key))
    }
  }
}

pub spec fn saves_only_kept_fits(viewer: Viewer, before: State, after: State) -> Bool {
  every key: (Text, Text, Int) {
    identical(after.spare_fits.row(key), before.spare_fits.row(key))
      or after.spare_fits.row(key) is not some(saved)
      or (saved.owner == viewer.team()
        and viewer.open(saved).number == key.2
        and model_row(viewer, after, (key.0, key.1)) is some(now)
        and now.fits.keeps(key.2))
  }
}

pub spec fn removes_dropped_fits(viewer: Viewer, before: State, after: State) -> Bool {
  every key: (Text, Text, Int) {
    if model_row(viewer, before, (key.0, key.1)) is some(was)
        and model_row(viewer, after, (key.0, key.1)) is some(now)
        and was.fits.keeps(key.2)
        and not now.fits.keeps(key.2) {
      after.spare_fits.row(key) is none
    }
  }
}

spec fn model_row(viewer: Viewer, state: State, key: (Text, Text)) -> Model? {
  stored = try state.models.row(key)
  if stored.owner == viewer.team() { viewer.open(stored) } else { none }
}

spec fn fit_row(viewer: Viewer, state: State, key: (Text, Text, Int)) -> Private<Fit>? {
  if state.fits.row((key.0, key.1)) is some(used)
      and used.owner == viewer.team()
      and viewer.open(used).number == key.2 {
    return used
  }

  state.spare_fits.row(key)
}

// `fit` has become the latest of the model `id`, and no other model has changed.
pub spec fn adds_fit(viewer: Viewer, before: State, after: State, id: Str, fit: Fit) -> Bool {
  key: (Text, Text) = (viewer.team(), id)
  was = model_row(viewer, before, key) else return false
  now = model_row(viewer, after, key) else return false
  latest = fit_row(viewer, after, (key.0, key.1, now.fits.latest)) else return false
  used = after.fits.row(key) else return false
  after.models.differs_only_at(before.models, key)
    and (identical(after.fits, before.fits) or after.fits.differs_only_at(before.fits, key))
    and now.name == was.name
    and now.class_count == was.class_count
    and now.sample_count == was.sample_count
    and now.withdrawn_count == was.withdrawn_count
    and now.requested_count == was.requested_count
    and now.quota_used == was.quota_used
    and now.floor == was.floor
    and now.fitted_count == fit.sample_count
    and not now.has_new_withdrawal
    and now.has_new_floor == (fit.floor != now.floor)
    and now.fits.latest == was.fits.latest + 1
    and identical(now.fits.pins, was.fits.pins)
    and now.fits.is_pinned == was.fits.is_pinned
    and latest.owner == viewer.team()
    and identical(viewer.open(latest), Fit { ..fit, number: now.fits.latest })
    and used.owner == viewer.team()
    and now.fits.in_use() == viewer.open(used).number
}

// The model `id` has changed only in its pins, and the fit in memory is the one that it now uses.
pub spec fn moves_only_pin(viewer: Viewer, before: State, after: State, id: Str) -> Bool {
  key: (Text, Text) = (viewer.team(), id)
  was = model_row(viewer, before, key) else return false
  now = model_row(viewer, after, key) else return false
  has_fit_in_use = match after.fits.row(key) {
    some(used) => used.owner == viewer.team() and now.fits.in_use() == viewer.open(used).number
    none => now.fits.in_use() is none
  }

  after.models.differs_only_at(before.models, key)
    and (identical(after.fits, before.fits) or after.fits.differs_only_at(before.fits, key))
    and identical(now, Model { ..was, fits: now.fits })
    and now.fits.latest == was.fits.latest
    and has_fit_in_use
}
