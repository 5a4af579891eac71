// What `State.rules` asks of a model's deletion. Together these keep a deleted model listed for
// cleanup.stet until nothing of it is left.
import server/saved_state { Tx }
import ./state { State }

pub inline fn enforce(before: State, after: State, edit tx: Tx) {
  lists_deleted_model = tx.keeps_rule(
    "deleting a model removes its fit, and lists it for cleanup",
    deleted_models_are_listed(before, after),
  )
  proved require lists_deleted_model

  lists_until_clean = tx.keeps_rule(
    "only a deleted model is listed, until its samples and fits are gone",
    listings_last_until_clean(before, after),
  )
  proved require lists_until_clean
}

// A new model can't take the key of one that's listed, either.
inline fn deleted_models_are_listed(before: State, after: State) -> Bool {
  after.models.all_changes(before.models, (key, old_row, row) => match row {
    some(_) => old_row is not none or not after.deleted_models.has(key)
    none =>
      (after.deleted_models.has(key) or not after.has_rows_on_disk(key)) and not after.fits.has(key)
  })
}

inline fn listings_last_until_clean(before: State, after: State) -> Bool {
  after.deleted_models.all_changes(before.deleted_models, (key, _, due) => match due {
    some(_) => not after.models.has(key)
    none => not after.has_rows_on_disk(key)
  })
}
