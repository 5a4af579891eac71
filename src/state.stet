// The stored data, and the rules that every change to it follows.
import server/private_rows { Private }
import server/saved_state { Tx }
import server/store
import ./access
import ./counts
import ./fit_rules
import ./model { Column, Fit, Model }

// A team is one account, so a team's id is its member id. Every key begins with it.
pub type State {
  // By team and model.
  pub models: store.Table<(Text, Text), Private<Model>, store.InMemory, ModelIndexes> =
    store.Table(),

  // By team, model, class and the number of the batch's first sample.
  pub columns: store.Table<(Text, Text, Int, Int), Private<Column>, store.OnDisk> = store.Table(),

  // The fit that's in use, by team and model.
  pub fits: store.Table<(Text, Text), Private<Fit>> = store.Table(),

  // The other fits that are kept, by team, model and number.
  pub spare_fits: store.Table<(Text, Text, Int), Private<Fit>, store.OnDisk> = store.Table(),

  // The deleted models that may still have rows on disk, and when to remove some more.
  pub deleted_models: store.Table<(Text, Text), Moment, store.InMemory, DeletedIndexes> =
    store.Table(),
}

pub State is store.Tables

pub data ModelIndexes { quota_used: store.Index<Text> }  // by team

pub ModelIndexes is store.Indexes<(Text, Text), Private<Model>> {
  fn add_keys(edit self, key: (Text, Text), stored: Private<Model>) {
    @quota_used.add_amount(key.0, stored.read_for_index(@quota_used).quota_used)
  }
}

pub data DeletedIndexes { cleanup: store.Due }

pub DeletedIndexes is store.Indexes<(Text, Text), Moment> {
  fn add_keys(edit self, _key: (Text, Text), due: Moment) { @cleanup.add(due) }
}

pub const database = saved_state.Database<State>.new()

const max_models_per_team = 100
const max_scores_per_team = 100_000_000

// The model is gone at once, and cleanup.stet removes its samples and spare fits. One that has none
// isn't listed, so that an upload never has a long list to go through before it finds some.
pub fn State.remove_model(edit self, key: (Text, Text), now: Moment) {
  // A new table won't compile until it's listed here.
  State { models: _, columns: _, fits: _, spare_fits: _, deleted_models: _ } = self
  @models.remove(key)
  @fits.remove(key)
  if @has_rows_on_disk(key) { @deleted_models.insert(key, now) }
}

pub inline fn State.has_rows_on_disk(self, key: (Text, Text)) -> Bool {
  @columns.count_under(key) > 0 or @spare_fits.count_under(key) > 0
}

// Deletes a removed team's data. The library calls it as that team.
pub fn State.remove_team(edit self, edit tx: Tx, _team: Str) {
  for key in @models.all().under(tx.user_id).keys() { @remove_model(key, tx.now) }
}

pub State is saved_state.Stored {
  keeps_members = true
  keeps_jobs = true

  fn rules(before: State, after: State, edit tx: Tx) {
    // A new table won't compile until it's listed here.
    State { models, columns, fits, spare_fits, deleted_models } = after

    own_models = models.all_changes(before.models, ((team, _), _, row) => {
      team == tx.user_id and (row is none or row?.owner == team)
    })

    kept_own_models = tx.keeps_rule("a team can change only its own models", own_models)
    proved require kept_own_models

    own_fits = fits.all_changes(before.fits, ((team, id), _, row) => {
      team == tx.user_id and (row is none or (row?.owner == team and models.has((team, id))))
    })
      and spare_fits.all_changes(before.spare_fits, ((team, id, _), _, row) => {
        team == tx.user_id and (row is none or (row?.owner == team and models.has((team, id))))
      })

    kept_own_fits = tx.keeps_rule("a team can change only its own models' fits", own_fits)
    proved require kept_own_fits

    own_samples = columns.all_changes(before.columns, ((team, _, _, _), old_row, row) => match row {
      some(added) => old_row is none and team == tx.user_id and added.owner == team
      none => team == tx.user_id
    })

    kept_own_samples =
      tx.keeps_rule("only its team adds or removes a sample, and none is changed", own_samples)
    proved require kept_own_samples

    own_deletions =
      deleted_models.all_changes(before.deleted_models, ((team, _), _, _) => { team == tx.user_id })

    kept_own_deletions =
      tx.keeps_rule("a team can change only its own list of deleted models", own_deletions)
    proved require kept_own_deletions

    listed_if_deleted = models.all_changes(before.models, (key, old_row, row) => match row {
      some(_) => old_row is not none or not deleted_models.has(key)
      none => (deleted_models.has(key) or not after.has_rows_on_disk(key)) and not fits.has(key)
    })

    kept_listed_if_deleted =
      tx.keeps_rule("deleting a model removes its fit, and lists it for cleanup", listed_if_deleted)
    proved require kept_listed_if_deleted

    listed_until_clean = deleted_models.all_changes(
      before.deleted_models,
      (key, _, due) => match due {
        some(_) => not models.has(key)
        none => not after.has_rows_on_disk(key)
      },
    )

    kept_listed_until_clean = tx.keeps_rule(
      "only a deleted model is listed, until its samples and fits are gone",
      listed_until_clean,
    )
    proved require kept_listed_until_clean

    tx.guard_rule(
      "a team has at most 100 models",
      models.count_under(tx.user_id) <= max_models_per_team,
      message: "You have too many models.",
    )

    tx.guard_rule(
      "a team stores at most 100,000,000 scores",
      models.sum_by(it => it.quota_used, tx.user_id) <= max_scores_per_team,
      message: "You have stored too many scores. Delete a model to make room.",
    )

    // The rest look inside the rows that changed, which only their team can do.
    if not (own_models and own_fits and own_samples) { return }
    viewer = access.writer_for(tx)

    stored = counts.samples_are_stored(viewer, before, after)
    kept_stored = tx.keeps_rule("each class stores each sample", stored)
    proved require kept_stored

    counted = counts.columns_are_counted(viewer, before, after)
    kept_counted = tx.keeps_rule("each stored sample is counted once", counted)
    proved require kept_counted

    charged = counts.scores_are_charged(viewer, before, after)
    kept_charged = tx.keeps_rule("each score counts toward the quota", charged)
    proved require kept_charged

    whole = counts.requests_are_whole(viewer, before, after)
    kept_whole = tx.keeps_rule("a refit is of whole batches", whole)
    proved require kept_whole

    refitted = fit_rules.withdrawals_are_refitted(viewer, before, after)
    kept_refitted = tx.keeps_rule("a withdrawal starts a refit of what's left", refitted)
    proved require kept_refitted

    steady = fit_rules.pins_move_alone(viewer, before, after)
    kept_steady = tx.keeps_rule("a pin changes only by itself", steady)
    proved require kept_steady

    lasting = fit_rules.floors_move_alone(viewer, before, after)
    kept_lasting = tx.keeps_rule("a floor changes only by itself", lasting)
    proved require kept_lasting

    floored = fit_rules.floors_are_fitted(viewer, before, after)
    kept_floored = tx.keeps_rule("a new floor starts a fit", floored)
    proved require kept_floored

    withdrawn = counts.withdrawals_are_whole(viewer, before, after)
    kept_withdrawn =
      tx.keeps_rule("a sample lasts until its batch is withdrawn or its model deleted", withdrawn)
    proved require kept_withdrawn

    agreed = fit_rules.fits_match_models(viewer, before, after)
    kept_agreed = tx.keeps_rule("a model agrees with its fit", agreed)
    proved require kept_agreed

    unchanged = fit_rules.kept_fits_stay(viewer, before, after)
    kept_unchanged = tx.keeps_rule("a fit stays the same while it's kept", unchanged)
    proved require kept_unchanged

    pruned = fit_rules.only_kept_fits_are_stored(viewer, before, after)
    kept_pruned = tx.keeps_rule("only kept fits are stored", pruned)
    proved require kept_pruned

    tx.guard_rule(
      "a fit counts each sample once",
      fit_rules.fits_are_complete(viewer, before, after),
    )
    tx.guard_rule(
      "a team stores no more while it has deleted samples",
      counts.deleted_samples_go_first(viewer, before, after),
    )
  }
}
