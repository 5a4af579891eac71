// What `State.rules` asks of the team that a change is for: that it changes only its own rows, and
// stays within its limits.
import server/saved_state { Tx }
import ./state { State }

const max_models_per_team = 100
const max_scores_per_team = 100_000_000

// Returns whether the models, fits and samples that changed are all the team's own.
pub inline fn enforce(before: State, after: State, edit tx: Tx) -> Bool {
  own_models = changes_own_models(tx.user_id, before, after)
  models_are_protected = tx.keeps_rule("a team can change only its own models", own_models)
  proved require models_are_protected

  own_fits = changes_own_fits(tx.user_id, before, after)
  fits_are_protected = tx.keeps_rule("a team can change only its own models' fits", own_fits)
  proved require fits_are_protected

  own_samples = changes_own_samples(tx.user_id, before, after)
  samples_are_protected =
    tx.keeps_rule("only its team adds or removes a sample, and none is changed", own_samples)
  proved require samples_are_protected

  own_deletions = changes_own_deletions(tx.user_id, before, after)
  deletions_are_protected =
    tx.keeps_rule("a team can change only its own list of deleted models", own_deletions)
  proved require deletions_are_protected

  own_models and own_fits and own_samples
}

// An honest request can pass a limit, so these aren't proved, and it gets 409 with the message.
pub inline fn enforce_limits(after: State, edit tx: Tx) {
  tx.guard_rule(
    "a team has at most 100 models",
    after.models.count_under(tx.user_id) <= max_models_per_team,
    message: "You have too many models.",
  )

  tx.guard_rule(
    "a team stores at most 100,000,000 scores",
    after.models.sum_by(it => it.quota_used, tx.user_id) <= max_scores_per_team,
    message: "You have stored too many scores. Delete a model to make room.",
  )
}

inline fn changes_own_models(writer: Str, before: State, after: State) -> Bool {
  after.models.all_changes(before.models, ((team, _), _, row) => {
    team == writer and (row is none or row?.owner == team)
  })
}

inline fn changes_own_fits(writer: Str, before: State, after: State) -> Bool {
  used_are_own = after.fits.all_changes(before.fits, ((team, id), _, row) => {
    team == writer and (row is none or (row?.owner == team and after.models.has((team, id))))
  })

  used_are_own and after.spare_fits.all_changes(before.spare_fits, ((team, id, _), _, row) => {
    team == writer and (row is none or (row?.owner == team and after.models.has((team, id))))
  })
}

inline fn changes_own_samples(writer: Str, before: State, after: State) -> Bool {
  after.columns.all_changes(before.columns, ((team, _, _, _), old_row, row) => match row {
    some(added) => old_row is none and team == writer and added.owner == team
    none => team == writer
  })
}

inline fn changes_own_deletions(writer: Str, before: State, after: State) -> Bool {
  after.deleted_models.all_changes(before.deleted_models, ((team, _), _, _) => team == writer)
}
