// Removes a deleted model's samples and spare fits a few at a time, so that other writers aren't
// kept waiting.
import server/http
import server/jobs
import server/saved_state { Tx }
import ./access
import ./state { State, database }

// These are counted as the quota counts them, so a step removes at most 2,500 columns.
const scores_per_step = 250_000

pub fn start(edit router: http.Router<Text>) {
  database.background(
    edit router,
    operator => jobs.when_due(
      database,
      state => state.deleted_models.times(it => it.cleanup),
      (state, tx, key) => {
        tx.act_for(operator, key.0)
        _ = remove_some(edit state, edit tx, key, scores_per_step)
      },
    ),
  )
}

// Just the team's deleted models lose rows, and one leaves the list only when it has none.
spec fn only_cleans(before: State, after: State, team: Str) -> Bool {
  keeps_others = every key: (Text, Text, Int, Int) {
    identical(after.columns.row(key), before.columns.row(key))
      or (after.columns.row(key) is none
        and key.0 == team
        and after.models.row((key.0, key.1)) is none)
  }

  keeps_other_fits = every key: (Text, Text, Int) {
    identical(after.spare_fits.row(key), before.spare_fits.row(key))
      or (after.spare_fits.row(key) is none
        and key.0 == team
        and after.models.row((key.0, key.1)) is none)
  }

  keeps_others and keeps_other_fits and every key: (Text, Text) {
    identical(after.deleted_models.row(key), before.deleted_models.row(key))
      or (key.0 == team
        and after.models.row(key) is none
        and (after.deleted_models.row(key) is not none
          or (after.columns.count_in(:under(key)) == 0
            and after.spare_fits.count_in(:under(key)) == 0)))
  }
}

// Removes at least this many of the team's deleted scores, or all of them. An upload calls it,
// since the background steps alone can fall ever further behind a busy team.
pub fn make_room(edit state: State, edit tx: Tx, scores: Int) {
  claim tx.user_id == old tx.user_id and only_cleans(old state, state, tx.user_id)

  var left = scores
  while left > 0 {
    [key] = state.deleted_models.all().under(tx.user_id).limit(1).keys() else return
    left -= remove_some(edit state, edit tx, key, left)
  }
}

// Removes whole columns until it has the scores `wanted` or none is left. Returns how many it got.
fn remove_some(edit state: State, edit tx: Tx, key: (Text, Text), wanted: Int) -> Int {
  require key.0 == tx.user_id, not state.models.has(key)
  claim tx.user_id == old tx.user_id and only_cleans(old state, state, tx.user_id)

  // The fits go first, so that they can't pile up while the quota holds the columns down.
  for fit in state.spare_fits.all().under(key).keys() { state.spare_fits.remove(fit) }

  viewer = access.writer_for(tx)
  var count = 0, removed = 0
  for row in state.columns.all().under(key) {
    count += 1
    removed += viewer.open(row.value()).quota_used()
    if removed >= wanted { break }
  }

  for column in state.columns.all().under(key).limit(count).keys() { state.columns.remove(column) }
  if not state.has_rows_on_disk(key) {
    state.deleted_models.remove(key)
    tx.log_after_commit("cleanup: removed the samples of model {key.1}")
  } else {
    state.deleted_models.put(key, tx.now + 1ms)
  }

  removed
}
