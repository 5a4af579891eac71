// Removes a deleted model's samples a few at a time, so that other writers aren't kept waiting.
import server/http
import server/jobs
import server/saved_state { Tx }
import ./access
import ./state { State, database }

// These are counted as the quota counts them, so a step removes at most 2,500 rows.
const scores_per_step = 250_000

pub fn start(edit router: http.Router<Text>) {
  database.background(
    edit router,
    operator => jobs.when_due(
      database,
      state => state.deleted_models.times(it => it.cleanup),
      (state, tx, key) => {
        tx.act_for(operator, key.0)
        remove_some(edit state, edit tx, key)
      },
    ),
  )
}

fn remove_some(edit state: State, edit tx: Tx, key: (Text, Text)) {
  require not state.models.has(key)

  viewer = access.writer_for(tx)
  var count = 0, removed = 0
  for row in state.columns.all().under(key) {
    count += 1
    removed += viewer.open(row.value()).quota_used()
    if removed >= scores_per_step { break }
  }

  for column in state.columns.all().under(key).limit(count).keys() { state.columns.remove(column) }
  if state.columns.count_under(key) == 0 {
    state.deleted_models.remove(key)
    tx.log_after_commit("cleanup: removed the samples of model {key.1}")
  } else {
    state.deleted_models.put(key, tx.now + 1ms)
  }
}
