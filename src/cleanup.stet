// Removes a deleted model's samples a few at a time, so that other writers aren't kept waiting.
import server/http
import server/jobs
import server/saved_state { Tx }
import ./state { State, database }

const samples_per_step = 10_000

pub fn start(edit router: http.Router<Text>) {
  database.background(
    edit router,
    operator => jobs.when_due(
      database,
      state => state.deleted_models.times(it => it.cleanup),
      (state, tx, key) => {
        tx.act_for(operator, key.0)
        remove_some(edit state, edit tx, key)
      },
    ),
  )
}

fn remove_some(edit state: State, edit tx: Tx, key: (Text, Text)) {
  require not state.models.has(key)

  [(team, id, class, first)] = state.columns.all().under(key).limit(1).keys() else {
    state.deleted_models.remove(key)
    tx.log_after_commit("cleanup: removed the samples of model {key.1}")
    return
  }

  part = state.columns.all().under(key).before((team, id, class, first + samples_per_step))
  for column in part.keys() { state.columns.remove(column) }
  state.deleted_models.put(key, tx.now + 1ms)
}
