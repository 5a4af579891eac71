// Removes a deleted model's samples a few at a time, so that other writers aren't kept waiting.
import server/http
import server/jobs
import ./state { State, database }

const samples_per_step = 10_000

pub fn start(edit router: http.Router<Text>) {
  router.background(
    () => jobs.when_due(
      database,
      state => state.deleted_models.times(it => it.cleanup),
      (state, tx, key) => remove_some(edit state, key, tx.now),
    )
  )
}

fn remove_some(edit state: State, key: (Text, Text), now: Moment) {
  [(team, id, class, first)] = state.columns.all().under(key).limit(1).keys() else {
    state.deleted_models.remove(key)
    return
  }

  part = state.columns.all().under(key).before((team, id, class, first + samples_per_step))
  for column in part.keys() { state.columns.remove(column) }
  state.deleted_models.put(key, now + 1ms)
}
