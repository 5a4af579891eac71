// These tests break each rule in `State.rules` on purpose. The routes never do, so nothing else
// would notice if a rule were weakened or removed.

import ./pooling { Observation }
import ./reliability

const pets = Model { name: "pets", class_count: 2 }
const anns: (Text, Text) = ("ann", "0")
const now = Moment.epoch()

// Returns whether the rules let `team` make this edit, starting from a State in which Ann has one
// model with one column.
fn is_allowed(team: Str, make_edit: fn(edit State)) -> Bool {
  var before = State {}
  add_model(edit before, "ann", "0")
  add_column(edit before, "ann", 0)
  is_allowed_from(before, team, make_edit)
}

fn is_allowed_from(before: State, team: Str, make_edit: fn(edit State)) -> Bool {
  var after = copy before, tx = saved_state.fake_tx(team, Moment.epoch())
  make_edit(edit after)
  saved_state.run_rules(before, after, edit tx)
  tx.broken_rule is none
}

fn add_model(edit state: State, team: Str, id: Str) {
  state.models.put((team, id), Private(team, pets))
}

fn add_column(edit state: State, team: Str, first_sample: Int) {
  state.columns.put((team, "0", 0, first_sample), Private(team, Column { observations: [] }))
}

test "a team can change only its own models" {
  expect is_allowed("ann", state => state.remove_model(anns, now))
  expect not is_allowed("bo", state => state.remove_model(anns, now))
  expect not is_allowed("bo", state => state.models.remove(anns))
  expect not is_allowed("bo", state => add_model(edit state, "ann", "1"))
  expect not is_allowed("bo", state => state.models.insert(("bo", "1"), Private("ann", pets)))
}

test "a team can change only its own models' fits" {
  fit = Fit { sample_count: 1, maps: [], reliability: reliability.Table(2) }
  expect is_allowed("ann", state => state.fits.put(("ann", "0"), Private("ann", fit)))
  expect not is_allowed("bo", state => state.fits.put(("ann", "0"), Private("ann", fit)))
  expect not is_allowed("ann", state => state.fits.put(("ann", "0"), Private("bo", fit)))
  expect not is_allowed("ann", state => state.fits.put(("ann", "1"), Private("ann", fit)))
}

test "a team has at most 100 models" {
  expect is_allowed("ann", state => for i in 1..100 { add_model(edit state, "ann", "{i}") })
  expect not is_allowed("ann", state => for i in 1..101 { add_model(edit state, "ann", "{i}") })
}

test "only its team adds a sample, which lasts as long as its model" {
  changed = Private("ann", Column { observations: [Observation { score: 1, is_positive: true }] })
  expect is_allowed("ann", state => add_column(edit state, "ann", 1))
  expect not is_allowed("bo", state => add_column(edit state, "ann", 1))
  expect not is_allowed("ann", state => state.columns.put(("ann", "0", 0, 0), changed))
  expect not is_allowed("ann", state => state.columns.remove(("ann", "0", 0, 0)))
}

// Ann has deleted her model, and its column is still there.
fn after_deletion() -> State {
  var state = State {}
  add_column(edit state, "ann", 0)
  state.deleted_models.put(anns, now)
  state
}

fn finish_cleanup(edit state: State) {
  state.columns.remove(("ann", "0", 0, 0))
  state.deleted_models.remove(anns)
}

// "" is whoever isn't signed in, or a job that acts for nobody.
test "only its team cleans up after a deleted model" {
  (before, team) = (after_deletion(), each("ann", "bo", ""))
  is_own = team == "ann"
  expect is_own == is_allowed_from(before, team, finish_cleanup)
  expect is_own == is_allowed_from(before, team, state => state.columns.remove(("ann", "0", 0, 0)))
  expect is_own == is_allowed_from(before, team, state => state.deleted_models.put(anns, now + 1h))
  expect is_own == is_allowed(team, state => state.deleted_models.put(("ann", "1"), now))
}

test "deleting a model removes its fit, and lists it for cleanup" {
  expect not is_allowed("ann", state => state.models.remove(anns))
  expect not is_allowed_from(after_deletion(), "ann", state => add_model(edit state, "ann", "0"))

  var fitted = State {}
  fit = Private("ann", Fit { sample_count: 1, maps: [], reliability: reliability.Table(2) })
  add_model(edit fitted, "ann", "0")
  fitted.fits.put(anns, fit)
  expect is_allowed_from(fitted, "ann", state => state.remove_model(anns, now))
  expect not is_allowed_from(fitted, "ann", state => {
    state.remove_model(anns, now)
    state.fits.put(anns, fit)
  })
}

test "only a deleted model is listed, until its samples are gone" {
  expect not is_allowed("ann", state => state.deleted_models.put(anns, now))
  expect not is_allowed_from(after_deletion(), "ann", state => state.deleted_models.remove(anns))
}

test "a team stores at most 100,000,000 scores" {
  half = Model { ..pets, quota_used: 50_000_000 }
  for (extra, is_within) in [(0, true), (1, false)] {
    expect is_within == is_allowed("ann", state => {
      state.models.put(("ann", "0"), Private("ann", half))
      state.models.put(("ann", "1"), Private("ann", Model {
        ..half,
        quota_used: 50_000_000 + extra,
      }))
    })
  }
}

test "a removed team's data is deleted, and nobody else's is" {
  var state = State {}, tx = saved_state.fake_tx("ann", Moment.epoch())
  fit = Fit { sample_count: 1, maps: [], reliability: reliability.Table(2) }
  for team in ["ann", "bo"] {
    add_model(edit state, team, "0")
    state.fits.put((team, "0"), Private(team, fit))
  }

  state.remove_team(edit tx, "ann")
  expect state.models.all().keys() == [("bo", "0")]
  expect state.fits.all().keys() == [("bo", "0")]
  expect state.deleted_models.all().keys() == [("ann", "0")]
}
