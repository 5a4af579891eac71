// These tests break each rule in `State.rules` on purpose. The routes never do, so nothing else
// would notice if a rule were weakened or removed. Each refusal names its rule, so that another
// can't stand in for it.

import ./isotonic
import ./kept_fits
import ./pooling { Observation }
import ./reliability

const pets = Model { name: "pets", class_count: 2 }
const anns: (Text, Text) = ("ann", "0")
const now = Moment.epoch()

// Returns the first rule that `team` would break by this edit, or none if it's allowed.
fn broken(team: Str, before: State, make_edit: fn(edit State)) -> Text? {
  var after = copy before, tx = saved_state.fake_tx(team, now)
  make_edit(edit after)
  saved_state.run_rules(before, after, edit tx)
  "{(try tx.broken_rule).text()}"
}

fn add_model(edit state: State, team: Str, id: Str) {
  state.models.put((team, id), Private(team, pets))
}

fn ann() -> access.Viewer { access.writer_for(saved_state.fake_tx("ann", now)) }

fn anns_model(state: State) -> Model {
  ann().model(state, "0") catch _ { panic("Ann has a model") }
}

fn edit_model(edit state: State, change: fn(edit Model)) {
  var model = anns_model(state)
  change(edit model)
  state.models.put(anns, Private("ann", model))
}

// Every sample's label is class 0.
fn observations(class: Int, size: Size) -> List<Observation> {
  List.filled(size, Observation { score: 1, is_positive: class == 0 })
}

fn add_column(edit state: State, class: Int, first: Int, size: Size, owner: Str = "ann") {
  column = Column { observations: observations(class, size) }
  state.columns.put(("ann", "0", class, first), Private(owner, column))
}

fn add_batch(edit state: State, first: Int, size: Size) {
  for class in 0..2 { add_column(edit state, class, first, size) }
  edit_model(edit state, model => {
    model.add_batch(size) catch _ { panic("the model has room") }
    model.requested_count = model.sample_count
  })
}

fn withdraw(edit state: State, first: Int, size: Size) {
  for class in 0..2 { state.columns.remove(("ann", "0", class, first)) }
  edit_model(edit state, model => model.withdraw_batch(size) catch _ {
    panic("it has another batch")
  })
}

fn fit_of(sample_count: Size) -> Fit {
  columns = List.filled_by(2, class => observations(class, sample_count))
  maps = columns.map(column => isotonic.fit(column))
  Fit { sample_count, maps, reliability: reliability.tally(maps, 0, columns) }
}

fn add_fit(edit state: State, fit: Fit) {
  kept_fits.add(edit state, ann(), "0", fit) catch _ { panic("Ann has a model") }
}

fn put_spare(edit state: State, number: Int, fit: Fit, owner: Str = "ann") {
  state.spare_fits.put(("ann", "0", number), Private(owner, Fit { ..fit, number }))
}

// Ann's model has had this many fits, each after a batch of one sample, and one more is waiting.
fn with_fits(count: Size) -> State {
  var state = State {}
  add_model(edit state, "ann", "0")
  for done in 0..count {
    add_batch(edit state, done, 1)
    add_fit(edit state, fit_of(done + 1))
  }

  add_batch(edit state, count, 1)
  state
}

// Ann has one model, with a batch of two samples that's fitted, and one of three that's waiting.
fn in_use() -> State {
  var state = State {}
  add_model(edit state, "ann", "0")
  add_batch(edit state, 0, 2)
  add_fit(edit state, fit_of(2))
  add_batch(edit state, 2, 3)
  state
}

// Ann has deleted that model, and its columns are still there.
fn deleted() -> State {
  var state = in_use()
  state.remove_model(anns, now)
  state
}

fn finish_cleanup(edit state: State) {
  for key in state.columns.all().keys() { state.columns.remove(key) }
  state.deleted_models.remove(anns)
}

test "each step of a model's life is allowed" {
  expect broken("ann", in_use(), state => add_model(edit state, "ann", "1")) is none
  expect broken("ann", in_use(), state => add_batch(edit state, 5, 1)) is none
  expect broken("ann", in_use(), state => add_fit(edit state, fit_of(5))) is none
  expect broken("ann", in_use(), state => withdraw(edit state, 0, 2)) is none
  expect broken("ann", in_use(), state => state.remove_model(anns, now)) is none
  expect broken("ann", deleted(), state => state.columns.remove(("ann", "0", 0, 0))) is none
  expect broken("ann", deleted(), state => state.deleted_models.put(anns, now + 1ms)) is none
  expect broken("ann", deleted(), finish_cleanup) is none
}

// "" is whoever isn't signed in, or a job that acts for nobody.
test "a team can change only its own models" {
  (rule, other) = ("a team can change only its own models", each("bo", ""))
  expect broken(other, in_use(), state => state.remove_model(anns, now)) == rule
  expect broken(other, in_use(), state => add_model(edit state, "ann", "1")) == rule
  expect broken("bo", in_use(), state => state.models.insert(("bo", "1"), Private("ann", pets)))
    == rule
}

test "a team can change only its own models' fits" {
  (rule, fit) = ("a team can change only its own models' fits", fit_of(5))
  expect broken("bo", in_use(), state => state.fits.put(anns, Private("ann", fit))) == rule
  expect broken("bo", in_use(), state => state.fits.remove(anns)) == rule
  expect broken("ann", in_use(), state => state.fits.put(anns, Private("bo", fit))) == rule
  expect broken("bo", with_fits(2), state => put_spare(edit state, 1, fit)) == rule
  expect broken("bo", with_fits(2), state => state.spare_fits.remove(("ann", "0", 1))) == rule
  expect broken("ann", with_fits(2), state => put_spare(edit state, 1, fit, owner: "bo")) == rule
  expect broken("ann", deleted(), state => put_spare(edit state, 1, fit)) == rule
  expect broken("ann", in_use(), state => state.fits.put(("ann", "1"), Private("ann", fit))) == rule
}

test "only its team adds or removes a sample, and none is changed" {
  rule = "only its team adds or removes a sample, and none is changed"
  expect broken("bo", in_use(), state => add_column(edit state, 0, 5, 1)) == rule
  expect broken("ann", in_use(), state => add_column(edit state, 0, 5, 1, owner: "bo")) == rule
  expect broken("ann", in_use(), state => add_column(edit state, 0, 0, 1)) == rule
  expect broken(each("bo", ""), in_use(), state => state.columns.remove(("ann", "0", 0, 0))) == rule
  expect broken(each("bo", ""), deleted(), finish_cleanup) == rule
}

test "a team can change only its own list of deleted models" {
  (rule, other) = ("a team can change only its own list of deleted models", each("bo", ""))
  expect broken(other, in_use(), state => state.deleted_models.put(("ann", "1"), now)) == rule
  expect broken(other, deleted(), state => state.deleted_models.put(anns, now + 1h)) == rule
  expect broken(other, deleted(), state => state.deleted_models.remove(anns)) == rule
}

test "deleting a model removes its fit, and lists it for cleanup" {
  rule = "deleting a model removes its fit, and lists it for cleanup"
  expect broken("ann", deleted(), state => add_model(edit state, "ann", "0")) == rule
  expect rule == broken("ann", in_use(), state => {
    state.models.remove(anns)
    if each(true, false) { state.fits.remove(anns) } else { state.deleted_models.put(anns, now) }
  })
}

test "only a deleted model is listed, until its samples and fits are gone" {
  rule = "only a deleted model is listed, until its samples and fits are gone"
  var with_spare = with_fits(2)
  with_spare.remove_model(anns, now)
  expect broken("ann", with_spare, finish_cleanup) == rule
  expect broken("ann", in_use(), state => state.deleted_models.put(anns, now)) == rule
  expect broken("ann", deleted(), state => state.deleted_models.remove(anns)) == rule
}

test "a team has at most 100 models" {
  expect broken("ann", in_use(), state => for i in 1..100 { add_model(edit state, "ann", "{i}") })
    is none
  expect broken("ann", in_use(), state => for i in 1..101 { add_model(edit state, "ann", "{i}") })
    == "You have too many models."
}

test "a team stores at most 100,000,000 scores" {
  half = Model { ..pets, quota_used: 50_000_000 }
  refusal = "You have stored too many scores. Delete a model to make room."
  extra = each(0, 1)
  outcome = broken("ann", State {}, state => {
    state.models.put(("ann", "0"), Private("ann", half))
    state.models.put(("ann", "1"), Private("ann", Model { ..half, quota_used: 50_000_000 + extra }))
  })

  expect if extra == 0 { outcome is none } else { outcome == refusal }
}

test "a team stores no more while it has deleted samples" {
  // Ann has an empty model, and a deleted one whose four columns count as 400 scores.
  var before = State {}
  add_model(edit before, "ann", "0")
  for (class, first) in [(0, 0), (0, 1), (1, 0), (1, 1)] {
    column = Column { observations: observations(class, 1) }
    before.columns.put(("ann", "gone", class, first), Private("ann", column))
  }

  before.deleted_models.put(("ann", "gone"), now)
  (size, removed, is_allowed) = each(
    (1, 0, false),
    (1, 1, false),
    (1, 2, true),
    (150, 3, true),
    (151, 3, false),
    (999, 4, true),
  )

  outcome = broken("ann", before, state => {
    for key in state.columns.all().limit(removed).keys() { state.columns.remove(key) }
    if removed == 4 { state.deleted_models.remove(("ann", "gone")) }
    add_batch(edit state, 0, size)
  })

  rule = "a team stores no more while it has deleted samples"
  expect if is_allowed { outcome is none } else { outcome == rule }
}

test "each score counts toward the quota" {
  expect "each score counts toward the quota" == broken("ann", in_use(), state => {
    add_batch(edit state, 5, 200)
    edit_model(edit state, model => model.quota_used -= 1)
  })

  expect "each score counts toward the quota" == broken("ann", in_use(), state => {
    withdraw(edit state, 0, 2)
    edit_model(edit state, model => model.quota_used -= 1)
  })
}

test "each class stores each sample" {
  rule = "each class stores each sample"
  expect rule == broken("ann", in_use(), state => {
    add_batch(edit state, 5, 1)
    state.columns.remove(("ann", "0", each(0, 1), 5))
  })

  expect rule
    == broken("ann", in_use(), state => edit_model(edit state, model => model.class_count = 3))
  expect rule == broken("ann", in_use(), state => edit_model(edit state, model => {
    model.requested_count = 2
    model.sample_count = 2
  }))
}

test "each stored sample is counted once" {
  rule = "each stored sample is counted once"
  expect broken("ann", in_use(), state => add_column(edit state, 0, 5, each(0, 1))) == rule
  expect broken("ann", deleted(), state => add_column(edit state, 0, 5, 1)) == rule

  // These are too short, too long, early, late and of no class.
  (class, first, size) = each((1, 5, 1), (1, 5, 3), (1, 4, 3), (1, 6, 1), (2, 5, 2), (-1, 5, 2))
  expect rule == broken("ann", in_use(), state => {
    add_batch(edit state, 5, 2)
    add_column(edit state, class, first, size)
  })
}

test "a sample lasts until its batch is withdrawn or its model deleted" {
  rule = "a sample lasts until its batch is withdrawn or its model deleted"
  expect broken("ann", in_use(), state => state.columns.remove(("ann", "0", each(0, 1), 0))) == rule

  // The counts lose another batch's size, or one that isn't there.
  expect broken("ann", in_use(), state => withdraw(edit state, each(0, 9), 3)) == rule

  // One class keeps the batch, or another batch loses some of its columns too.
  expect rule == broken("ann", with_fits(2), state => {
    withdraw(edit state, 0, 1)
    match each(0..3) {
      0 => add_column(edit state, each(0, 1), 0, 1)
      1 => state.columns.remove(("ann", "0", each(0, 1), 1))
      else => for class in 0..2 { state.columns.remove(("ann", "0", class, 1)) }
    }
  })
}

test "a withdrawal starts a refit of what's left" {
  rule = "a withdrawal starts a refit of what's left"
  expect rule == broken("ann", in_use(), state => {
    withdraw(edit state, 0, 2)
    edit_model(edit state, model => model.has_new_withdrawal = false)
  })

  var before = in_use()
  withdraw(edit before, 0, 2)
  expect broken("ann", before, state => add_fit(edit state, Fit {
    ..fit_of(3),
    withdrawn_count: 2,
  })) is none

  expect broken("ann", before, state => add_fit(edit state, fit_of(2)))
    == "a model agrees with its fit"
  expect rule == broken(
    "ann",
    before,
    state => edit_model(edit state, model => model.has_new_withdrawal = false),
  )
}

test "a refit is of whole batches" {
  expect "a refit is of whole batches"
    == broken("ann", in_use(), state => edit_model(edit state, model => model.requested_count = 4))
}

test "a model agrees with its fit" {
  rule = "a model agrees with its fit"
  next = Fit { ..fit_of(5), number: 2 }
  expect broken("ann", in_use(), state => state.fits.put(anns, Private("ann", next))) == rule
  expect broken("ann", in_use(), state => state.fits.remove(anns)) == rule
  expect rule
    == broken("ann", in_use(), state => edit_model(edit state, model => model.fitted_count = 5))
  expect broken("ann", in_use(), state => edit_model(edit state, model => model.fits.add())) == rule
  expect rule == broken("ann", in_use(), state => {
    add_fit(edit state, next)
    edit_model(edit state, model => model.fitted_count = 4)
  })
}

test "a fit stays the same while it's kept" {
  rule = "a fit stays the same while it's kept"
  expect broken("ann", in_use(), state => state.fits.put(anns, Private("ann", fit_of(5)))) == rule
  expect broken("ann", with_fits(2), state => put_spare(edit state, 1, fit_of(2))) == rule
  expect broken("ann", with_fits(2), state => state.spare_fits.remove(("ann", "0", 1))) == rule

  // The fit that was in use is lost or changed on its way to the disk.
  expect rule == broken("ann", with_fits(2), state => {
    add_fit(edit state, fit_of(3))
    state.spare_fits.remove(("ann", "0", 2))
    if each(true, false) { put_spare(edit state, 2, fit_of(1)) }
  })
}

test "only kept fits are stored" {
  rule = "only kept fits are stored"
  expect broken("ann", with_fits(10), state => add_fit(edit state, fit_of(11))) is none
  expect broken("ann", with_fits(11), state => put_spare(edit state, each(1, 12), fit_of(1)))
    == rule
  expect rule == broken("ann", with_fits(10), state => {
    add_fit(edit state, fit_of(11))
    put_spare(edit state, 1, fit_of(1))
  })
}

fn pin(edit state: State, number: Int) {
  kept_fits.set_pin(edit state, ann(), "0", number) catch _ { panic("that fit is kept") }
}

test "a pinned fit is the one in memory" {
  expect broken("ann", with_fits(2), state => pin(edit state, 1)) is none
  expect "a model agrees with its fit"
    == broken("ann", with_fits(2), state => edit_model(edit state, model => _ = model.fits.pin(1)))
}

test "a pin changes only by itself" {
  var pinned = with_fits(2)
  pin(edit pinned, 2)
  expect broken("ann", pinned, state => add_fit(edit state, fit_of(3))) is none
  expect "a pin changes only by itself" == broken("ann", pinned, state => {
    edit_model(edit state, model => model.fits.unpin())
    if each(true, false) { add_batch(edit state, 3, 1) } else { add_fit(edit state, fit_of(3)) }
  })
}

fn set_floor(edit state: State, floor: Int) {
  edit_model(edit state, model => model.set_floor(floor) catch _ { panic("the floor is in range") })
}

test "a floor changes only by itself" {
  expect broken("ann", in_use(), state => set_floor(edit state, 1_000)) is none
  expect "a floor changes only by itself" == broken("ann", in_use(), state => {
    set_floor(edit state, 1_000)
    if each(true, false) { add_batch(edit state, 5, 1) } else { add_fit(edit state, fit_of(5)) }
  })
}

test "a new floor starts a fit, and the model is fitting until one has it" {
  rule = "a new floor starts a fit"
  expect broken("ann", in_use(), state => edit_model(edit state, model => model.floor = 1)) == rule

  var before = in_use()
  set_floor(edit before, 1_000)
  expect broken("ann", before, state => add_fit(edit state, Fit { ..fit_of(2), floor: 1_000 }))
    is none
  expect rule
    == broken("ann", before, state => edit_model(edit state, model => model.has_new_floor = false))
  expect "a model agrees with its fit" == broken("ann", before, state => {
    add_fit(edit state, fit_of(5))
    edit_model(edit state, model => model.has_new_floor = false)
  })
}

test "a fit counts each sample once" {
  rule = "a fit counts each sample once"
  expect broken("ann", in_use(), state => add_fit(edit state, fit_of(1))) == rule

  var fit = fit_of(5)
  match each(0..5) {
    0 => _ = fit.maps.pop()
    1 => _ = fit.reliability.bins.pop()
    2 => fit.reliability.bins[1][0].samples += 1
    3 => fit.reliability.bins[1][0].positives += 1
    else => fit.reliability.bins[1][0].total_predicted += 1
  }

  expect broken("ann", in_use(), state => add_fit(edit state, fit)) == rule
}

test "a removed team's data is deleted, and nobody else's is" {
  var state = State {}, tx = saved_state.fake_tx("ann", now)
  for team in ["ann", "bo"] {
    add_model(edit state, team, "0")
    state.columns.put((team, "0", 0, 0), Private(team, Column { observations: observations(0, 1) }))
    state.fits.put((team, "0"), Private(team, fit_of(1)))
  }

  add_model(edit state, "ann", "empty")
  state.remove_team(edit tx, "ann")
  expect state.models.all().keys() == [("bo", "0")]
  expect state.fits.all().keys() == [("bo", "0")]
  expect state.deleted_models.all().keys() == [("ann", "0")]
}
