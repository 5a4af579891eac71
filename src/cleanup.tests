import tasks
import server/members
import server/private_rows { Private }
import server/saved_state
import server/saved_state_disk
import server/scenarios { TestClient, becomes_true, kill, power_loss, run_command, wait }
import server/store
import ./access
import ./accounts
import ./batches
import ./failures { LastTries, LastTryByTeam }
import ./main as server
import ./model { Column, Fit }
import ./models
import ./pooling { Observation }
import ./reliability
import ./scenes {
  answer_of, await_fit, batch_a, batch_b, calibrate, create_model, fit_batch, sign_up, upload,
  withdraw_batch,
}

fn column_of(size: Size) -> Column {
  Column { observations: List.filled(size, Observation { score: 1, is_positive: false }) }
}

test "a deleted model's samples are removed in steps, and no others are" {
  var state = State {}, tx = saved_state.fake_tx("ann", Moment.epoch())
  half_a_step = column_of(125_000)
  for team in ["ann", "bo"] {
    for (class, first) in [(0, 0), (0, 125_000), (1, 0), (1, 125_000)] {
      state.columns.put((team, "m", class, first), Private(team, half_a_step))
    }
  }

  state.deleted_models.put(("ann", "m"), Moment.epoch())
  for left in [2, 0] {
    expect state.deleted_models.size() == 1
    _ = remove_some(edit state, edit tx, ("ann", "m"), scores_per_step)
    expect state.columns.count_under("ann") == left
  }

  expect state.deleted_models.size() == 0 and state.columns.count_under("bo") == 4
}

const anns: (Text, Text) = ("ann", "m")

// Ann has deleted a model that had batches of these sizes.
fn with_deleted_model(class_count: Int, batch_sizes: [Int]) -> State {
  var state = State {}, first = 0
  for size in batch_sizes {
    for class in 0..class_count {
      state.columns.put(("ann", "m", class, first), Private("ann", column_of(size)))
    }

    first += size
  }

  state.deleted_models.put(anns, Moment.epoch())
  state
}

test "a one-sample batch is removed in one step, however many classes it has" {
  var state = with_deleted_model(1_000, [1]), tx = saved_state.fake_tx("ann", Moment.epoch())
  _ = remove_some(edit state, edit tx, anns, scores_per_step)
  expect state.columns.size() == 0
}

test "a deleted model's spare fits go before its samples, so they can't pile up" {
  var state = with_deleted_model(2, [1]), tx = saved_state.fake_tx("ann", Moment.epoch())
  fit = Fit { sample_count: 1, maps: [], reliability: reliability.Table(2) }
  for id in ["m", "other"] { state.spare_fits.put(("ann", id, 1), Private("ann", fit)) }
  make_room(edit state, edit tx, 1)
  expect state.columns.size() == 1 and state.spare_fits.all().keys() == [("ann", "other", 1)]
}

// The scores in the store, where a column counts as at least 100, as it does toward the quota.
fn stored_scores(state: State) -> Int {
  viewer = access.writer_for(saved_state.fake_tx("ann", Moment.epoch()))
  state.columns.all().values().sum(stored => max(viewer.open(stored).observations.size, 100))
}

test "each step of a cleanup removes about as much as the largest upload adds" {
  class_count = each(2, 7, 1_000)
  largest = 250_000 / class_count
  sizes = each(List.filled(6_000 / class_count, 1), List.filled(3, largest), [
    1,
    largest - 1,
    99,
    largest,
    101,
    largest,
  ])

  var state = with_deleted_model(class_count, sizes)
  var tx = saved_state.fake_tx("ann", Moment.epoch())
  while state.deleted_models.has(anns) {
    before = stored_scores(state)
    _ = remove_some(edit state, edit tx, anns, scores_per_step)
    expect min(before, 250_000) <= before - stored_scores(state) < 250_000 + largest
  }

  expect state.columns.size() == 0
}

test "making room goes through the team's deleted models, and stops when it has enough" {
  var state = with_deleted_model(3, [150]), tx = saved_state.fake_tx("ann", Moment.epoch())
  state.deleted_models.put(("ann", "a"), Moment.epoch())  // An older build listed empty models too.
  state.deleted_models.put(("ann", "z"), Moment.epoch())
  state.columns.put(("ann", "z", 0, 0), Private("ann", column_of(1)))

  (scores, left, listed) =
    each((1, 400, 2), (150, 400, 2), (151, 250, 2), (450, 100, 1), (451, 0, 0), (9_999, 0, 0))
  make_room(edit state, edit tx, scores)
  expect stored_scores(state) == left and state.deleted_models.size() == listed
}

// A server whose cleanup never gets a turn, which is the worst that busy uploads can do to it.
fn serve_without_cleanup() {
  with saved_state.Store = saved_state_disk.open(database), LastTries = LastTryByTeam() {
    http.serve(
      "127.0.0.1",
      scenarios.port,
      http.Config {},
      request => members.identify_caller(request, database.members()),
      http.coded_errors,
      add_routes_without_cleanup,
      store: database.upkeep(),
    )
  }
}

fn add_routes_without_cleanup(edit router: http.Router<Text>) {
  accounts.add_routes(edit router)
  models.add_routes(edit router)
  batches.add_routes(edit router)
}

// Runs the real server, or with the argument "rows", prints the key of each row in its store.
fn main() -> u8 {
  if Env.args().is_empty() and Env.get("CLEANUP") == "never" {
    serve_without_cleanup()
    return 0
  }

  if Env.args().is_empty() { return server.main() }
  with saved_state.Store = saved_state_disk.open_in(database, "data") {
    rows = store.read_state(database.state(), state => {
      state.models.all().keys().map(key => "model {key.1}")
        + state.columns.all().keys().map(key => "column {key.1}")
        + state.fits.all().keys().map(key => "fit {key.1}")
        + state.spare_fits.all().keys().map(key => "spare {key.1}")
        + state.deleted_models.all().keys().map(key => "deleted {key.1}")
    })

    for row in rows { Console.print(row) }
  }

  0
}

// Cuts the power, and returns the kind of each row that the model has on the disk.
fn rows_on_disk(model: Str) -> List<Text> {
  power_loss()
  listed = run_command("rows")
  expect listed.exit_code == 0
  scenarios.start([])
  listed.stdout.lines().filter_map(line => line.strip_suffix(" " + model.trim_prefix("/models/")))
}

const fitted_rows: List<Text> = ["model", "column", "column", "column", "column", "fit", "spare"]

fn fitted_model(team: TestClient) -> Text {
  model = create_model(team, 2)
  for _ in 0..2 { _ = fit_batch(team, model, [([0.2, 0.8], 1)]) }
  model
}

test "cleanup follows a deleted model or account, even after a crash" with scenarios {
  scenarios.run(main, () => {
    (ann, bo) = (sign_up("ann"), sign_up("bo"))
    (doomed, kept) = (fitted_model(ann), fitted_model(bo))
    expect rows_on_disk(doomed) == fitted_rows

    since = scenarios.checkpoint()
    expect ann.delete(each(doomed, "/me")).status() == 204
    kill()
    scenarios.move_clock(each(0s, scenarios.day * 60))  // Cleanup acts for a team that's long gone.
    scenarios.start([])
    expect becomes_true(1m, () => since.was_logged("cleanup: removed the samples"))
    expect rows_on_disk(doomed).is_empty()
    expect rows_on_disk(kept) == fitted_rows
  })
}

test "whatever fails, a model is either kept whole or removed from the disk" with scenarios {
  set_time_limit(120s)
  scenarios.run(main, () => {
    ann = sign_up("ann")
    model = fitted_model(ann)
    deleted = simulate(() => {
      reply = ann.delete(model)
      wait(1s)  // The cleanup runs in this time.
      reply
    })

    wait(2m)
    is_gone = ann.get(model).status() == 404
    expect is_gone or deleted.end is not :status(204)
    expect rows_on_disk(model) == if is_gone { [] } else { fitted_rows }
  })
}

test "whatever fails, a batch is either kept whole or gone from the disk and the fit"
    with scenarios {
  set_time_limit(120s)
  scenarios.run(main, () => {
    ann = sign_up("ann")
    model = create_model(ann, 2)
    (_, b) = (fit_batch(ann, model, batch_a), fit_batch(ann, model, batch_b))
    withdrawn = simulate(() => {
      reply = withdraw_batch(ann, model, b)
      wait(1s)  // The refit runs in this time.
      reply
    })

    await_fit(ann, model)
    is_gone = ann.get(model).int_at("samples") == 4
    expect is_gone or withdrawn.end is not :status(204)
    expect answer_of(calibrate(ann, model))
      == if is_gone { (3, 4, "[500000,500000]") } else { (2, 6, "[400000,600000]") }
    expect rows_on_disk(model).count(row => row == "column") == if is_gone { 2 } else { 4 }
  })
}

// Makes a model, uploads a sample to it and deletes it. Returns its path.
fn use_and_delete(team: TestClient) -> Text {
  model = create_model(team, 2)
  expect upload(team, model, [([0.2, 0.8], 1)]).status() == 201
  expect team.delete(model).status() == 204
  model
}

test "a team that keeps replacing its models stores no more than it had at once" with scenarios {
  scenarios.run(main, settings: ["CLEANUP=never"], () => {
    (ann, bo) = (sign_up("ann"), sign_up("bo"))
    bos = use_and_delete(bo)
    rounds = List.filled_by(3, _ => tasks.map_index(2, _ => use_and_delete(ann)))

    // She never had more than two models, of two columns each. Her uploads leave Bo's rows alone.
    rows = rounds.flat_map(round => round.flat_map(model => rows_on_disk(model)))
    expect rows.count(row => row == "column") <= 4
    expect rows_on_disk(bos) == ["column", "column", "deleted"]
  })
}
