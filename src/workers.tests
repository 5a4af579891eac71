// Work takes no time in a scene, so nobody would ever wait for a worker. These scenes run the real
// jobs and workers in a server where each piece of a huge model takes a minute.
import sim
import server/members
import server/saved_state
import server/saved_state_disk
import server/scenarios { TestClient, becomes_true, wait }
import ./accounts
import ./batches
import ./failures { LastTries, LastTryByTeam }
import ./fits
import ./models
import ./refits
import ./results
import ./scenes {
  await_fit, batches_of, create_model, hold_back, pin_fit, set_floor, sign_up, upload,
  withdraw_batch,
}

// Pieces are smaller here, and each class of a huge model fills one.
const piece_size = 1_000
const huge_class_count = 5
const huge_sample_count = piece_size

fn delay_if_huge(source: Source, delay: Duration = 1m) {
  if source.class_count == huge_class_count { _ = Timer.sleep(delay) }
}

// How the fits of models that have `troubled_class_count` classes go wrong, and when they've tried.
const troubled_class_count = 4
type Fault = no_fault | failure | slow_failure | crash | miscount
port type Faults { fault: Fault = :no_fault, tries: List<Moment> = [] }
locked port Trouble = Faults

pub fn Faults.set(edit self, fault: Fault) { @fault = fault }
pub fn Faults.current(self) -> Fault { @fault }
pub fn Faults.add_try(edit self, at: Moment) { @tries.push(at) }
pub fn Faults.times(self) -> List<Moment> { @tries }

with Trouble = Faults {}

fn fault_of(source: Source) -> Fault {
  if source.class_count == troubled_class_count { Trouble.current() } else { :no_fault }
}

fn add_slow_routes(edit router: http.Router<Text>) {
  accounts.add_routes(edit router)
  models.add_routes(edit router)
  fits.add_routes(edit router)
  batches.add_routes(edit router)
  results.add_routes(edit router)
  refits.start(edit router, piece_size)
  router.background(() => run_workers(ClassPieces, piece => {
    delay_if_huge(piece.source)
    if piece.source.class_count == troubled_class_count { Trouble.add_try(Clock.now()) }
    match fault_of(piece.source) {
      :failure => fail error.other("a file is damaged")
      :slow_failure => {
        _ = Timer.sleep(10s)
        fail error.other("a file is damaged")
      }
      :crash => panic("there's no memory")
      :no_fault | :miscount => fit_classes(piece)
    }
  }))

  router.background(() => run_workers(TallyPieces, piece => {
    // Some of the minute comes after the reads, so that a change can come just before the save.
    delay_if_huge(piece.source, 45s)
    var tallied = tally(piece)

    // The store's rules refuse such a fit as it's saved.
    if fault_of(piece.source) is :miscount {
      tallied.part = reliability.Table(troubled_class_count)
    }

    delay_if_huge(piece.source, 15s)
    tallied
  }))
}

fn main() {
  with saved_state.Store = saved_state_disk.open(database),
      LastTries = LastTryByTeam(),
      ClassPieces = work_queue.new(max_waiting),
      TallyPieces = work_queue.new(max_waiting) {
    http.serve(
      "127.0.0.1",
      scenarios.port,
      http.Config {},
      request => members.identify_caller(request, database.members()),
      http.coded_errors,
      add_slow_routes,
      store: database.upkeep(),
    )
  }
}

// Creates a model, and uploads a batch to it, which starts a fit. Returns the model's path.
fn start_fit(team: TestClient, class_count: Size) -> Text {
  model = create_model(team, class_count)
  sample_count = if class_count == huge_class_count { huge_sample_count } else { 1 }
  samples = List.filled(sample_count, (List.filled(class_count, 0.5), 0))
  expect upload(team, model, samples).status() == 201
  model
}

fn is_ready(team: TestClient, model: Str) -> Bool { team.get(model).text_at("status") == "ready" }

test "a team's backlog holds one worker, so three of them don't delay a small fit" with scenarios {
  scenarios.run(main, () => {
    for name in ["ann", "bo", "cy"] {
      team = sign_up(name)
      for _ in 0..6 { _ = start_fit(team, huge_class_count) }
    }

    // This tries while the backlogs' first maps are fitted, and again while those are tallied.
    di = sign_up("di")
    for pause in [10s, 5m] {
      wait(pause)
      small = start_fit(di, 2)
      expect becomes_true(2s, () => is_ready(di, small))
    }
  })
}

test "a team's own models are fitted one at a time" with scenarios {
  scenarios.run(main, () => {
    ann = sign_up("ann")
    backlog = List.filled_by(2, _ => start_fit(ann, huge_class_count))

    // Each fit has five classes and a tally, so it takes six minutes.
    for (pause, ready_count) in [(5m + 30s, 0), (1m, 1), (5m, 1), (1m, 2)] {
      wait(pause)
      expect backlog.count(model => is_ready(ann, model)) == ready_count
    }
  })
}

test "a batch that arrives during a fit is fitted next, even after a crash" with scenarios {
  scenarios.run(main, () => {
    ann = sign_up("ann")
    model = start_fit(ann, huge_class_count)
    wait(90s)
    expect upload(ann, model, [(List.filled(huge_class_count, 0.5), 1)]).status() == 201

    // The first fit has only the samples that it began with, and answers until the second is done.
    wait(5m)
    expect ann.get("{model}/reliability.csv").header("x-fitted-samples") == "{huge_sample_count}"
    expect not is_ready(ann, model)

    scenarios.power_loss()
    scenarios.start([])
    await_fit(ann, model)
    expect ann.get("{model}/reliability.csv").header("x-fitted-samples")
      == "{huge_sample_count + 1}"
  })
}

test "a model that's deleted partway through its fit frees the team's turn" with scenarios {
  scenarios.run(main, () => {
    ann = sign_up("ann")
    (doomed, next) = (start_fit(ann, huge_class_count), start_fit(ann, 2))
    wait(each(90s, 5m + 30s))  // It's fitting a class, or tallying.
    expect ann.delete(doomed).status() == 204
    expect becomes_true(1m, () => is_ready(ann, next))
  })
}

test "a fit that's running when a batch is withdrawn gives way to one without it" with scenarios {
  set_time_limit(120s)
  scenarios.run(main, () => {
    ann = sign_up("ann")
    model = create_model(ann, huge_class_count)
    expect hold_back(ann, model, [(List.filled(huge_class_count, 1.0), 1)]).status() == 201
    samples = List.filled(huge_sample_count, (List.filled(huge_class_count, 0.5), 0))
    expect upload(ann, model, samples).status() == 201

    // It's fitting a class, is about to tally, or has read all that it will.
    wait(each(90s, 5m + 30s, 5m + 50s))
    expect ann.delete("{model}/batches/{batches_of(ann, model)[0].0}").status() == 204
    if each(false, true) {
      scenarios.power_loss()
      scenarios.start([])
    }

    expect ann.get(model).text_at("status") == "fitting"
    await_fit(ann, model)
    expect ann.get(model).int_at("latest_fit") == 1
    expect ann.get(model).int_at("fitted_samples") == huge_sample_count
    answer = ann.post("{model}/calibrate", `{"vectors":[[1,1,1,1,1]]}`)
    expect answer.json_at("results.0.raw") == "[1000000,0,0,0,0]"
  })
}

// The fit that answers, and what it gives a class that was never the label.
fn floor_in_use(team: TestClient, model: Str) -> (Int, Int) {
  answer = team.post("{model}/calibrate", `{"vectors":[[1,1,1,1,1]]}`)
  (answer.int_at("fit"), answer.int_at("results.0.probabilities.1"))
}

test "a fit that's running when the floor changes is followed by one with the new floor"
    with scenarios {
  set_time_limit(120s)
  scenarios.run(main, () => {
    ann = sign_up("ann")
    model = start_fit(ann, huge_class_count)

    // It's fitting a class, is about to tally, or has read all that it will.
    wait(each(90s, 5m + 30s, 5m + 50s))
    expect set_floor(ann, model, 1_000).status() == 200
    wait(5m)
    expect not is_ready(ann, model) and floor_in_use(ann, model) == (1, 0)
    if each(false, true) {
      scenarios.power_loss()
      scenarios.start([])
    }

    await_fit(ann, model)
    expect floor_in_use(ann, model) == (2, 1_000)
  })
}

test "a floor that's changed back during its fit isn't the one that a ready model uses"
    with scenarios {
  set_time_limit(120s)
  scenarios.run(main, () => {
    ann = sign_up("ann")
    model = start_fit(ann, huge_class_count)
    await_fit(ann, model)
    expect set_floor(ann, model, 1_000).text_at("status") == "fitting"
    wait(90s)
    expect set_floor(ann, model, 0).text_at("status") == "fitting"
    await_fit(ann, model)
    expect floor_in_use(ann, model) == (3, 0)
    wait(15m)
    expect is_ready(ann, model) and floor_in_use(ann, model) == (3, 0)
  })
}

test "when four teams hold every worker, a small fit gets the next that's free" with scenarios {
  scenarios.run(main, () => {
    for name in ["ann", "bo", "cy", "di"] { _ = start_fit(sign_up(name), huge_class_count) }

    eve = sign_up("eve")
    small = start_fit(eve, 2)
    wait(30s)
    expect not is_ready(eve, small)

    // Its maps are one piece, so it waits for just one of the others' pieces.
    expect becomes_true(32s, () => is_ready(eve, small))
  })
}

test "a small fit doesn't wait for a huge piece before each of its classes" with scenarios {
  scenarios.run(main, () => {
    for name in ["ann", "bo", "cy", "di"] { _ = start_fit(sign_up(name), huge_class_count) }

    eve = sign_up("eve")
    small = start_fit(eve, 100)
    expect becomes_true(90s, () => is_ready(eve, small))
  })
}

test "a small fit's wait depends on the teams ahead of it, and not on its shape" with scenarios {
  set_time_limit(120s)
  scenarios.run(main, () => {
    busy_teams = each(3, 4, 8)
    for team in 0..busy_teams { _ = start_fit(sign_up("team{team}"), huge_class_count) }
    wait(each(10s, 4m + 10s))  // They're fitting their first maps, or four may be about to tally.

    eve = sign_up("eve")
    (class_count, sample_count) = each((2, 500), (30, 30), (1_000, 1))
    small = create_model(eve, class_count)
    samples = List.filled(sample_count, (List.filled(class_count, 0.5), 0))
    expect upload(eve, small, samples).status() == 201

    // It takes one turn for its maps and one for its table, and every four teams add a minute to
    // each.
    wait(2m * (busy_teams / 4) + 2s)
    expect is_ready(eve, small)
  })
}

test "a refit request has a failing fit tried again at once" with scenarios {
  scenarios.run(main, () => {
    ann = sign_up("ann")
    Trouble.set(:failure)
    model = start_fit(ann, troubled_class_count)
    wait(5m)
    scenarios.kill()
    Trouble.set(:no_fault)
    scenarios.start([])
    expect ann.post("{model}/refit", "").status() == 202
    expect becomes_true(500ms, () => is_ready(ann, model))
  })
}

test "a model whose fit fails says so, and the team's other model doesn't" with scenarios {
  scenarios.run(main, () => {
    ann = sign_up("ann")
    Trouble.set(:failure)
    model = start_fit(ann, troubled_class_count)
    other = start_fit(ann, 2)
    await_fit(ann, other)
    expect progress(ann, model) == "fitting true" and progress(ann, other) == "ready false"
  })
}

// The model's `status` and `failing`.
fn progress(team: TestClient, model: Str) -> Text {
  shown = team.get(model)
  "{shown.text_at("status")} {shown.json_at("failing")}"
}

// Each way that a try can fail: in its work, by being stopped, or as it's saved.
fn start_trouble() {
  sim.allow_panics(100)
  Trouble.set(each(:failure, :crash, :miscount))
}

const troubled_batch: List<(List<F64>, Int)> = [([1.0, 1.0, 1.0, 1.0], 1)]

test "however a fit fails, its model is failing until one finishes, and answers as before"
    with scenarios {
  set_time_limit(120s)
  scenarios.run(main, () => {
    ann = sign_up("ann")
    model = start_fit(ann, troubled_class_count)
    await_fit(ann, model)
    first_table = ann.get("{model}/reliability.csv").body
    start_trouble()
    expect upload(ann, model, troubled_batch).status() == 201
    wait(500ms)
    expect progress(ann, model) == "fitting true"

    // None of these is a refit request for it, or a withdrawal.
    expect upload(ann, model, troubled_batch).status() == 201
    for reply in [set_floor(ann, model, 5), pin_fit(ann, model, 1), ann.delete("{model}/pin")] {
      expect reply.json_at("failing") == "true"
    }

    await_fit(ann, start_fit(ann, 2))
    scenarios.power_loss()
    scenarios.start([])
    expect ann.get("/models").json_at("models.0.failing") == "true"
    expect scenarios.consistently(2m, () => progress(ann, model) == "fitting true")
    expect ann.get("{model}/reliability.csv").body == first_table

    Trouble.set(:no_fault)
    await_fit(ann, model)
    expect progress(ann, model) == "ready false"
  })
}

test "however long a fit has failed, its tries are a minute apart at most" with scenarios {
  set_time_limit(120s)
  scenarios.run(main, () => {
    ann = sign_up("ann")
    start_trouble()
    model = start_fit(ann, troubled_class_count)
    wait(20m)
    scenarios.kill()
    Trouble.set(:no_fault)
    scenarios.start([])
    await_fit(ann, model)
    tries = Trouble.times()
    for at in 1..tries.size { expect tries[at] - tries[at - 1] <= 1m + 100ms }
  })
}

test "however a fit has failed, a refit request or a withdrawal ends its wait" with scenarios {
  set_time_limit(120s)
  scenarios.run(main, () => {
    ann = sign_up("ann")
    start_trouble()
    model = start_fit(ann, troubled_class_count)
    receipt = upload(ann, model, troubled_batch)
    wait(5m + 10s)
    Trouble.set(:no_fault)
    reply = if each(false, true) {
      withdraw_batch(ann, model, receipt)
    } else {
      ann.post("{model}/refit", "")
    }

    expect reply.status() < 300
    expect becomes_true(500ms, () => progress(ann, model) == "ready false")
  })
}

test "a restart ends a failed fit's wait, whichever build set it" with scenarios {
  scenarios.run(main, () => {
    ann = sign_up("ann")
    Trouble.set(:failure)
    model = start_fit(ann, troubled_class_count)
    wait(5m + 10s)
    scenarios.kill()
    Trouble.set(:no_fault)
    scenarios.start([])
    expect becomes_true(500ms, () => is_ready(ann, model))
  })
}

test "a try that fails after a withdrawal is followed by another at once" with scenarios {
  scenarios.run(main, () => {
    ann = sign_up("ann")
    Trouble.set(:slow_failure)
    model = start_fit(ann, troubled_class_count)
    receipt = upload(ann, model, troubled_batch)
    wait(5m)
    try_count = Trouble.times().size
    while Trouble.times().size == try_count { wait(1s) }
    expect withdraw_batch(ann, model, receipt).status() == 204
    Trouble.set(:no_fault)
    expect becomes_true(11s, () => progress(ann, model) == "ready false")
  })
}

test "each team sees just its own failing fits, however many there are" with scenarios {
  set_time_limit(120s)
  scenarios.run(main, () => {
    Trouble.set(:failure)
    teams = ["ann", "bo"].map(name => sign_up(name))
    tasks.each_index(2, team => {
      for _ in 0..60 { _ = start_fit(teams[team], troubled_class_count) }
    })

    cy = sign_up("cy")
    slow = start_fit(cy, huge_class_count)
    wait(1s)
    expect progress(cy, slow) == "fitting false"
    for team in teams {
      expect team.get("/models").body.count(`"failing":true`) == 60
    }
  })
}

test "a fit that's abandoned or cut short hasn't failed" with scenarios {
  set_time_limit(120s)
  scenarios.run(main, () => {
    ann = sign_up("ann")
    model = start_fit(ann, huge_class_count)
    receipt = upload(ann, model, [(List.filled(huge_class_count, 0.5), 1)])

    // It's fitting a class, or has read all that it will.
    wait(each(90s, 5m + 50s))
    match each("withdrawal", "kill", "stop") {
      "withdrawal" => expect withdraw_batch(ann, model, receipt).status() == 204
      "kill" => {
        scenarios.kill()
        scenarios.start([])
      }
      else => {
        scenarios.send_sigterm()
        scenarios.wait_for(2m, () => not scenarios.program_is_running())
        scenarios.start([])
      }
    }

    while progress(ann, model) == "fitting false" { wait(3s) }
    expect progress(ann, model) == "ready false"
  })
}

test "a fit that the store won't take is failing until it's saved" with scenarios {
  set_time_limit(120s)
  scenarios.run(main, () => {
    ann = sign_up("ann")
    (model, waiting) = (start_fit(ann, huge_class_count), start_fit(ann, 2))
    wait(10s)
    scenarios.set_disk_fault(each(:full, :error))
    wait(5m)
    expect progress(ann, model) == "fitting false"

    wait(1m)
    expect progress(ann, model) == "fitting true" and progress(ann, waiting) == "fitting false"
    wait(10m)
    expect progress(ann, model) == "fitting true"
    scenarios.set_disk_fault(:ok)
    expect becomes_true(1m, () => progress(ann, model) == "ready false")

    // The next fit starts clean.
    expect set_floor(ann, model, 5).status() == 200
    expect scenarios.consistently(1m, () => progress(ann, model) == "fitting false")
  })
}
