import tasks
import server/scenarios { TestClient, becomes_true, wait }
import ./scenes {
  await_fit, batches_of, create_model, hold_back, is_ready, set_floor, sign_up, upload, with_server,
}
import ./stand_in {
  TroubleByModel, Troubles, create_huge_model, huge_class_count, huge_sample_count, start_huge_fit,
  start_small_fit, tied_batch, with_stand_in,
}

with Troubles = TroubleByModel()

test "an upload is fitted in the background" with scenarios {
  with_server(() => {
    ann = sign_up("ann")
    model = create_model(ann, 2)
    expect ann.get(model).text_at("status") == "unfitted"
    for total in 1..=2 {
      expect upload(ann, model, [([0.2, 0.8], 1)]).status() == 201
      await_fit(ann, model)
      expect ann.get(model).int_at("fitted_samples") == total
    }
  })
}

test "whatever fails, every batch that's saved is fitted" with scenarios {
  set_time_limit(120s)
  with_server(() => {
    ann = sign_up("ann")
    model = create_model(ann, 2)
    expect upload(ann, model, [([0.2, 0.8], 1)]).status() == 201
    simulate(() => {
      _ = tasks.map_index(2, label => upload(ann, model, [([0.5, 0.5], label)]))
      wait(1s)
    })

    await_fit(ann, model)
    expect ann.get(model).int_at("fitted_samples") == ann.get(model).int_at("samples")
  })
}

test "a model can be deleted while it's fitted" with scenarios {
  with_server(() => {
    ann = sign_up("ann")
    (doomed, kept) = (create_model(ann, 3), create_model(ann, 2))
    simulate(only: [], () => {
      expect upload(ann, doomed, [([0.2, 0.7, 0.1], 1)]).status() == 201
      expect ann.delete(doomed).status() == 204
    })

    // The team's next fit isn't stuck behind it.
    expect upload(ann, kept, [([0.2, 0.8], 1)]).status() == 201
    await_fit(ann, kept)
    expect ann.get(doomed).status() == 404
  })
}

test "a batch that's held back changes no answer until the team asks for a refit" with scenarios {
  with_server(() => {
    ann = sign_up("ann")
    model = create_model(ann, 2)
    expect ann.post("{model}/refit", "").status() == 409

    // The first fit may still be running when the second batch arrives.
    simulate(only: [], () => {
      expect upload(ann, model, [([1.0, 1.0], 1)]).status() == 201
      expect hold_back(ann, model, [([1.0, 1.0], 0)]).status() == 201
    })

    wait(1m)
    query = `{"vectors":[[1,1]]}`
    expect ann.post("{model}/calibrate", query).json_at("results.0.probabilities") == "[0,1000000]"

    expect ann.post("{model}/refit", "").status() == 202
    scenarios.power_loss()
    scenarios.start([])
    await_fit(ann, model)
    expect ann.post("{model}/calibrate", query).json_at("results.0.probabilities")
      == "[500000,500000]"

    // With nothing new, there's nothing to do.
    expect ann.post("{model}/refit", "").text_at("status") == "ready"
  })
}

test "teams that fit at the same time each get their own answers" with scenarios {
  with_server(() => {
    teams = ["ann", "bo", "cy"].map(name => sign_up(name))
    models = teams.map(team => create_model(team, 3))
    simulate(only: [], () => tasks.each_index(3, at => {
      expect upload(teams[at], models[at], [([1.0, 1.0, 1.0], at)]).status() == 201
      await_fit(teams[at], models[at])
    }))

    for at, team in teams {
      answer = team.post("{models[at]}/calibrate", `{"vectors":[[1,1,1]]}`)
      expect answer.int_at("results.0.probabilities.{at}") == 1_000_000
    }
  })
}

// The rest change a model partway through a fit that takes six minutes.

test "a batch that arrives during a fit is fitted next, even after a crash" with scenarios {
  with_stand_in(() => {
    ann = sign_up("ann")
    model = start_huge_fit(ann)
    wait(90s)
    expect upload(ann, model, tied_batch(huge_class_count, label: 1)).status() == 201

    // The first fit has only the samples that it began with, and answers until the second is done.
    wait(5m)
    expect ann.get("{model}/reliability.csv").header("x-fitted-samples") == "{huge_sample_count}"
    expect not is_ready(ann, model)

    scenarios.power_loss()
    scenarios.start([])
    await_fit(ann, model)
    expect ann.get("{model}/reliability.csv").header("x-fitted-samples")
      == "{huge_sample_count + 1}"
  })
}

test "a model that's deleted partway through its fit frees the team's turn" with scenarios {
  with_stand_in(() => {
    ann = sign_up("ann")
    (doomed, next) = (start_huge_fit(ann), start_small_fit(ann))
    wait(each(90s, 5m + 30s))  // It's fitting a class, or tallying.
    expect ann.delete(doomed).status() == 204
    expect becomes_true(1m, () => is_ready(ann, next))
  })
}

test "a fit that's running when a batch is withdrawn gives way to one without it" with scenarios {
  set_time_limit(120s)
  with_stand_in(() => {
    ann = sign_up("ann")
    model = create_huge_model(ann)
    expect hold_back(ann, model, [(List.filled(huge_class_count, 1.0), 1)]).status() == 201
    expect upload(ann, model, tied_batch(huge_class_count, huge_sample_count)).status() == 201

    // It's fitting a class, is about to tally, or has read all that it will.
    wait(each(90s, 5m + 30s, 5m + 50s))
    expect ann.delete("{model}/batches/{batches_of(ann, model)[0].0}").status() == 204
    if each(false, true) {
      scenarios.power_loss()
      scenarios.start([])
    }

    expect ann.get(model).text_at("status") == "fitting"
    await_fit(ann, model)
    expect ann.get(model).int_at("latest_fit") == 1
    expect ann.get(model).int_at("fitted_samples") == huge_sample_count
    answer = ann.post("{model}/calibrate", `{"vectors":[[1,1,1,1,1]]}`)
    expect answer.json_at("results.0.raw") == "[1000000,0,0,0,0]"
  })
}

// The fit that answers, and what it gives a class that was never the label.
fn floor_in_use(team: TestClient, model: Str) -> (Int, Int) {
  answer = team.post("{model}/calibrate", `{"vectors":[[1,1,1,1,1]]}`)
  (answer.int_at("fit"), answer.int_at("results.0.probabilities.1"))
}

test "a fit that's running when the floor changes is followed by one with the new floor"
    with scenarios {
  set_time_limit(120s)
  with_stand_in(() => {
    ann = sign_up("ann")
    model = start_huge_fit(ann)

    // It's fitting a class, is about to tally, or has read all that it will.
    wait(each(90s, 5m + 30s, 5m + 50s))
    expect set_floor(ann, model, 1_000).status() == 200
    wait(5m)
    expect not is_ready(ann, model) and floor_in_use(ann, model) == (1, 0)
    if each(false, true) {
      scenarios.power_loss()
      scenarios.start([])
    }

    await_fit(ann, model)
    expect floor_in_use(ann, model) == (2, 1_000)
  })
}

test "a floor that's changed back during its fit isn't the one that a ready model uses"
    with scenarios {
  set_time_limit(120s)
  with_stand_in(() => {
    ann = sign_up("ann")
    model = start_huge_fit(ann)
    await_fit(ann, model)
    expect set_floor(ann, model, 1_000).text_at("status") == "fitting"
    wait(90s)
    expect set_floor(ann, model, 0).text_at("status") == "fitting"
    await_fit(ann, model)
    expect floor_in_use(ann, model) == (3, 0)
    wait(15m)
    expect is_ready(ann, model) and floor_in_use(ann, model) == (3, 0)
  })
}
