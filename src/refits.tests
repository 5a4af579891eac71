import tasks
import server/scenarios
import ./scenes { await_fit, create_model, hold_back, sign_up, upload, with_server }

test "an upload is fitted in the background" with scenarios {
  with_server(() => {
    ann = sign_up("ann")
    model = create_model(ann, 2)
    expect ann.get(model).text_at("status") == "unfitted"
    for total in 1..=2 {
      expect upload(ann, model, [([0.2, 0.8], 1)]).status() == 201
      await_fit(ann, model)
      expect ann.get(model).int_at("fitted_samples") == total
    }
  })
}

test "whatever fails, every batch that's saved is fitted" with scenarios {
  set_time_limit(120s)
  with_server(() => {
    ann = sign_up("ann")
    model = create_model(ann, 2)
    expect upload(ann, model, [([0.2, 0.8], 1)]).status() == 201
    simulate(() => {
      _ = tasks.map_index(2, label => upload(ann, model, [([0.5, 0.5], label)]))
      scenarios.wait(1s)
    })

    await_fit(ann, model)
    expect ann.get(model).int_at("fitted_samples") == ann.get(model).int_at("samples")
  })
}

test "a model can be deleted while it's fitted" with scenarios {
  with_server(() => {
    ann = sign_up("ann")
    (doomed, kept) = (create_model(ann, 3), create_model(ann, 2))
    simulate(only: [], () => {
      expect upload(ann, doomed, [([0.2, 0.7, 0.1], 1)]).status() == 201
      expect ann.delete(doomed).status() == 204
    })

    // The team's next fit isn't stuck behind it.
    expect upload(ann, kept, [([0.2, 0.8], 1)]).status() == 201
    await_fit(ann, kept)
    expect ann.get(doomed).status() == 404
  })
}

test "a batch that's held back changes no answer until the team asks for a refit" with scenarios {
  with_server(() => {
    ann = sign_up("ann")
    model = create_model(ann, 2)
    expect ann.post("{model}/refit", "").status() == 409

    // The first fit may still be running when the second batch arrives.
    simulate(only: [], () => {
      expect upload(ann, model, [([1.0, 1.0], 1)]).status() == 201
      expect hold_back(ann, model, [([1.0, 1.0], 0)]).status() == 201
    })

    scenarios.wait(1m)
    query = `{"vectors":[[1,1]]}`
    expect ann.post("{model}/calibrate", query).json_at("results.0.probabilities") == "[0,1000000]"

    expect ann.post("{model}/refit", "").status() == 202
    scenarios.power_loss()
    scenarios.start([])
    await_fit(ann, model)
    expect ann.post("{model}/calibrate", query).json_at("results.0.probabilities")
      == "[500000,500000]"

    // With nothing new, there's nothing to do.
    expect ann.post("{model}/refit", "").text_at("status") == "ready"
  })
}

test "teams that fit at the same time each get their own answers" with scenarios {
  with_server(() => {
    teams = ["ann", "bo", "cy"].map(name => sign_up(name))
    models = teams.map(team => create_model(team, 3))
    simulate(only: [], () => tasks.each_index(3, at => {
      expect upload(teams[at], models[at], [([1.0, 1.0, 1.0], at)]).status() == 201
      await_fit(teams[at], models[at])
    }))

    for at, team in teams {
      answer = team.post("{models[at]}/calibrate", `{"vectors":[[1,1,1]]}`)
      expect answer.int_at("results.0.probabilities.{at}") == 1_000_000
    }
  })
}
