// When a model shows `failing`, and when its fit is tried again.
import sim
import tasks
import server/scenarios { TestClient, becomes_true, wait }
import ./scenes {
  await_fit, batch_b, is_ready, pin_fit, set_floor, sign_up, upload, withdraw_batch,
}
import ./stand_in {
  Trouble, TroubleByModel, Troubles, huge_class_count, start_huge_fit, start_small_fit, tied_batch,
  with_stand_in,
}

with Troubles = TroubleByModel()

// The model's `status` and `failing`.
fn progress(team: TestClient, model: Str) -> Text {
  shown = team.get(model)
  "{shown.text_at("status")} {shown.json_at("failing")}"
}

// Each way that a try can fail: in its work, by being stopped, or as it's saved.
fn each_failure() -> Trouble {
  sim.allow_panics(100)
  each(:failure, :crash, :miscount)
}

test "a model whose fit fails says so, and the team's other model doesn't" with scenarios {
  with_stand_in(() => {
    ann = sign_up("ann")
    model = start_small_fit(ann, trouble: :failure)
    other = start_small_fit(ann)
    await_fit(ann, other)
    expect progress(ann, model) == "fitting true" and progress(ann, other) == "ready false"
  })
}

test "however a fit fails, its model is failing until one finishes, and answers as before"
    with scenarios {
  set_time_limit(120s)
  with_stand_in(() => {
    ann = sign_up("ann")
    model = start_small_fit(ann)
    await_fit(ann, model)
    first_table = ann.get("{model}/reliability.csv").body
    Troubles.set(model, each_failure())
    expect upload(ann, model, batch_b).status() == 201
    wait(500ms)
    expect progress(ann, model) == "fitting true"

    // None of these is a refit request for it, or a withdrawal.
    expect upload(ann, model, batch_b).status() == 201
    for reply in [set_floor(ann, model, 5), pin_fit(ann, model, 1), ann.delete("{model}/pin")] {
      expect reply.json_at("failing") == "true"
    }

    await_fit(ann, start_small_fit(ann))
    scenarios.power_loss()
    scenarios.start([])
    expect ann.get("/models").json_at("models.0.failing") == "true"
    expect scenarios.consistently(2m, () => progress(ann, model) == "fitting true")
    expect ann.get("{model}/reliability.csv").body == first_table

    Troubles.end(model)
    await_fit(ann, model)
    expect progress(ann, model) == "ready false"
  })
}

test "however long a fit has failed, its tries are a minute apart at most" with scenarios {
  set_time_limit(120s)
  with_stand_in(() => {
    ann = sign_up("ann")
    model = start_small_fit(ann, trouble: each_failure())
    wait(20m)
    scenarios.kill()
    Troubles.end(model)
    scenarios.start([])
    await_fit(ann, model)
    tries = Troubles.tries(model)
    expect tries.size > 20
    for at in 1..tries.size { expect tries[at] - tries[at - 1] <= 1m + 100ms }
  })
}

test "however a fit has failed, a refit request or a withdrawal ends its wait" with scenarios {
  set_time_limit(120s)
  with_stand_in(() => {
    ann = sign_up("ann")
    model = start_small_fit(ann, trouble: each_failure())
    receipt = upload(ann, model, batch_b)
    wait(5m + 10s)
    Troubles.end(model)
    if each(false, true) {
      expect withdraw_batch(ann, model, receipt).status() == 204
    } else {
      expect ann.post("{model}/refit", "").status() == 202
    }

    expect becomes_true(500ms, () => progress(ann, model) == "ready false")
  })
}

test "a restart ends a failed fit's wait, whichever build set it" with scenarios {
  with_stand_in(() => {
    ann = sign_up("ann")
    model = start_small_fit(ann, trouble: :failure)
    wait(5m + 10s)
    scenarios.kill()
    Troubles.end(model)
    scenarios.start([])
    expect becomes_true(500ms, () => is_ready(ann, model))
  })
}

test "a try that fails after a withdrawal is followed by another at once" with scenarios {
  with_stand_in(() => {
    ann = sign_up("ann")
    model = start_small_fit(ann, trouble: :slow_failure)
    receipt = upload(ann, model, batch_b)
    wait(5m)
    try_count = Troubles.tries(model).size
    while Troubles.tries(model).size == try_count { wait(1s) }
    expect withdraw_batch(ann, model, receipt).status() == 204
    Troubles.end(model)
    expect becomes_true(11s, () => progress(ann, model) == "ready false")
  })
}

test "each team sees just its own failing fits, however many there are" with scenarios {
  set_time_limit(120s)
  with_stand_in(() => {
    teams = ["ann", "bo"].map(name => sign_up(name))
    tasks.each_index(2, team => {
      for _ in 0..60 { _ = start_small_fit(teams[team], trouble: :failure) }
    })

    cy = sign_up("cy")
    slow = start_huge_fit(cy)
    wait(1s)
    expect progress(cy, slow) == "fitting false"
    for team in teams {
      expect team.get("/models").body.count(`"failing":true`) == 60
    }
  })
}

test "a fit that's abandoned or cut short hasn't failed" with scenarios {
  set_time_limit(120s)
  with_stand_in(() => {
    ann = sign_up("ann")
    model = start_huge_fit(ann)
    receipt = upload(ann, model, tied_batch(huge_class_count, label: 1))

    // It's fitting a class, or has read all that it will.
    wait(each(90s, 5m + 50s))
    match each("withdrawal", "kill", "stop") {
      "withdrawal" => expect withdraw_batch(ann, model, receipt).status() == 204
      "kill" => {
        scenarios.kill()
        scenarios.start([])
      }
      else => {
        scenarios.send_sigterm()
        scenarios.wait_for(2m, () => not scenarios.program_is_running())
        scenarios.start([])
      }
    }

    while progress(ann, model) == "fitting false" { wait(3s) }
    expect progress(ann, model) == "ready false"
  })
}

test "a fit that the store won't take is failing until it's saved" with scenarios {
  set_time_limit(120s)
  with_stand_in(() => {
    ann = sign_up("ann")
    (model, waiting) = (start_huge_fit(ann), start_small_fit(ann))
    wait(10s)
    scenarios.set_disk_fault(each(:full, :error))
    wait(5m)
    expect progress(ann, model) == "fitting false"

    wait(1m)
    expect progress(ann, model) == "fitting true" and progress(ann, waiting) == "fitting false"
    wait(10m)
    expect progress(ann, model) == "fitting true"
    scenarios.set_disk_fault(:ok)
    expect becomes_true(1m, () => progress(ann, model) == "ready false")

    // The next fit starts clean.
    expect set_floor(ann, model, 5).status() == 200
    expect scenarios.consistently(1m, () => progress(ann, model) == "fitting false")
  })
}
