import tasks
import server/scenarios { TestClient }
import ./scenes {
  answer_of, await_fit, batch_a, batch_b, batch_c, batch_d, calibrate, create_model, even,
  fit_batch, hold_back, kept_fits, lopsided, pin_fit, pipeline_of, refusal_of, set_floor, sign_up,
  upload, with_server, withdraw_batch,
}

fn probabilities(team: TestClient, model: Str, vector: Str) -> Text {
  calibrate(team, model, vector: vector).json_at("results.0.probabilities")
}

fn raw(team: TestClient, model: Str, vector: Str) -> Text {
  calibrate(team, model, vector: vector).json_at("results.0.raw")
}

// Sets the floor, and waits until it's fitted.
fn fit_floor(team: TestClient, model: Str, floor: Int) {
  reply = set_floor(team, model, floor)
  expect reply.status() == 200 and reply.int_at("floor") == floor
  await_fit(team, model)
}

test "a floor lasts through a crash, an upload and a withdrawal, and 0 takes it away"
    with scenarios {
  with_server(() => {
    ann = pipeline_of(sign_up("ann"), "ann")
    model = create_model(ann, 2)
    _ = fit_batch(ann, model, batch_a)
    first_table = ann.get("{model}/reliability.csv").body
    expect ann.get(model).int_at("floor") == 0
    expect probabilities(ann, model, lopsided) == "[1000000,0]"

    fit_floor(ann, model, 1_000)
    expect probabilities(ann, model, lopsided) == "[999000,1000]"
    expect raw(ann, model, lopsided) == "[1000000,0]"
    expect probabilities(ann, model, even) == "[500000,500000]"

    expect set_floor(ann, model, 100_000).status() == 200
    scenarios.kill()
    scenarios.start([])
    await_fit(ann, model)
    expect probabilities(ann, model, lopsided) == "[900000,100000]"
    expect ann.get("{model}/reliability.csv").body.lines().filter(row => row.starts_with("0,")) == [
      "0,100000,199999,1,0,100000,0",
      "0,500000,599999,2,1,500000,500000",
      "0,900000,1000000,1,1,900000,1000000",
    ]

    c = fit_batch(ann, model, batch_c)
    expect probabilities(ann, model, even) == "[700000,300000]"
    expect raw(ann, model, even) == "[750000,250000]"
    expect withdraw_batch(ann, model, c).status() == 204
    await_fit(ann, model)
    expect probabilities(ann, model, even) == "[500000,500000]"
    expect probabilities(ann, model, lopsided) == "[900000,100000]"

    fit_floor(ann, model, 0)
    expect probabilities(ann, model, lopsided) == "[1000000,0]"
    expect ann.get("{model}/reliability.csv").body == first_table
  })
}

test "a floor is a whole number that every class can have, on the team's own model" with scenarios {
  with_server(() => {
    (ann, bo) = (sign_up("ann"), sign_up("bo"))
    model = create_model(ann, 2)
    _ = fit_batch(ann, model, batch_a)
    shown = ann.get(model).body
    for floor in ["500001", "-1", "0.5", `"1000"`, "null", "true", "99999999999999999999"] {
      expect ann.put("{model}/floor", `{"floor":` + floor + "}").status() == 400
    }

    expect ann.put("{model}/floor", each("", `{}`)).status() == 400
    for path in [model, "/models/unknown"] {
      refusal = set_floor(bo, path, each(1_000, 500_001))
      expect refusal.status() == 404 and refusal.body == bo.get("/models/unknown").body
    }

    expect ann.get(model).body == shown
    expect ann.put("{model}/floor", `{"floor":1000.0}`).int_at("floor") == 1_000
    fit_floor(ann, model, 500_000)
    expect probabilities(ann, model, lopsided) == "[500000,500000]"
  })
}

test "a floor that's set before any samples is used by the first fit" with scenarios {
  with_server(() => {
    ann = sign_up("ann")
    (model, vector) = (create_model(ann, 3), "[0.65,0.3,0.05]")
    expect set_floor(ann, model, 1_000).text_at("status") == "unfitted"
    expect refusal_of(calibrate(ann, model, vector: vector)) == "409 not_fitted"
    _ = fit_batch(ann, model, batch_d)
    expect kept_fits(ann, model) == [1]
    expect probabilities(ann, model, vector) == "[570715,428285,1000]"
    expect raw(ann, model, vector) == "[666667,500000,0]"
    expect probabilities(ann, model, "[0,0,0]") == "[333334,333333,333333]"

    expect refusal_of(set_floor(ann, model, 333_334)) == "400 bad_floor"
    fit_floor(ann, model, 333_333)
    expect probabilities(ann, model, vector) == "[333334,333333,333333]"
  })
}

test "setting the floor that a model has changes nothing" with scenarios {
  with_server(() => {
    ann = sign_up("ann")
    model = create_model(ann, 2)
    _ = fit_batch(ann, model, batch_a)
    floor = each(0, 1_000)
    fit_floor(ann, model, floor)
    shown = ann.get(model).body
    expect set_floor(ann, model, floor).body == shown
    scenarios.wait(1m)
    expect ann.get(model).body == shown
  })
}

test "a pinned or named fit keeps the floor that it was made with" with scenarios {
  with_server(() => {
    ann = sign_up("ann")
    model = create_model(ann, 2)
    _ = fit_batch(ann, model, batch_a + batch_c)
    first_table = ann.get("{model}/reliability.csv").body
    expect pin_fit(ann, model, 1).status() == 200
    fit_floor(ann, model, 100_000)
    expect answer_of(calibrate(ann, model)) == (1, 6, "[750000,250000]")
    expect ann.get("{model}/reliability.csv").body == first_table
    expect answer_of(calibrate(ann, model, "2")) == (2, 6, "[700000,300000]")

    expect ann.delete("{model}/pin").status() == 200
    expect answer_of(calibrate(ann, model)) == (2, 6, "[700000,300000]")
    fit_floor(ann, model, 0)
    expect answer_of(calibrate(ann, model, "2")) == (2, 6, "[700000,300000]")
    expect ann.get("{model}/reliability.csv?fit=1").body == first_table
  })
}

test "every reply shows the floor of the fit that it's about" with scenarios {
  with_server(() => {
    ann = sign_up("ann")
    model = create_model(ann, 2)
    expect ann.get(model).json_at("fit_floor") == "null"
    for batch in [batch_a, batch_b] { _ = fit_batch(ann, model, batch) }
    expect pin_fit(ann, model, 1).status() == 200
    fit_floor(ann, model, 1_000)
    expect ann.get(model).int_at("floor") == 1_000 and ann.get(model).int_at("fit_floor") == 0

    pinned = calibrate(ann, model, vector: lopsided)
    expect pinned.json_at("results.0.probabilities") == "[1000000,0]"
      and pinned.int_at("floor") == 0
    named = calibrate(ann, model, "3", lopsided)
    expect named.json_at("results.0.probabilities") == "[400200,599800]"
    expect named.int_at("floor") == 1_000

    expect ann.get("{model}/fits").json_at("fits")
      == `[{"fit":1,"samples":4,"floor":0},`
        + `{"fit":2,"samples":6,"floor":0},{"fit":3,"samples":6,"floor":1000}]`
    expect ann.get("{model}/reliability.csv").header("x-floor") == "0"
    expect ann.get("{model}/reliability.csv?fit=3").header("x-floor") == "1000"
    expect ann.delete("{model}/pin").int_at("fit_floor") == 1_000
  })
}

test "a new floor leaves out the batches that are held back" with scenarios {
  with_server(() => {
    ann = sign_up("ann")
    (fitted, unfitted) = (create_model(ann, 2), create_model(ann, 2))
    _ = fit_batch(ann, fitted, batch_a)
    for model in [fitted, unfitted] {
      expect hold_back(ann, model, [([0.9, 0.1], 1)]).status() == 201
      expect set_floor(ann, model, 1_000).status() == 200
    }

    await_fit(ann, fitted)
    expect ann.get(fitted).int_at("fitted_samples") == 4
    expect probabilities(ann, fitted, lopsided) == "[999000,1000]"
    scenarios.wait(1m)
    expect ann.get(unfitted).text_at("status") == "unfitted"
  })
}

test "whatever fails while floors and a batch arrive together, a ready model uses its floor"
    with scenarios {
  set_time_limit(120s)
  with_server(() => {
    ann = sign_up("ann")
    model = create_model(ann, 2)
    _ = fit_batch(ann, model, batch_a)
    replies = simulate(() => tasks.map_index(3, caller => {
      if caller == 2 { upload(ann, model, batch_c) } else { set_floor(ann, model, caller * 1_000) }
    }))

    await_fit(ann, model)
    floor = ann.get(model).int_at("floor")
    expect floor == 0 or floor == 1_000
    expect probabilities(ann, model, lopsided) == "[{1_000_000 - floor},{floor}]"
    if replies[2].end is :status(201) { expect ann.get(model).int_at("fitted_samples") == 6 }
  })
}

test "withdrawing a held-back batch makes a fit, which has the floor" with scenarios {
  with_server(() => {
    ann = sign_up("ann")
    model = create_model(ann, 2)
    _ = fit_batch(ann, model, batch_a)
    b = hold_back(ann, model, batch_b)
    fit_floor(ann, model, 1_000)
    expect withdraw_batch(ann, model, b).status() == 204
    await_fit(ann, model)
    expect ann.get("{model}/fits").json_at("fits")
      == `[{"fit":1,"samples":4,"floor":0},`
        + `{"fit":2,"samples":4,"floor":1000},{"fit":3,"samples":4,"floor":1000}]`
    expect probabilities(ann, model, lopsided) == "[999000,1000]"

    expect fit_batch(ann, model, batch_c).body == `{"batch":7,"added":2,"samples":6}`
    expect probabilities(ann, model, even) == "[749500,250500]"
  })
}
