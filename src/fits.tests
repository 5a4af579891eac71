import server/scenarios { TestClient }
import ./scenes {
  answer_of, batch_a, batch_b, calibrate, create_model, fit_batch, kept_fits, refusal_of, sign_up,
  with_server,
}

test "finished fits are numbered, and a refit with nothing new makes none" with scenarios {
  with_server(() => {
    ann = sign_up("ann")
    model = create_model(ann, 2)
    expect ann.get("{model}/fits").body == `{"fits":[]}`
    expect ann.get(model).json_at("fit") == "null"
      and ann.get(model).json_at("latest_fit") == "null"

    _ = fit_batch(ann, model, batch_a)
    _ = fit_batch(ann, model, batch_b)
    expect ann.post("{model}/refit", "").status() == 202
    scenarios.wait(1m)
    expect ann.get("{model}/fits").body == `{"fits":[{"fit":1,"samples":4},{"fit":2,"samples":6}]}`
    expect ann.get(model).int_at("fit") == 2 and ann.get(model).int_at("latest_fit") == 2
  })
}

test "a model keeps its ten newest fits" with scenarios {
  with_server(() => {
    ann = sign_up("ann")
    model = create_model(ann, 2)
    for _ in 0..10 { _ = fit_batch(ann, model, batch_b) }
    expect kept_fits(ann, model) == [1, 2, 3, 4, 5, 6, 7, 8, 9, 10]
    _ = fit_batch(ann, model, batch_b)
    expect kept_fits(ann, model) == [2, 3, 4, 5, 6, 7, 8, 9, 10, 11]
    expect refusal_of(calibrate(ann, model, "1")) == "404 no_fit"
  })
}

test "an earlier fit gives what it gave when it was the latest, even after a crash" with scenarios {
  with_server(() => {
    ann = sign_up("ann")
    model = create_model(ann, 2)
    _ = fit_batch(ann, model, batch_a)
    first_table = ann.get("{model}/reliability.csv").body
    _ = fit_batch(ann, model, batch_b)
    scenarios.power_loss()
    scenarios.start([])

    expect answer_of(calibrate(ann, model)) == (2, 6, "[400000,600000]")
    expect answer_of(calibrate(ann, model, "2")) == (2, 6, "[400000,600000]")
    expect answer_of(calibrate(ann, model, "1")) == (1, 4, "[500000,500000]")

    (latest, first) = (ann.get("{model}/reliability.csv"), ann.get("{model}/reliability.csv?fit=1"))
    expect latest.header("x-fit") == "2" and latest.header("x-fitted-samples") == "6"
    expect first.header("x-fit") == "1" and first.header("x-fitted-samples") == "4"
    expect first.body == first_table and latest.body != first_table
  })
}

test "a whole number that isn't a kept fit gets 404, and anything else gets 400" with scenarios {
  with_server(() => {
    ann = sign_up("ann")
    (model, unfitted) = (create_model(ann, 2), create_model(ann, 2))
    _ = fit_batch(ann, model, batch_a)
    expect refusal_of(calibrate(ann, unfitted, "1")) == "404 no_fit"
    expect refusal_of(calibrate(ann, unfitted)) == "409 not_fitted"
    for number in ["0", "2", "-1", "99999999999999999999"] {
      expect refusal_of(calibrate(ann, model, number)) == "404 no_fit"
      expect refusal_of(ann.get("{model}/reliability.csv?fit={number}")) == "404 no_fit"
    }

    for other in ["1.5", `"1"`, "null", "true", "[1]"] {
      expect calibrate(ann, model, other).status() == 400
    }

    for other in ["x", "1.5", ""] {
      expect ann.get("{model}/reliability.csv?fit={other}").status() == 400
    }
  })
}
