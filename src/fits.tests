import tasks
import server/scenarios { TestClient }
import ./scenes {
  answer_of, await_fit, batch_a, batch_b, batch_c, batches_of, calibrate, create_model, fit_batch,
  kept_fits, pin_fit, pipeline_of, refusal_of, sign_up, upload, with_server, withdraw_batch,
}

test "finished fits are numbered, and a refit with nothing new makes none" with scenarios {
  with_server(() => {
    ann = sign_up("ann")
    model = create_model(ann, 2)
    expect ann.get("{model}/fits").body == `{"fits":[]}`
    expect ann.get(model).json_at("fit") == "null"
      and ann.get(model).json_at("latest_fit") == "null"

    _ = fit_batch(ann, model, batch_a)
    _ = fit_batch(ann, model, batch_b)
    expect ann.post("{model}/refit", "").status() == 202
    scenarios.wait(1m)
    expect ann.get("{model}/fits").body
      == `{"fits":[{"fit":1,"samples":4,"floor":0},{"fit":2,"samples":6,"floor":0}]}`
    expect ann.get(model).int_at("fit") == 2 and ann.get(model).int_at("latest_fit") == 2
  })
}

test "a model keeps its ten newest fits" with scenarios {
  with_server(() => {
    ann = sign_up("ann")
    model = create_model(ann, 2)
    for _ in 0..10 { _ = fit_batch(ann, model, batch_b) }
    expect kept_fits(ann, model) == [1, 2, 3, 4, 5, 6, 7, 8, 9, 10]
    _ = fit_batch(ann, model, batch_b)
    expect kept_fits(ann, model) == [2, 3, 4, 5, 6, 7, 8, 9, 10, 11]
    expect refusal_of(calibrate(ann, model, "1")) == "404 no_fit"
  })
}

test "an earlier fit gives what it gave when it was the latest, even after a crash" with scenarios {
  with_server(() => {
    ann = sign_up("ann")
    model = create_model(ann, 2)
    _ = fit_batch(ann, model, batch_a)
    first_table = ann.get("{model}/reliability.csv").body
    _ = fit_batch(ann, model, batch_b)
    scenarios.power_loss()
    scenarios.start([])

    expect answer_of(calibrate(ann, model)) == (2, 6, "[400000,600000]")
    expect answer_of(calibrate(ann, model, "2")) == (2, 6, "[400000,600000]")
    expect answer_of(calibrate(ann, model, "1")) == (1, 4, "[500000,500000]")

    (latest, first) = (ann.get("{model}/reliability.csv"), ann.get("{model}/reliability.csv?fit=1"))
    expect latest.header("x-fit") == "2" and latest.header("x-fitted-samples") == "6"
    expect first.header("x-fit") == "1" and first.header("x-fitted-samples") == "4"
    expect first.body == first_table and latest.body != first_table
  })
}

test "a whole number that isn't a kept fit gets 404, and anything else gets 400" with scenarios {
  with_server(() => {
    ann = sign_up("ann")
    (model, unfitted) = (create_model(ann, 2), create_model(ann, 2))
    _ = fit_batch(ann, model, batch_a)
    expect refusal_of(calibrate(ann, unfitted, "1")) == "404 no_fit"
    expect refusal_of(calibrate(ann, unfitted)) == "409 not_fitted"
    for number in ["0", "2", "-1", "99999999999999999999"] {
      expect refusal_of(calibrate(ann, model, number)) == "404 no_fit"
      expect refusal_of(ann.get("{model}/reliability.csv?fit={number}")) == "404 no_fit"
    }

    for other in ["1.5", `"1"`, "null", "true", "[1]"] {
      expect calibrate(ann, model, other).status() == 400
    }

    for other in ["x", "1.5", ""] {
      expect ann.get("{model}/reliability.csv?fit={other}").status() == 400
    }
  })
}

// What a model shows: its fit in use, its latest, and whether it's pinned.
fn pinning_of(model: scenarios.Reply) -> Text {
  ["fit", "latest_fit", "pinned"].map(field => model.json_at(field)).join(" ")
}

test "a pinned fit answers while refits carry on, until it's unpinned" with scenarios {
  with_server(() => {
    ann = sign_up("ann")
    model = create_model(ann, 2)
    expect pinning_of(ann.delete("{model}/pin")) == "null null false"
    expect refusal_of(pin_fit(ann, model, 1)) == "404 no_fit"
    for batch in [batch_a, batch_b] { _ = fit_batch(ann, model, batch) }
    for body in [`{}`, `{"fit":null}`, `{"fit":1.5}`, `{"fit":"1"}`] {
      expect ann.put("{model}/pin", body).status() == 400
    }

    pinned = pin_fit(ann, model, 1)
    expect pinned.status() == 200 and pinning_of(pinned) == "1 2 true"
    _ = fit_batch(ann, model, batch_c)
    expect refusal_of(pin_fit(ann, model, 4)) == "404 no_fit"
    expect pinning_of(ann.get(model)) == "1 3 true"
    expect answer_of(calibrate(ann, model)) == (1, 4, "[500000,500000]")

    for _ in 0..2 {
      unpinned = ann.delete("{model}/pin")
      expect unpinned.status() == 200 and pinning_of(unpinned) == "3 3 false"
      expect answer_of(calibrate(ann, model)) == (3, 8, "[571429,428571]")
    }
  })
}

test "pinning a fit again makes it the most recently pinned, and counts once" with scenarios {
  with_server(() => {
    ann = sign_up("ann")
    model = create_model(ann, 2)
    for _ in 0..10 { _ = fit_batch(ann, model, batch_b) }
    for fit in [1, 2, 3, 4, 5, 6, 7, 8, 9, 10, 1, 1] {
      expect pin_fit(ann, model, fit).status() == 200
    }

    for _ in 0..11 { _ = fit_batch(ann, model, batch_b) }
    expect kept_fits(ann, model) == List.filled_by(21, at => at + 1).filter(fit => fit != 11)
    expect pin_fit(ann, model, 21).status() == 200
    expect kept_fits(ann, model)[..3] == [1, 3, 4]
  })
}

test "whatever fails during uploads and refits, a pinned fit's answers don't change"
    with scenarios {
  set_time_limit(120s)
  with_server(() => {
    ann = sign_up("ann")
    model = create_model(ann, 2)
    _ = fit_batch(ann, model, batch_a)
    expect pin_fit(ann, model, 1).status() == 200
    pinned = calibrate(ann, model).body
    simulate(() => tasks.each_index(2, _ => {
      _ = upload(ann, model, batch_b)
      reply = calibrate(ann, model)
      if reply.end is :status(200) { expect reply.body == pinned }
    }))

    await_fit(ann, model)
    expect calibrate(ann, model).body == pinned
  })
}

test "each fit gives its own answers while others pin, unpin and refit" with scenarios {
  with_server(() => {
    ann = sign_up("ann")
    model = create_model(ann, 2)
    for batch in [batch_a, batch_b] { _ = fit_batch(ann, model, batch) }
    answers: List<(Int, Int, Text)> = [
      (1, 4, "[500000,500000]"),
      (2, 6, "[400000,600000]"),
      (3, 8, "[571429,428571]"),
    ]

    simulate(only: [], () => tasks.each_index(4, caller => {
      match caller {
        0 => _ = fit_batch(ann, model, batch_c)
        1 => expect ann.delete("{model}/pin").status() == 200
        else => expect pin_fit(ann, model, caller - 1).status() == 200
      }

      expect answers.has(answer_of(calibrate(ann, model)))
    }))

    expect answer_of(calibrate(ann, model)) == answers[ann.get(model).int_at("fit") - 1]
    for answer in answers {
      expect answer_of(calibrate(ann, model, "{answer.0}")) == answer
    }
  })
}

test "a pipeline rolls back a mislabeled batch, and its answers hold meanwhile" with scenarios {
  with_server(() => {
    ann = pipeline_of(sign_up("ann"), "ann")
    model = create_model(ann, 2)
    a = fit_batch(ann, model, batch_a)
    first_table = ann.get("{model}/reliability.csv").body
    keyed = ann.with_header("idempotency-key", "batch-b")
    b = fit_batch(keyed, model, batch_b)

    expect pin_fit(ann, model, 1).status() == 200
    c = fit_batch(ann, model, batch_c)
    scenarios.kill()
    scenarios.start([])
    shown = ann.get(model)
    expect shown.int_at("samples") == 8 and shown.int_at("fitted_samples") == 8
    expect pinning_of(shown) == "1 3 true"
    expect answer_of(calibrate(ann, model)) == (1, 4, "[500000,500000]")
    expect answer_of(calibrate(ann, model, "3")) == (3, 8, "[571429,428571]")
    sheet = ann.get("{model}/reliability.csv")
    expect sheet.header("x-fit") == "1" and sheet.header("x-fitted-samples") == "4"
    expect sheet.body == first_table

    expect withdraw_batch(ann, model, b).status() == 204
    await_fit(ann, model)
    expect batches_of(ann, model) == [(a.int_at("batch"), 4), (c.int_at("batch"), 2)]
    expect ann.get("{model}/fits").json_at("fits.3") == `{"fit":4,"samples":6,"floor":0}`
    expect answer_of(calibrate(ann, model)) == (1, 4, "[500000,500000]")
    expect ann.delete("{model}/pin").status() == 200
    expect answer_of(calibrate(ann, model)) == (4, 6, "[750000,250000]")
    expect answer_of(calibrate(ann, model, "2")) == (2, 6, "[400000,600000]")
    expect refusal_of(withdraw_batch(ann, model, b)) == "404 no_batch"
    expect upload(keyed, model, batch_b).body == b.body
    expect ann.get(model).int_at("samples") == 6

    for _ in 0..10 { _ = fit_batch(ann, model, batch_c) }
    expect kept_fits(ann, model) == [1, 5, 6, 7, 8, 9, 10, 11, 12, 13, 14]
    expect answer_of(calibrate(ann, model)) == (14, 26, "[958333,41667]")
    for reply in [
      calibrate(ann, model, "4"),
      ann.get("{model}/reliability.csv?fit=4"),
      pin_fit(ann, model, 4),
    ] {
      expect refusal_of(reply) == "404 no_fit"
    }

    expect pinning_of(ann.get(model)) == "14 14 false"

    for fit in 5..=13 { expect pin_fit(ann, model, fit).status() == 200 }
    expect kept_fits(ann, model).has(1)
    expect pin_fit(ann, model, 14).status() == 200
    expect kept_fits(ann, model) == [5, 6, 7, 8, 9, 10, 11, 12, 13, 14]
  })
}

test "another team's fits and batches get the same 404 as a model that doesn't exist"
    with scenarios {
  with_server(() => {
    (ann, bo) = (sign_up("ann"), sign_up("bo"))
    model = create_model(ann, 2)
    (a, _) = (fit_batch(ann, model, batch_a), fit_batch(ann, model, batch_b))
    unknown = bo.get("/models/unknown").body
    for path in [model, "/models/unknown"] {
      replies = [
        bo.get("{path}/fits"),
        pin_fit(bo, path, 1),
        bo.delete("{path}/pin"),
        calibrate(bo, path, "1"),
        bo.get("{path}/reliability.csv?fit=1"),
        bo.get("{path}/batches"),
        withdraw_batch(bo, path, a),
      ]

      for reply in replies { expect reply.status() == 404 and reply.body == unknown }
    }
  })
}
