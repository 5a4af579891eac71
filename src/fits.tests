import tasks
import server/scenarios { TestClient }
import ./scenes {
  answer_of, await_fit, batch_a, batch_b, batch_c, calibrate, create_model, fit_batch, kept_fits,
  pin_fit, refusal_of, sign_up, upload, with_server,
}

test "finished fits are numbered, and a refit with nothing new makes none" with scenarios {
  with_server(() => {
    ann = sign_up("ann")
    model = create_model(ann, 2)
    expect ann.get("{model}/fits").body == `{"fits":[]}`
    expect ann.get(model).json_at("fit") == "null"
      and ann.get(model).json_at("latest_fit") == "null"

    _ = fit_batch(ann, model, batch_a)
    _ = fit_batch(ann, model, batch_b)
    expect ann.post("{model}/refit", "").status() == 202
    scenarios.wait(1m)
    expect ann.get("{model}/fits").body == `{"fits":[{"fit":1,"samples":4},{"fit":2,"samples":6}]}`
    expect ann.get(model).int_at("fit") == 2 and ann.get(model).int_at("latest_fit") == 2
  })
}

test "a model keeps its ten newest fits" with scenarios {
  with_server(() => {
    ann = sign_up("ann")
    model = create_model(ann, 2)
    for _ in 0..10 { _ = fit_batch(ann, model, batch_b) }
    expect kept_fits(ann, model) == [1, 2, 3, 4, 5, 6, 7, 8, 9, 10]
    _ = fit_batch(ann, model, batch_b)
    expect kept_fits(ann, model) == [2, 3, 4, 5, 6, 7, 8, 9, 10, 11]
    expect refusal_of(calibrate(ann, model, "1")) == "404 no_fit"
  })
}

test "an earlier fit gives what it gave when it was the latest, even after a crash" with scenarios {
  with_server(() => {
    ann = sign_up("ann")
    model = create_model(ann, 2)
    _ = fit_batch(ann, model, batch_a)
    first_table = ann.get("{model}/reliability.csv").body
    _ = fit_batch(ann, model, batch_b)
    scenarios.power_loss()
    scenarios.start([])

    expect answer_of(calibrate(ann, model)) == (2, 6, "[400000,600000]")
    expect answer_of(calibrate(ann, model, "2")) == (2, 6, "[400000,600000]")
    expect answer_of(calibrate(ann, model, "1")) == (1, 4, "[500000,500000]")

    (latest, first) = (ann.get("{model}/reliability.csv"), ann.get("{model}/reliability.csv?fit=1"))
    expect latest.header("x-fit") == "2" and latest.header("x-fitted-samples") == "6"
    expect first.header("x-fit") == "1" and first.header("x-fitted-samples") == "4"
    expect first.body == first_table and latest.body != first_table
  })
}

test "a whole number that isn't a kept fit gets 404, and anything else gets 400" with scenarios {
  with_server(() => {
    ann = sign_up("ann")
    (model, unfitted) = (create_model(ann, 2), create_model(ann, 2))
    _ = fit_batch(ann, model, batch_a)
    expect refusal_of(calibrate(ann, unfitted, "1")) == "404 no_fit"
    expect refusal_of(calibrate(ann, unfitted)) == "409 not_fitted"
    for number in ["0", "2", "-1", "99999999999999999999"] {
      expect refusal_of(calibrate(ann, model, number)) == "404 no_fit"
      expect refusal_of(ann.get("{model}/reliability.csv?fit={number}")) == "404 no_fit"
    }

    for other in ["1.5", `"1"`, "null", "true", "[1]"] {
      expect calibrate(ann, model, other).status() == 400
    }

    for other in ["x", "1.5", ""] {
      expect ann.get("{model}/reliability.csv?fit={other}").status() == 400
    }
  })
}

// What a model shows: its fit in use, its latest, and whether it's pinned.
fn pinning_of(model: scenarios.Reply) -> Text {
  ["fit", "latest_fit", "pinned"].map(field => model.json_at(field)).join(" ")
}

test "a pinned fit answers while refits carry on, until it's unpinned" with scenarios {
  with_server(() => {
    ann = sign_up("ann")
    model = create_model(ann, 2)
    expect pinning_of(ann.delete("{model}/pin")) == "null null false"
    expect refusal_of(pin_fit(ann, model, 1)) == "404 no_fit"
    for batch in [batch_a, batch_b] { _ = fit_batch(ann, model, batch) }
    for body in [`{}`, `{"fit":null}`, `{"fit":1.5}`, `{"fit":"1"}`] {
      expect ann.put("{model}/pin", body).status() == 400
    }

    pinned = pin_fit(ann, model, 1)
    expect pinned.status() == 200 and pinning_of(pinned) == "1 2 true"
    _ = fit_batch(ann, model, batch_c)
    expect refusal_of(pin_fit(ann, model, 4)) == "404 no_fit"
    expect pinning_of(ann.get(model)) == "1 3 true"
    expect answer_of(calibrate(ann, model)) == (1, 4, "[500000,500000]")

    for _ in 0..2 {
      unpinned = ann.delete("{model}/pin")
      expect unpinned.status() == 200 and pinning_of(unpinned) == "3 3 false"
      expect answer_of(calibrate(ann, model)) == (3, 8, "[571429,428571]")
    }
  })
}

test "pinning a fit again makes it the most recently pinned, and counts once" with scenarios {
  with_server(() => {
    ann = sign_up("ann")
    model = create_model(ann, 2)
    for _ in 0..10 { _ = fit_batch(ann, model, batch_b) }
    for fit in [1, 2, 3, 4, 5, 6, 7, 8, 9, 10, 1, 1] {
      expect pin_fit(ann, model, fit).status() == 200
    }

    for _ in 0..11 { _ = fit_batch(ann, model, batch_b) }
    expect kept_fits(ann, model) == List.filled_by(21, at => at + 1).filter(fit => fit != 11)
    expect pin_fit(ann, model, 21).status() == 200
    expect kept_fits(ann, model)[..3] == [1, 3, 4]
  })
}

test "whatever fails during uploads and refits, a pinned fit's answers don't change"
    with scenarios {
  set_time_limit(120s)
  with_server(() => {
    ann = sign_up("ann")
    model = create_model(ann, 2)
    _ = fit_batch(ann, model, batch_a)
    expect pin_fit(ann, model, 1).status() == 200
    pinned = calibrate(ann, model).body
    simulate(() => tasks.each_index(2, _ => {
      _ = upload(ann, model, batch_b)
      reply = calibrate(ann, model)
      if reply.end is :status(200) { expect reply.body == pinned }
    }))

    await_fit(ann, model)
    expect calibrate(ann, model).body == pinned
  })
}

test "each fit gives its own answers while others pin_fit, unpin and refit" with scenarios {
  with_server(() => {
    ann = sign_up("ann")
    model = create_model(ann, 2)
    for batch in [batch_a, batch_b] { _ = fit_batch(ann, model, batch) }
    answers: List<(Int, Int, Text)> = [
      (1, 4, "[500000,500000]"),
      (2, 6, "[400000,600000]"),
      (3, 8, "[571429,428571]"),
    ]

    simulate(only: [], () => tasks.each_index(4, caller => {
      match caller {
        0 => _ = fit_batch(ann, model, batch_c)
        1 => expect ann.delete("{model}/pin").status() == 200
        else => expect pin_fit(ann, model, caller - 1).status() == 200
      }

      expect answers.has(answer_of(calibrate(ann, model)))
    }))

    expect answer_of(calibrate(ann, model)) == answers[ann.get(model).int_at("fit") - 1]
    for answer in answers {
      expect answer_of(calibrate(ann, model, "{answer.0}")) == answer
    }
  })
}
