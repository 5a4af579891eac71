import tasks
import server/scenarios { TestClient }
import ./scenes {
  answer_of, await_fit, batch_a, batch_b, batch_c, batches_of, calibrate, create_model, fit_batch,
  hold_back, refusal_of, sign_up, with_server, withdraw_batch,
}

test "each class sees its own scores, and is positive where it's the label" {
  samples = [Sample { scores: [0.5, -2.0], label: 1 }, Sample { scores: [3.0, 4.0], label: 0 }]
  seen = to_columns(samples, 2).map(column => column.observations)
  expect seen[0].map(it => it.is_positive) == [false, true]
  expect seen[1].map(it => it.is_positive) == [true, false]
  expect seen[0][0].score < seen[0][1].score and seen[1][0].score < seen[0][0].score
}

test "a batch may have 250,000 scores" {
  sample = Sample { scores: List.filled(1_000, 0.5), label: 0 }
  expect to_columns(List.filled(250, sample), 1_000).size == 1_000
  expect to_columns(List.filled(251, sample), 1_000) fails error.Error { status: 413, .. }
}

test "a batch with any bad sample is refused whole" with scenarios {
  with_server(() => {
    ann = sign_up("ann")
    model = create_model(ann, 2)
    bad_samples = [
      `{"scores":[1,2],"label":2}`,
      `{"scores":[1,2],"label":-1}`,
      `{"scores":[1,2]}`,
      `{"scores":[1],"label":0}`,
      `{"scores":[1,2,3],"label":0}`,
      `{"scores":[1,1e999],"label":0}`,
      `{"scores":[1,"NaN"],"label":0}`,
      `{"scores":[1,null],"label":0}`,
    ]

    for bad in bad_samples {
      body = `{"samples":[{"scores":[1,2],"label":0},` + bad + "]}"
      expect ann.post("{model}/batches", body).status() == 400
    }

    expect ann.post("{model}/batches", `{"samples":[]}`).status() == 400
    expect ann.get(model).int_at("samples") == 0
  })
}

fn upload_once(team: TestClient, model: Str, key: Int) -> scenarios.Reply {
  team.with_header("idempotency-key", "key-{key}")
    .post("{model}/batches", `{"samples":[{"scores":[1,2],"label":0}]}`)
}

test "whatever fails, an accepted batch is kept and a retry doesn't add it twice" with scenarios {
  with_server(() => {
    ann = sign_up("ann")
    model = create_model(ann, 2)
    replies = simulate(() => tasks.map_index(3, key => upload_once(ann, model, key)))
    expect ann.get(model).int_at("samples") >= replies.count(reply => reply.end is :status(201))

    retries = tasks.map_index(3, key => upload_once(ann, model, key))
    expect retries.map(reply => reply.int_at("samples")).sorted() == [1, 2, 3]
    expect ann.get(model).int_at("samples") == 3
    expect batches_of(ann, model) == retries.map(reply => (reply.int_at("batch"), 1)).sorted()
  })
}

test "an idempotency key stands for one request of one team" with scenarios {
  with_server(() => {
    (ann, bo) = (sign_up("ann"), sign_up("bo"))
    (anns, bos) = (create_model(ann, 2), create_model(bo, 2))
    keyed = ann.with_header("idempotency-key", "night-1")
    first = fit_batch(keyed, anns, batch_a)
    expect refusal_of(scenes.upload(keyed, anns, batch_b)) == "409 key_reused"
    expect fit_batch(bo.with_header("idempotency-key", "night-1"), bos, batch_b).body
      == `{"batch":1,"added":2,"samples":2}`

    again = scenes.upload(keyed, anns, batch_a)
    expect again.status() == 201 and again.body == first.body
    expect ann.get(anns).int_at("samples") == 4
  })
}

test "batches are listed oldest first, under the numbers on their receipts" with scenarios {
  with_server(() => {
    ann = sign_up("ann")
    model = create_model(ann, 2)
    expect ann.get("{model}/batches").body == `{"batches":[]}`
    a = scenes.upload(ann, model, batch_a).int_at("batch")
    b = scenes.upload(ann, model, batch_b).int_at("batch")
    expect 0 < a < b

    expect batches_of(ann, model, each("", "?after=", "?after=0", "?after=-1")) == [(a, 4), (b, 2)]
    expect batches_of(ann, model, "?after={a}") == [(b, 2)]
    expect batches_of(ann, model, "?after={b}").is_empty()
    expect batches_of(ann, model, "?after=99999999999999999999").is_empty()
    expect ann.get("{model}/batches?after=x").status() == 400

    expect ann.delete(model).status() == 204
    expect ann.get("{model}/batches").status() == 404
  })
}

test "a page has at most 1,000 batches" with scenarios {
  set_time_limit(120s)
  with_server(() => {
    ann = sign_up("ann")
    model = create_model(ann, 2)
    all = List.filled_by(1_001, _ => (hold_back(ann, model, [([1.0, 2.0], 0)]).int_at("batch"), 1))
    expect batches_of(ann, model) == all[..1_000]
    expect batches_of(ann, model, "?after={all[999].0}") == all[1_000..]
  })
}

test "a withdrawal refits all that's left, and the last batch can't be withdrawn" with scenarios {
  with_server(() => {
    ann = sign_up("ann")
    model = create_model(ann, 2)
    a = fit_batch(ann, model, batch_a)
    expect refusal_of(withdraw_batch(ann, model, a)) == "409 last_batch"
    for unknown in ["0", "2", "5", "-1", "x", "99999999999999999999", "-99999999999999999999"] {
      expect refusal_of(ann.delete("{model}/batches/{unknown}")) == "404 no_batch"
    }

    c = hold_back(ann, model, batch_c)
    expect withdraw_batch(ann, model, a).status() == 204
    expect ann.get(model).int_at("samples") == 2
    await_fit(ann, model)
    expect answer_of(calibrate(ann, model)) == (2, 2, "[1000000,0]")
    expect refusal_of(withdraw_batch(ann, model, a)) == "404 no_batch"
    expect refusal_of(withdraw_batch(ann, model, c)) == "409 last_batch"
  })
}

test "the newest batch's number isn't reused once it's withdrawn" with scenarios {
  with_server(() => {
    ann = sign_up("ann")
    model = create_model(ann, 2)
    (a, b) = (fit_batch(ann, model, batch_a), fit_batch(ann, model, batch_b))
    expect withdraw_batch(ann, model, b).status() == 204
    c = fit_batch(ann, model, batch_c).int_at("batch")
    expect c > b.int_at("batch")
    expect batches_of(ann, model) == [(a.int_at("batch"), 4), (c, 2)]
    expect batches_of(ann, model, "?after={b.int_at("batch")}") == [(c, 2)]
  })
}

test "when two requests withdraw a model's only two batches, one of them is kept" with scenarios {
  with_server(() => {
    ann = sign_up("ann")
    model = create_model(ann, 2)
    receipts = [batch_a, batch_c].map(batch => scenes.upload(ann, model, batch))
    statuses = simulate(only: [], () => {
      tasks.map_index(2, at => withdraw_batch(ann, model, receipts[at]).status())
    })

    expect statuses.sorted() == [204, 409]
    await_fit(ann, model)
    expect answer_of(calibrate(ann, model)).2
      == if statuses[0] == 204 { "[1000000,0]" } else { "[500000,500000]" }
  })
}
