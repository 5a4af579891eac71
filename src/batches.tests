import tasks
import server/scenarios { TestClient }
import ./scenes { create_model, sign_up, with_server }

test "each class sees its own scores, and is positive where it's the label" {
  samples = [Sample { scores: [0.5, -2.0], label: 1 }, Sample { scores: [3.0, 4.0], label: 0 }]
  seen = to_columns(samples, 2).map(column => column.observations)
  expect seen[0].map(it => it.is_positive) == [false, true]
  expect seen[1].map(it => it.is_positive) == [true, false]
  expect seen[0][0].score < seen[0][1].score and seen[1][0].score < seen[0][0].score
}

test "a batch may have 250,000 scores" {
  sample = Sample { scores: List.filled(1_000, 0.5), label: 0 }
  expect to_columns(List.filled(250, sample), 1_000).size == 1_000
  expect to_columns(List.filled(251, sample), 1_000) fails error.Error { status: 413, .. }
}

test "a batch with any bad sample is refused whole" with scenarios {
  with_server(() => {
    ann = sign_up("ann")
    model = create_model(ann, 2)
    bad_samples = [
      `{"scores":[1,2],"label":2}`,
      `{"scores":[1,2],"label":-1}`,
      `{"scores":[1,2]}`,
      `{"scores":[1],"label":0}`,
      `{"scores":[1,2,3],"label":0}`,
      `{"scores":[1,1e999],"label":0}`,
      `{"scores":[1,"NaN"],"label":0}`,
      `{"scores":[1,null],"label":0}`,
    ]

    for bad in bad_samples {
      body = `{"samples":[{"scores":[1,2],"label":0},` + bad + "]}"
      expect ann.post("{model}/batches", body).status() == 400
    }

    expect ann.post("{model}/batches", `{"samples":[]}`).status() == 400
    expect ann.get(model).int_at("samples") == 0
  })
}

fn upload_once(team: TestClient, model: Str, key: Int) -> scenarios.Reply {
  team.with_header("idempotency-key", "key-{key}")
    .post("{model}/batches", `{"samples":[{"scores":[1,2],"label":0}]}`)
}

test "whatever fails, an accepted batch is kept and a retry doesn't add it twice" with scenarios {
  with_server(() => {
    ann = sign_up("ann")
    model = create_model(ann, 2)
    replies = simulate(() => tasks.map_index(3, key => upload_once(ann, model, key)))
    expect ann.get(model).int_at("samples") >= replies.count(reply => reply.end is :status(201))

    retries = tasks.map_index(3, key => upload_once(ann, model, key))
    expect retries.map(reply => reply.int_at("samples")).sorted() == [1, 2, 3]
    expect ann.get(model).int_at("samples") == 3
  })
}
