import tasks
import server/scenarios { TestClient, kill }
import ./scenes {
  await_fit, batch_d, create_model, fit_batch, pipeline_of, sign_up, upload, with_server,
}

const vectors_body = `{"vectors":[[0.65,0.3,0.05],[0.1,0.1,0.1],[9,9,9]]}`

const answer = `{"fit":1,"fitted_samples":5,"floor":0,"results":[`
  + `{"probabilities":[571429,428571,0],"raw":[666667,500000,0]},`
  + `{"probabilities":[333334,333333,333333],"raw":[0,0,0]},`
  + `{"probabilities":[250000,375000,375000],"raw":[666667,1000000,1000000]}]}`

fn fitted_model(team: TestClient) -> Text {
  model = create_model(team, 3)
  expect upload(team, model, batch_d).status() == 201
  await_fit(team, model)
  model
}

test "a pipeline gets calibrated vectors, and the same ones after a crash" with scenarios {
  with_server(() => {
    pipeline = pipeline_of(sign_up("ann"), "ann")
    model = fitted_model(pipeline)
    expect pipeline.post("{model}/calibrate", vectors_body).body == answer
    kill()
    scenarios.start([])
    expect pipeline.post("{model}/calibrate", vectors_body).body == answer
  })
}

test "the answer doesn't depend on how samples were batched or ordered" with scenarios {
  with_server(() => {
    ann = sign_up("ann")
    model = create_model(ann, 3)
    statuses = simulate(only: [], () => {
      tasks.map(batch_d, sample => upload(ann, model, [sample]).status())
    })

    expect statuses.all(status => status == 201)
    await_fit(ann, model)

    // How many fits it took depends on how the uploads overlapped.
    latest = ann.get(model).int_at("latest_fit")
    expect ann.post("{model}/calibrate", vectors_body).body
      == answer.replace(`"fit":1`, "\"fit\":{latest}")
  })
}

test "calibrating needs a fit of the team's own, and a score for each class" with scenarios {
  with_server(() => {
    ann = sign_up("ann")
    expect ann.post("{create_model(ann, 3)}/calibrate", vectors_body).status() == 409
    model = fitted_model(ann)
    expect sign_up("bo").post("{model}/calibrate", vectors_body).status() == 404
    expect ann.post("{model}/calibrate", `{"vectors":[[1,2,3],[1,2]]}`).status() == 400
    expect ann.post("{model}/calibrate", `{"vectors":[[1,2,1e999]]}`).status() == 400
    expect ann.post("{model}/calibrate", `{"vectors":[]}`).int_at("results.size") == 0
  })
}

// The five samples' raw vectors are (2/3, 0, 0), (2/3, 1/2, 0) twice, (0, 1, 0) and (0, 0, 1).
test "a reliability table compares each class's probabilities with its labels" with scenarios {
  with_server(() => {
    ann = sign_up("ann")
    expect ann.get("{create_model(ann, 3)}/reliability.csv").status() == 409
    model = fitted_model(ann)
    expect sign_up("bo").get("{model}/reliability.csv").status() == 404

    sheet = ann.get("{model}/reliability.csv")
    expect sheet.header("content-type") == sheets.content_type
    expect sheet.header("x-fitted-samples") == "5"
    expect sheet.body.lines() == [
      "class,from,through,samples,positives,predicted,observed",
      "0,0,99999,2,0,0,0",
      "0,500000,599999,2,1,571429,500000",
      "0,900000,1000000,1,1,1000000,1000000",
      "1,0,99999,2,0,0,0",
      "1,400000,499999,2,1,428571,500000",
      "1,900000,1000000,1,1,1000000,1000000",
      "2,0,99999,4,0,0,0",
      "2,900000,1000000,1,1,1000000,1000000",
    ]
  })
}

test "a rate that ends in half a millionth rounds up" with scenarios {
  with_server(() => {
    ann = sign_up("ann")
    model = create_model(ann, 2)
    _ = fit_batch(ann, model, List.filled_by(128, at => (List.filled(2, 0.5), min(at, 1))))
    expect scenes.calibrate(ann, model, vector: "[0.5,0.5]").json_at("results.0")
      == `{"probabilities":[7812,992188],"raw":[7813,992188]}`
    expect ann.get("{model}/reliability.csv").body.lines()[1..] == [
      "0,0,99999,128,1,7812,7813",
      "1,900000,1000000,128,127,992188,992188",
    ]
  })
}
