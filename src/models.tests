import tasks
import server/scenarios
import ./scenes {
  await_fit, batch_a, create_model, fit_batch, pin_fit, refusal_of, sign_up, with_server,
}

test "a model has a name, and 2 to 1,000 classes" with scenarios {
  with_server(() => {
    ann = sign_up("ann")
    created = ann.post("/models", `{"name":"pets","classes":2}`)
    expect created.status() == 201 and created.int_at("classes") == 2
    expect created.json_at("failing") == "false"
    expect ann.post("/models", `{"name":"big","classes":1000}`).status() == 201
    expect ann.post("/models", `{"name":"big","classes":1001}`).status() == 400
    expect ann.post("/models", `{"name":"one","classes":1}`).status() == 400
    expect ann.post("/models", `{"name":"","classes":2}`).status() == 400
  })
}

test "a team sees its own models, and no others" with scenarios {
  with_server(() => {
    (ann, bo) = (sign_up("ann"), sign_up("bo"))
    model = create_model(ann, 3, "fraud")
    expect ann.get(model).text_at("name") == "fraud"
    expect ann.get("/models").json_at("models.0") == ann.get(model).body
    expect bo.get(model).status() == 404
    expect bo.get("/models").int_at("models.size") == 0
  })
}

test "when two requests delete the same model, only one succeeds" with scenarios {
  with_server(() => {
    ann = sign_up("ann")
    model = create_model(ann, 2)
    statuses = simulate(only: [], () => tasks.map_index(2, _ => ann.delete(model).status()))
    expect statuses.has(204) and statuses.has(404)
    expect ann.get(model).status() == 404
  })
}

test "every route that shows a model gives the same fields, in the same order" with scenarios {
  with_server(() => {
    ann = sign_up("ann")
    created = ann.post("/models", `{"name":"pets","classes":2}`)
    model = "/models/{created.text_at("id")}"
    opening = `{"id":` + created.json_at("id") + `,"name":"pets","classes":2,`
    expect created.body
      == opening
        + `"samples":0,"fitted_samples":0,"status":"unfitted","failing":false,`
        + `"fit":null,"latest_fit":null,"pinned":false,"floor":0,"fit_floor":null}`

    _ = fit_batch(ann, model, batch_a)
    expect scenes.set_floor(ann, model, 1_000).status() == 200
    await_fit(ann, model)
    ready = opening + `"samples":4,"fitted_samples":4,"status":"ready","failing":false,`
    pinned = ready + `"fit":1,"latest_fit":2,"pinned":true,"floor":1000,"fit_floor":0}`
    expect pin_fit(ann, model, 1).body == pinned
    refitted = ann.post("{model}/refit", "")
    expect refitted.status() == 202 and refitted.body == pinned
    expect scenes.set_floor(ann, model, 1_000).body == pinned
    expect ann.get(model).body == pinned
    expect ann.get("/models").json_at("models.0") == pinned

    expect ann.delete("{model}/pin").body
      == ready + `"fit":2,"latest_fit":2,"pinned":false,"floor":1000,"fit_floor":1000}`
  })
}

test "a team may have 100 models, and deleting one makes room for another" with scenarios {
  with_server(() => {
    ann = sign_up("ann")
    paths = List.filled_by(100, _ => create_model(ann, 2))
    refused = ann.post("/models", `{"name":"pets","classes":2}`)
    expect refusal_of(refused) == "409 conflict"
    expect refused.text_at("message") == "You have too many models."
    _ = create_model(sign_up("bo"), 2)

    expect ann.delete(paths[0]).status() == 204
    _ = create_model(ann, 2)
    expect ann.get("/models").int_at("models.size") == 100
  })
}
