import tasks
import server/scenarios
import ./scenes { create_model, sign_up, with_server }

test "a model has a name, and 2 to 1,000 classes" with scenarios {
  with_server(() => {
    ann = sign_up("ann")
    created = ann.post("/models", `{"name":"pets","classes":2}`)
    expect created.status() == 201 and created.int_at("classes") == 2
    expect created.json_at("failing") == "false"
    expect ann.post("/models", `{"name":"big","classes":1000}`).status() == 201
    expect ann.post("/models", `{"name":"big","classes":1001}`).status() == 400
    expect ann.post("/models", `{"name":"one","classes":1}`).status() == 400
    expect ann.post("/models", `{"name":"","classes":2}`).status() == 400
  })
}

test "a team sees its own models, and no others" with scenarios {
  with_server(() => {
    (ann, bo) = (sign_up("ann"), sign_up("bo"))
    model = create_model(ann, 3, "fraud")
    expect ann.get(model).text_at("name") == "fraud"
    expect ann.get("/models").json_at("models.0") == ann.get(model).body
    expect bo.get(model).status() == 404
    expect bo.get("/models").int_at("models.size") == 0
  })
}

test "when two requests delete the same model, only one succeeds" with scenarios {
  with_server(() => {
    ann = sign_up("ann")
    model = create_model(ann, 2)
    statuses = simulate(only: [], () => tasks.map_index(2, _ => ann.delete(model).status()))
    expect statuses.has(204) and statuses.has(404)
    expect ann.get(model).status() == 404
  })
}
