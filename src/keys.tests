import server/scenarios { day, wait }
import ./scenes { create_model, log_in, pipeline_of, sign_up, with_server }

test "a key acts for its team until it's revoked" with scenarios {
  with_server(() => {
    ann = sign_up("ann")
    pipeline = pipeline_of(ann, "ann")
    model = create_model(pipeline, 2)
    expect ann.get(model).status() == 200

    key = "/keys/{ann.get("/keys").text_at("keys.0.id")}"
    expect sign_up("bo").delete(key).status() == 404
    expect pipeline.get(model).status() == 200
    expect ann.delete(key).status() == 204
    expect pipeline.get(model).status() == 401
  })
}

test "a key can't manage keys or the account" with scenarios {
  with_server(() => {
    pipeline = pipeline_of(sign_up("ann"), "ann")
    expect pipeline.post("/keys", `{"label":"more","password":"ann password"}`).status() == 401
    expect pipeline.get("/keys").status() == 401
    expect pipeline.call("DELETE", "/me", `{"password":"ann password"}`).status() == 401
  })
}

test "an old session needs the password to make a key" with scenarios {
  with_server(() => {
    ann = sign_up("ann")
    wait(day)
    expect ann.post("/keys", `{"label":"nightly"}`).status() == 403
    expect ann.post("/keys", `{"label":"nightly","password":"ann password"}`).status() == 201
  })
}

test "a key outlasts a logout but not its account, even if another team takes the name"
    with scenarios {
  with_server(() => {
    ann = sign_up("ann")
    (pipeline, model) = (pipeline_of(ann, "ann"), create_model(ann, 2))
    expect ann.post("/logout", "").status() == 204
    expect ann.get(model).status() == 401
    expect pipeline.get(model).status() == 200

    expect log_in("ann").delete("/me").status() == 204
    expect pipeline.get(model).status() == 401

    namesake = sign_up("ann")
    expect namesake.get("/models").body == `{"models":[]}`
    expect namesake.get(model).status() == 404
    expect pipeline.get(model).status() == 401
  })
}
