// Tests of the whole server, which find each route by themselves.
import server/access_test { Customer }
import server/request_search
import server/scenarios { anonymous, day, wait }
import server/two_worlds
import ./scenes {
  await_fit, create_model, hold_back, log_in, pipeline_of, sign_up, upload, with_server,
}

fn set_up_team(name: Str) -> Customer {
  (owner, spare) = (sign_up(name), log_in(name))
  model = create_model(owner, 2, "{name}'s pets")
  _ = upload(owner, model, [([0.2, 0.8], 1), ([0.6, 0.4], 0)])
  _ = hold_back(owner, model, [([1.0, 2.0], 0)])
  _ = owner.put("{model}/floor", `{"floor":1000}`)
  await_fit(owner, model)
  _ = owner.post("{model}/calibrate", `{"vectors":[[0.3,0.7],[2,0.5]]}`)
  _ = owner.post("{model}/calibrate", `{"vectors":[[0.3,0.7]],"fit":1}`)
  _ = owner.put("{model}/pin", `{"fit":1}`)
  Customer {
    people: [owner, pipeline_of(owner, name)],
    leavers: [(spare, spare.new_request("POST", "/logout", ""))],
  }
}

test "each route keeps teams apart" with scenarios {
  set_time_limit(5m)
  access_test.run(with_server, set_up_team)
}

// This fails if a generated request breaks a rule in state.stet, causes a panic or gets a 500.
test "no sequence of requests breaks a rule" (seed: request_search.Seed) with scenarios {
  request_search.run(with_server, seed, set_up_team)
}

test "nobody else can tell that Ann has a model" with scenarios {
  two_worlds.run(with_server, worlds => {
    (ann, bo) = (set_up_team("ann").people[0], set_up_team("bo").people[0])
    _ = worlds.secretly(
      owner: ann,
      outsiders: [bo, anonymous()],
      () => ann.post("/models", `{"name":"fraud","classes":2}`),
    )
  })
}

test "nobody else can tell that Ann has uploaded a batch" with scenarios {
  two_worlds.run(with_server, worlds => {
    (ann, bo) = (set_up_team("ann").people[0], set_up_team("bo").people[0])
    model = "/models/{ann.get("/models").text_at("models.0.id")}"
    _ = worlds.secretly(owner: ann, outsiders: [bo, anonymous()], () => upload(ann, model, [
      ([0.9, 0.1], 1),
    ]))
  })
}

test "an old session needs the password to delete the account" with scenarios {
  with_server(() => {
    ann = sign_up("ann")
    wait(day)
    expect ann.delete("/me").status() == 403
    expect ann.call("DELETE", "/me", `{"password":"ann password"}`).status() == 204
  })
}
