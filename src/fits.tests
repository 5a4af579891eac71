import server/scenarios { TestClient }
import ./scenes { batch_a, batch_b, create_model, fit_batch, kept_fits, sign_up, with_server }

test "finished fits are numbered, and a refit with nothing new makes none" with scenarios {
  with_server(() => {
    ann = sign_up("ann")
    model = create_model(ann, 2)
    expect ann.get("{model}/fits").body == `{"fits":[]}`
    expect ann.get(model).json_at("fit") == "null"
      and ann.get(model).json_at("latest_fit") == "null"

    _ = fit_batch(ann, model, batch_a)
    _ = fit_batch(ann, model, batch_b)
    expect ann.post("{model}/refit", "").status() == 202
    scenarios.wait(1m)
    expect ann.get("{model}/fits").body == `{"fits":[{"fit":1,"samples":4},{"fit":2,"samples":6}]}`
    expect ann.get(model).int_at("fit") == 2 and ann.get(model).int_at("latest_fit") == 2
  })
}

test "a model keeps its ten newest fits" with scenarios {
  with_server(() => {
    ann = sign_up("ann")
    model = create_model(ann, 2)
    for _ in 0..10 { _ = fit_batch(ann, model, batch_b) }
    expect kept_fits(ann, model) == [1, 2, 3, 4, 5, 6, 7, 8, 9, 10]
    _ = fit_batch(ann, model, batch_b)
    expect kept_fits(ann, model) == [2, 3, 4, 5, 6, 7, 8, 9, 10, 11]
  })
}
