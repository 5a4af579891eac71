import server/scenarios { Reply }
import ./scenes {
  answer_of, await_fit, batch_a, batch_b, calibrate, create_model, fit_batch, pin_fit, refusal_of,
  sign_up, upload, with_server,
}

fn refuses_name(reply: Reply, name: Str) -> Bool {
  reply.status() == 400
    and refusal_of(reply) == "400 unknown_name"
    and reply.text_at("field") == name
}

test "an upload with ?refit=false is refused, and leaves its key free" with scenarios {
  with_server(() => {
    ann = sign_up("ann")
    model = create_model(ann, 2)
    _ = fit_batch(ann, model, batch_a)
    keyed = ann.with_header("idempotency-key", "b")
    body = `{"samples":[{"scores":[0.9,0.1],"label":1},{"scores":[0.9,0.1],"label":1}]}`
    expect refuses_name(keyed.post("{model}/batches?refit=false", body), "refit")
    expect ann.get(model).int_at("samples") == 4

    expect upload(keyed, model, batch_b).status() == 201
    await_fit(ann, model)
    expect answer_of(calibrate(ann, model)) == (2, 6, "[400000,600000]")
  })
}

test "a read takes only its own names in the query" with scenarios {
  with_server(() => {
    ann = sign_up("ann")
    model = create_model(ann, 2)
    for batch in [batch_a, batch_b] { _ = fit_batch(ann, model, batch) }
    expect refuses_name(ann.post("{model}/calibrate?fit=1", `{"vectors":[[0.6,0.4]]}`), "fit")
    expect answer_of(calibrate(ann, model, "1")) == (1, 4, "[500000,500000]")
    expect refuses_name(ann.get("{model}/reliability.csv?fits=1"), "fits")
    expect refuses_name(ann.get("{model}/reliability.csv?fit=1&x=1"), "x")
    expect refuses_name(ann.get("{model}/batches?afer=1"), "afer")
    for path in ["{model}/reliability.csv?fit=1", "{model}/batches?after=1", "{model}?"] {
      expect ann.get(path).status() == 200
    }

    expect ann.get("/healthz?x=1").status() == 200
  })
}

test "a misplaced option deletes nothing" with scenarios {
  with_server(() => {
    ann = sign_up("ann")
    model = create_model(ann, 2)
    for batch in [batch_a, batch_b] { _ = fit_batch(ann, model, batch) }
    pinned = pin_fit(ann, model, 1).body
    expect refuses_name(ann.delete("{model}?batch=5"), "batch")
    expect refuses_name(ann.call("DELETE", model, `{"batch": 5}`), "batch")
    expect ann.call("DELETE", model, "batch=5", :form).status() == 400
    expect refuses_name(ann.post("{model}/refit", `{"floor": 1000}`), "floor")
    expect refuses_name(ann.delete("{model}/pin?fit=2"), "fit")
    expect refuses_name(ann.delete("/me?model=x"), "model")
    expect ann.get(model).body == pinned
    expect ann.post("{model}/refit", `{}`).status() == 202
  })
}
