import json
import multipart
import server/scenarios { Reply, TestClient, anonymous, served_routes }
import ./scenes {
  answer_of, await_fit, batch_a, batch_b, calibrate, create_model, fit_batch, hold_back, pin_fit,
  refusal_of, sign_up, upload, with_server,
}

fn refuses_name(reply: Reply, name: Str) -> Bool {
  reply.status() == 400
    and refusal_of(reply) == "400 unknown_name"
    and reply.text_at("field") == name
}

test "an upload with ?refit=false is refused, and leaves its key free" with scenarios {
  with_server(() => {
    ann = sign_up("ann")
    model = create_model(ann, 2)
    _ = fit_batch(ann, model, batch_a)
    keyed = ann.with_header("idempotency-key", "b")
    body = `{"samples":[{"scores":[0.9,0.1],"label":1},{"scores":[0.9,0.1],"label":1}]}`
    expect refuses_name(keyed.post("{model}/batches?refit=false", body), "refit")
    expect ann.get(model).int_at("samples") == 4

    expect upload(keyed, model, batch_b).status() == 201
    await_fit(ann, model)
    expect answer_of(calibrate(ann, model)) == (2, 6, "[400000,600000]")
  })
}

test "a read takes only its own names in the query" with scenarios {
  with_server(() => {
    ann = sign_up("ann")
    model = create_model(ann, 2)
    for batch in [batch_a, batch_b] { _ = fit_batch(ann, model, batch) }
    expect refuses_name(ann.post("{model}/calibrate?fit=1", `{"vectors":[[0.6,0.4]]}`), "fit")
    expect answer_of(calibrate(ann, model, "1")) == (1, 4, "[500000,500000]")
    expect refuses_name(ann.get("{model}/reliability.csv?fits=1"), "fits")
    expect refuses_name(ann.get("{model}/reliability.csv?fit=1&x=1"), "x")
    expect refuses_name(ann.get("{model}/batches?afer=1"), "afer")
    for path in ["{model}/reliability.csv?fit=1", "{model}/batches?after=1", "{model}?"] {
      expect ann.get(path).status() == 200
    }

    expect ann.get("/healthz?x=1").status() == 200
  })
}

test "a misplaced option deletes nothing" with scenarios {
  with_server(() => {
    ann = sign_up("ann")
    model = create_model(ann, 2)
    for batch in [batch_a, batch_b] { _ = fit_batch(ann, model, batch) }
    pinned = pin_fit(ann, model, 1).body
    expect refuses_name(ann.delete("{model}?batch=5"), "batch")
    expect refuses_name(ann.call("DELETE", model, `{"batch": 5}`), "batch")
    expect ann.call("DELETE", model, "batch=5", :form).status() == 400
    expect refuses_name(ann.post("{model}/refit", `{"floor": 1000}`), "floor")
    expect refuses_name(ann.delete("{model}/pin?fit=2"), "fit")
    expect refuses_name(ann.delete("/me?model=x"), "model")
    expect ann.get(model).body == pinned
    expect ann.post("{model}/refit", `{}`).status() == 202
  })
}

test "a name is read as the route reads it" with scenarios {
  with_server(() => {
    ann = sign_up("ann")
    model = create_model(ann, 2)
    for batch in [batch_a, batch_b] { _ = fit_batch(ann, model, batch) }
    for method in ["GET", "HEAD"] {
      expect ann.call(method, "{model}/reliability.csv?&%66it=1&", "").header("x-fit") == "1"
      for query in ["fits", "=1", "%ff=1", "%zz=1", "fit+=1", "?fit=1"] {
        expect ann.call(method, "{model}/reliability.csv?{query}", "").status() == 400
      }
    }

    expect ann.post("{model}/refit", " \{ }\n").status() == 202
  })
}

test "a refused option tells a stranger nothing" with scenarios {
  with_server(() => {
    (model, bo) = (create_model(sign_up("ann"), 2), sign_up("bo"))
    (query, body) = each(("?batch=5", ""), ("", `{"batch":5}`), ("", "batch=5"), ("?", `{}`))
    (theirs, missing) =
      (bo.call("DELETE", "{model}{query}", body), bo.call("DELETE", "/models/0{query}", body))
    expect theirs.status() == missing.status() and theirs.body == missing.body
    expect anonymous().call("DELETE", "{model}{query}", body).status() == 401
  })
}

// What README.md says that each route takes, with the fields of a body that it accepts.
table query_names(route: Str) -> List<Text> {
  "GET /models/:id/batches"         => ["after"]
  "GET /models/:id/reliability.csv" => ["fit"]
  else                              => []
}

table good_fields(route: Str) -> Str? {
  "POST /join"                 => `"name":"cy","password":"cy password"`
  "POST /login"                => `"name":"ann","password":"ann password"`
  "DELETE /me"                 => `"password":"ann password"`
  "POST /keys"                 => `"label":"more","password":"ann password"`
  "POST /models"               => `"name":"more","classes":2`
  "POST /models/:id/batches"   => `"samples":[{"scores":[1,2],"label":0}],"refit":true`
  "POST /models/:id/calibrate" => `"vectors":[[1,2]],"fit":1`
  "PUT /models/:id/floor"      => `"floor":5`
  "PUT /models/:id/pin"        => `"fit":2`
  else                         => none
}

// Each of these means something to some route, or nearly does.
const options: List<Text> = [
  "after", "batch", "fit", "Fit", "fit[]", "floor", "id", "name", "refit", "password",
]

// A team for which every route has something to do.
data Team { client: TestClient, model: Text, key: Text }

fn set_up_team() -> Team {
  client = sign_up("ann")
  model = create_model(client, 2)
  for batch in [batch_a, batch_b] { _ = fit_batch(client, model, batch) }
  expect pin_fit(client, model, 1).status() == 200
  expect hold_back(client, model, [([1.0, 1.0], 0)]).status() == 201
  key = client.post("/keys", `{"label":"nightly"}`).text_at("id")
  Team { client, model, key }
}

fn Team.path(self, pattern: Str) -> Text {
  pattern.replace("/models/:id", @model).replace(":id", @key).replace(":batch", "1")
}

fn Team.everything(self) -> List<Text> {
  paths: List<Text> = ["/models", "/keys", "{@model}/batches", "{@model}/fits"]
  paths.map(path => @client.get(path).body)
}

// The server lists these, so a route that's added later is tried too.
fn routes() -> List<(Text, Text)> { served_routes().filter(route => route.1 != "/healthz") }

fn good_body(route: Str) -> Text { "\{{good_fields(route) else ""}}" }

test "every route refuses each name that it doesn't take, and changes nothing" with scenarios {
  with_server(() => {
    team = set_up_team()
    before = team.everything()
    for (method, pattern) in routes() {
      (route, path) = ("{method} {pattern}", team.path(pattern))
      taken = query_names(route).map(name => "{name}=1&").join("")
      fields = good_fields(route).map(good => "{good},") else ""
      for name in options {
        if not query_names(route).has(name) {
          target = "{path}?{taken}{name.percent_encode()}=1"
          expect refuses_name(team.client.call(method, target, good_body(route)), name)
        }

        if not fields.contains("{json.quote(name)}:") {
          expect refuses_name(
            team.client.call(method, path, "\{{fields}{json.quote(name)}:1}"),
            name,
          )
        }
      }
    }

    expect team.everything() == before
    expect sign_up("cy").get("/models").status() == 200
  })
}

test "a route that takes no body refuses any but an empty one" with scenarios {
  with_server(() => {
    team = set_up_team()
    before = team.everything()
    for (method, pattern) in routes() {
      if good_fields("{method} {pattern}") is not none { continue }
      bodies: List<Text> = ["batch=5", "5", "null", "[]", " ", `{`, `{}{}`, "x".repeat(70_000)]
      for body in bodies {
        expect team.client.call(method, team.path(pattern), body).status() == 400
      }
    }

    expect team.everything() == before
  })
}

test "every route accepts what it does take, and a bare ?" with scenarios {
  set_time_limit(120s)
  with_server(() => {
    team = set_up_team()
    (method, pattern) = routes()[each(0..routes().size)]
    route = "{method} {pattern}"
    query = query_names(route).map(name => "{name}=1").join("&")
    expect team.client.call(method, "{team.path(pattern)}?{query}", good_body(route)).status() < 300
  })
}

fn send_multipart(client: TestClient, method: Str, path: Str, fields: [(Str, Str)]) -> Reply {
  form = multipart.encode(fields.map(((name, value)) => multipart.Part.field(name, value)))
  client.with_header("content-type", form.content_type).call_with_bytes(method, path, form.body)
}

test "an account's routes refuse an unknown field in either kind of form" with scenarios {
  with_server(() => {
    ann = sign_up("ann")
    (method, path, fields): (Str, Str, List<(Str, Str)>) = each(
      ("POST", "/join", [("name", "bo"), ("password", "bo password")]),
      ("POST", "/login", [("name", "ann"), ("password", "ann password")]),
      ("POST", "/keys", [("label", "nightly")]),
      ("DELETE", "/me", [("password", "ann password")]),
    )

    form = fields.map(((name, value)) => "{name}={value.percent_encode()}").join("&")
    expect refuses_name(ann.call(method, path, "{form}&model=x", :form), "model")
    expect refuses_name(send_multipart(ann, method, path, fields + [("model", "x")]), "model")
    expect send_multipart(ann, method, path, fields).status() < 300
  })
}
