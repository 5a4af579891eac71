// Steps that the scenario tests share. They run the real server on a simulated network, disk and
// clock.
import json
import server/scenarios { Reply, TestClient, anonymous, as_user, becomes_true }
import ./main

pub fn with_server(scene: fn()) { scenarios.run(main.main, scene) }

pub fn sign_up(name: Str) -> TestClient {
  as_user(name).with_login(anonymous().post("/join", "name={name}&password={name}+password", :form))
}

pub fn log_in(name: Str) -> TestClient {
  as_user(name)
    .with_login(anonymous().post("/login", "name={name}&password={name}+password", :form))
}

// Makes an API key for the team, and returns a client that has only that.
pub fn pipeline_of(team: TestClient, name: Str) -> TestClient {
  key = team.post("/keys", "label={name}+pipeline&password={name}+password", :form).text_at("key")
  as_user("{name}-pipeline").with_header("authorization", "Bearer {key}")
}

// Returns the new model's path.
pub fn create_model(team: TestClient, classes: Int, name: Str = "pets") -> Text {
  created = team.post("/models", json.object().put("name", name).put("classes", classes).finish())
  expect created.status() == 201
  "/models/{created.text_at("id")}"
}

// Each sample is its scores and its label.
fn samples_json(samples: [(List<F64>, Int)]) -> Text {
  items = samples.map(
    ((scores, label)) => json.object().put("scores", scores).put("label", label).finish()
  )
  "[" + items.join(",") + "]"
}

pub fn upload(team: TestClient, model: Str, samples: [(List<F64>, Int)]) -> Reply {
  team.post("{model}/batches", `{"samples":` + samples_json(samples) + "}")
}

// Uploads a batch that starts no refit.
pub fn hold_back(team: TestClient, model: Str, samples: [(List<F64>, Int)]) -> Reply {
  team.post("{model}/batches", `{"samples":` + samples_json(samples) + `,"refit":false}`)
}

pub fn is_ready(team: TestClient, model: Str) -> Bool {
  team.get(model).text_at("status") == "ready"
}

pub fn await_fit(team: TestClient, model: Str) {
  expect becomes_true(15m, () => is_ready(team, model))
}

// Uploads a batch, and waits until it's fitted.
pub fn fit_batch(team: TestClient, model: Str, samples: [(List<F64>, Int)]) -> Reply {
  receipt = upload(team, model, samples)
  expect receipt.status() == 201
  await_fit(team, model)
  receipt
}

// The numbers of the model's kept fits.
pub fn kept_fits(team: TestClient, model: Str) -> List<Int> {
  listed = team.get("{model}/fits")
  List.filled_by(listed.int_at("fits.size"), at => listed.int_at("fits.{at}.fit"))
}

// Batches for a model of two classes. B is mislabeled.
pub const batch_a: List<(List<F64>, Int)> = [
  ([0.9, 0.1], 0),
  ([0.6, 0.4], 0),
  ([0.6, 0.4], 1),
  ([0.2, 0.8], 1),
]

pub const batch_b: List<(List<F64>, Int)> = [([0.9, 0.1], 1), ([0.9, 0.1], 1)]
pub const batch_c: List<(List<F64>, Int)> = [([0.6, 0.4], 0), ([0.6, 0.4], 0)]

// A batch for a model of three. Class 0's map is 0, and 2/3 from 0.6. Class 1's is 0, 1/2 from 0.3
// and 1 from 0.8. Class 2's is 0, and 1 from 0.6.
pub const batch_d: List<(List<F64>, Int)> = [
  ([0.7, 0.2, 0.1], 0),
  ([0.6, 0.3, 0.1], 0),
  ([0.7, 0.3, 0.0], 1),
  ([0.1, 0.8, 0.1], 1),
  ([0.2, 0.2, 0.6], 2),
]

// Vectors for a model of two classes.
pub const even = "[0.6,0.4]"
pub const lopsided = "[0.9,0.1]"

// Calibrates one vector. `fit` is the JSON that names a fit, if there is any.
pub fn calibrate(team: TestClient, model: Str, fit: Str? = none, vector: Str = even) -> Reply {
  naming = if fit is some(sent) { `,"fit":` + sent } else { "" }
  team.post("{model}/calibrate", `{"vectors":[` + vector + "]" + naming + "}")
}

// The fit that answered, its sample count and its probabilities.
pub fn answer_of(reply: Reply) -> (Int, Int, Text) {
  (reply.int_at("fit"), reply.int_at("fitted_samples"), reply.json_at("results.0.probabilities"))
}

pub fn refusal_of(reply: Reply) -> Text { "{reply.status()} {reply.text_at("error")}" }

pub fn pin_fit(team: TestClient, model: Str, fit: Int) -> Reply {
  team.put("{model}/pin", json.object().put("fit", fit).finish())
}

pub fn set_floor(team: TestClient, model: Str, floor: Int) -> Reply {
  team.put("{model}/floor", json.object().put("floor", floor).finish())
}

// Each listed batch's number and size.
pub fn batches_of(team: TestClient, model: Str, query: Str = "") -> List<(Int, Int)> {
  listed = json.parse(team.get("{model}/batches{query}").body)
  var batches = List<(Int, Int)>()
  for item in listed.at("batches").items() {
    batches.push((item.at("batch").int(), item.at("samples").int()))
  }

  batches
}

// Withdraws the batch that got this receipt.
pub fn withdraw_batch(team: TestClient, model: Str, receipt: Reply) -> Reply {
  team.delete("{model}/batches/{receipt.int_at("batch")}")
}
