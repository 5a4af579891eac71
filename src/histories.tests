// Runs generated histories on the server and on plain lists. The arithmetic is proved, so the lists
// share it, and this tests the rest: which samples reach a fit, and which fit answers which team.
import json
import server/scenarios { TestClient, power_loss }
import ./calibrated
import ./isotonic
import ./pooling { Observation }
import ./reliability
import ./scenes { await_fit, create_model, sign_up, with_server }

type Team = ann | bo
type FewScores = Int where 0 <= it <= 3
type Label = Int where 0 <= it <= 2
data Sample { scores: [FewScores; 3], label: Label }
type Samples = List<Sample> where 1 <= it.size <= 4
data Batch is json.Json { samples: Samples, refit: Bool }

type Action = upload(Team, Batch) | refit(Team) | replace_model(Team) | cut_power | check(Team)
type Actions = List<Action> where it.size <= 12

data PlainModel { path: Text, samples: List<Sample> = [], requested_count: Size = 0 }

fn expect_same(client: TestClient, plain: PlainModel) {
  expect client.get(plain.path).int_at("samples") == plain.samples.size
  if plain.requested_count == 0 {
    expect client.get(plain.path).text_at("status") == "unfitted"
    expect client.get("{plain.path}/reliability.csv").status() == 409
    return
  }

  columns = List.filled_by(3, class => plain.samples[..plain.requested_count].map(sample => {
    Observation { score: sample.scores[class], is_positive: sample.label == class }
  }))

  maps = columns.map(column => isotonic.fit(column))
  vectors: List<List<Int>> = List.filled_by(4, low => [low, (low + 1) % 4, 3 - low])
  await_fit(client, plain.path)
  answer = client.post("{plain.path}/calibrate", json.object().put("vectors", vectors).finish())
  expect answer.int_at("fitted_samples") == plain.requested_count
  expect answer.json_at("results") == json.encode(vectors.map(it => calibrated.calibrate(maps, it)))

  var sheet = reliability.tally(maps, columns).to_sheet()
  expect client.get("{plain.path}/reliability.csv").body == sheet.take_text()
}

fn play(actions: [Action]) {
  clients = Team.all.map(team => sign_up(team.name))
  var models = clients.map(client => PlainModel { path: create_model(client, 3) })
  for action in actions {
    match action {
      :upload(team, batch) => {
        edit plain = models[Int(team)]
        expect clients[Int(team)].post("{plain.path}/batches", json.encode(batch)).status() == 201
        plain.samples.extend(batch.samples)
        if batch.refit { plain.requested_count = plain.samples.size }
      }
      :refit(team) => {
        edit plain = models[Int(team)]
        status = clients[Int(team)].post("{plain.path}/refit", "").status()
        expect status == if plain.samples.is_empty() { 409 } else { 202 }
        plain.requested_count = plain.samples.size
      }
      :replace_model(team) => {
        expect clients[Int(team)].delete(models[Int(team)].path).status() == 204
        models[Int(team)] = PlainModel { path: create_model(clients[Int(team)], 3) }
      }
      :cut_power => {
        power_loss()
        scenarios.start([])
      }
      :check(team) => expect_same(clients[Int(team)], models[Int(team)])
    }
  }

  for at, client in clients { expect_same(client, models[at]) }
}

test "each team's answers come from just the samples it asked to fit" (actions: Actions)
    with scenarios {
  set_time_limit(120s)
  with_server(() => play(actions))
}
