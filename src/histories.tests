// Runs generated histories on the server and on plain lists. The arithmetic is proved, so the lists
// share it, and this tests the rest: which samples reach a fit, which fits are kept, and which
// answers which team.
import json
import random
import server/scenarios { TestClient, power_loss }
import ./calibrated
import ./isotonic
import ./pooling { Observation }
import ./reliability
import ./scenes {
  await_fit, batches_of, create_model, kept_fits, pin_fit, set_floor, sign_up, with_server,
}

type Team = ann | bo
type FewScores = Int where 0 <= it <= 3
type Label = Int where 0 <= it <= 2
data Sample { scores: [FewScores; 3], label: Label }
type Samples = List<Sample> where 1 <= it.size <= 4
data Batch is json.Json { samples: Samples, refit: Bool }

// The last is too high for three classes.
const floors: List<Int> = [0, 1_000, 150_000, 333_333, 333_334]

// A u8 picks one of those, or one of the model's batches or fits, including those that are gone.
type Action =
  | upload(Team, Batch)
  | refit(Team)
  | withdraw(Team, u8)
  | pin(Team, u8)
  | unpin(Team)
  | set_floor(Team, u8)
  | replace_model(Team)
  | cut_power
  | check(Team)

type Actions = List<Action> where it.size <= 12

data PlainBatch { number: Int, samples: List<Sample>, is_withdrawn: Bool = false }
data PlainFit { samples: List<Sample>, floor: Int }

// It forgets nothing. `fits` has each fit that has been asked for, from fit 1.
data PlainModel {
  path: Text,
  batches: List<PlainBatch> = [],
  has_changed: Bool = false,
  floor: Int = 0,
  fits: List<PlainFit> = [],
  pins: List<Int> = [],
  pinned: Int? = none,
}

fn PlainModel.remaining(self) -> List<PlainBatch> {
  @batches.filter(batch => not batch.is_withdrawn)
}

fn PlainModel.samples(self) -> List<Sample> { @remaining().flat_map(batch => copy batch.samples) }

fn PlainModel.refit(edit self) {
  if @has_changed { @fits.push(PlainFit { samples: @samples(), floor: @floor }) }
  @has_changed = false
}

fn PlainModel.kept(self) -> List<Int> {
  var recent_pins = List<Int>()
  for pin in @pins.reversed() { recent_pins.push_unique(pin) }
  all = List.filled_by(@fits.size, at => at + 1)
  all.filter(fit => all.last_items(10).has(fit) or recent_pins.first_items(10).has(fit))
}

fn PlainModel.floor_in_use(self) -> Int { @fits[(@pinned else @fits.size) - 1].floor }

fn expect_same(client: TestClient, plain: PlainModel) {
  expect client.get(plain.path).int_at("samples") == plain.samples().size
  expect client.get(plain.path).int_at("floor") == plain.floor
  expect batches_of(client, plain.path) == plain.remaining().map(it => (it.number, it.samples.size))
  if plain.fits.is_empty() {
    expect client.get(plain.path).text_at("status") == "unfitted"
    expect client.get(plain.path).json_at("fit_floor") == "null"
    expect client.get("{plain.path}/reliability.csv").status() == 409
    return
  }

  await_fit(client, plain.path)
  expect kept_fits(client, plain.path) == plain.kept()
  listed = client.get("{plain.path}/fits")
  for at, fit in plain.kept() {
    expect listed.int_at("fits.{at}.floor") == plain.fits[fit - 1].floor
  }

  expect client.get(plain.path).int_at("fit_floor") == plain.floor_in_use()
  expect client.get("/models").int_at("models.0.fit_floor") == plain.floor_in_use()
  expect_answers(client, plain, none)
  for fit in plain.kept() { expect_answers(client, plain, fit) }
}

fn expect_answers(client: TestClient, plain: PlainModel, named: Int?) {
  fit = named else plain.pinned else plain.fits.size
  PlainFit { samples, floor } = plain.fits[fit - 1]
  columns = List.filled_by(3, class => samples.map(sample => {
    Observation { score: sample.scores[class], is_positive: sample.label == class }
  }))

  maps = columns.map(column => isotonic.fit(column))
  vectors: List<List<Int>> = List.filled_by(4, low => [low, (low + 1) % 4, 3 - low])
  answer =
    client.post("{plain.path}/calibrate", json.encode(VectorsToCalibrate { vectors, fit: named }))
  expect answer.int_at("fit") == fit and answer.int_at("fitted_samples") == samples.size
  expect answer.int_at("floor") == floor
  expect answer.json_at("results")
    == json.encode(vectors.map(it => calibrated.calibrate(maps, floor, it)))

  var sheet = reliability.tally(maps, floor, columns).to_sheet()
  query = if named is none { "" } else { "?fit={fit}" }
  download = client.get("{plain.path}/reliability.csv{query}")
  expect download.body == sheet.take_text() and download.header("x-floor") == "{floor}"
}

data VectorsToCalibrate is json.Json { vectors: List<List<Int>>, fit: Int? }

// Requests that come during a fit may share the next, so a team waits before it does any more. The
// fit still runs through a power cut, and the other team's requests.
fn settle(client: TestClient, plain: PlainModel) {
  if not plain.fits.is_empty() { await_fit(client, plain.path) }
}

fn upload(client: TestClient, edit plain: PlainModel, batch: Batch) {
  if batch.refit { settle(client, plain) }
  receipt = client.post("{plain.path}/batches", json.encode(batch))
  expect receipt.status() == 201
  number = receipt.int_at("batch")
  expect plain.batches.all(earlier => earlier.number < number)
  plain.batches.push(PlainBatch { number, samples: batch.samples })
  plain.has_changed = true
  if batch.refit { plain.refit() }
}

fn refit(client: TestClient, edit plain: PlainModel) {
  if plain.has_changed { settle(client, plain) }
  status = client.post("{plain.path}/refit", "").status()
  expect status == if plain.batches.is_empty() { 409 } else { 202 }
  plain.refit()
}

fn withdraw(client: TestClient, edit plain: PlainModel, pick: u8) {
  if plain.batches.is_empty() { return }
  settle(client, plain)
  at = Int(pick) % plain.batches.size
  status = client.delete("{plain.path}/batches/{plain.batches[at].number}").status()
  expect status
    == if plain.batches[at].is_withdrawn {
      404
    } else if plain.remaining().size == 1 {
      409
    } else {
      204
    }

  if status != 204 { return }
  plain.batches[at].is_withdrawn = true
  plain.has_changed = true
  plain.refit()
}

fn pin(client: TestClient, edit plain: PlainModel, pick: u8) {
  settle(client, plain)
  fit = Int(pick) % (plain.fits.size + 2)
  reply = pin_fit(client, plain.path, fit)
  expect reply.status() == if plain.kept().has(fit) { 200 } else { 404 }
  if reply.status() != 200 { return }
  plain.pins.push(fit)
  plain.pinned = fit
  expect reply.int_at("fit_floor") == plain.floor_in_use()
}

// A new floor changes no raw value, so its fit has the samples of the last.
fn change_floor(client: TestClient, edit plain: PlainModel, pick: u8) {
  settle(client, plain)
  floor = floors[Int(pick) % floors.size]
  status = set_floor(client, plain.path, floor).status()
  expect status == if 3 * floor <= 1_000_000 { 200 } else { 400 }
  if status != 200 or floor == plain.floor { return }
  plain.floor = floor
  if plain.fits.last() is some(latest) { plain.fits.push(PlainFit { ..latest, floor }) }
}

fn play(actions: [Action]) {
  clients = Team.all.map(team => sign_up(team.name))
  var models = clients.map(client => PlainModel { path: create_model(client, 3) })
  for action in actions {
    match action {
      :upload(team, batch) => upload(clients[Int(team)], edit models[Int(team)], batch)
      :refit(team) => refit(clients[Int(team)], edit models[Int(team)])
      :withdraw(team, pick) => withdraw(clients[Int(team)], edit models[Int(team)], pick)
      :pin(team, pick) => pin(clients[Int(team)], edit models[Int(team)], pick)
      :unpin(team) => {
        expect clients[Int(team)].delete("{models[Int(team)].path}/pin").status() == 200
        models[Int(team)].pinned = none
      }
      :set_floor(team, pick) => change_floor(clients[Int(team)], edit models[Int(team)], pick)
      :replace_model(team) => {
        expect clients[Int(team)].delete(models[Int(team)].path).status() == 204
        models[Int(team)] = PlainModel { path: create_model(clients[Int(team)], 3) }
      }
      :cut_power => {
        power_loss()
        scenarios.start([])
      }
      :check(team) => expect_same(clients[Int(team)], models[Int(team)])
    }
  }

  for at, client in clients { expect_same(client, models[at]) }
}

test "each team's answers come from just the samples it asked to fit" (actions: Actions)
    with scenarios {
  set_time_limit(120s)
  with_server(() => play(actions))
}

// Generated histories are too short to drop a fit.
test "a long history keeps just the fits that it should" with scenarios {
  set_time_limit(120s)
  var rng = random.new(each(1, 2)), actions = List<Action>()
  for _ in 0..165 {
    sample = Sample { scores: [rng.below(4), rng.below(4), rng.below(4)], label: rng.below(3) }
    pick = u8(rng.below(256))
    actions.push(match rng.below(22) {
      0..=5 => :upload(:ann, Batch { samples: [sample], refit: pick % 4 != 0 })
      6..=8 => :withdraw(:ann, pick)
      9..=15 => :pin(:ann, pick)
      16 => :unpin(:ann)
      17 => :refit(:ann)
      18 => :cut_power
      19..=20 => :set_floor(:ann, pick)
      else => :check(:ann)
    })
  }

  with_server(() => play(actions))
}
