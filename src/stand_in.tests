// Work in a scene takes no time and never goes wrong. This server has the real routes and jobs, but
// its workers give a model whatever trouble a test has set for it.
import error
import server/http
import server/members
import server/saved_state
import server/saved_state_disk
import server/scenarios { TestClient }
import server/work_queue
import ./accounts
import ./batches
import ./failures { LastTries, LastTryByTeam }
import ./fits
import ./isotonic { IsotonicMap }
import ./models
import ./refits
import ./reliability
import ./results
import ./scenes { create_model, upload }
import ./state { database }
import ./workers { ClassPiece, ClassPieces, Tallied, TallyPiece, TallyPieces }

pub type Trouble =
  | slow          // Each piece takes a minute.
  | failure       // A piece fails at once.
  | slow_failure  // A piece fails after ten seconds.
  | crash         // A piece panics.
  | miscount      // The store's rules refuse the fit as it's saved.

// Both are by the model's path. `starts` has the time at which each piece of its maps began.
pub port type TroubleByModel {
  troubles: Map<Text, Trouble> = Map(),
  starts: Map<Text, List<Moment>> = Map(),
}

pub locked port Troubles = TroubleByModel

pub fn TroubleByModel.new() -> TroubleByModel { TroubleByModel {} }
pub fn TroubleByModel.set(edit self, model: Str, trouble: Trouble) { @troubles[model] = trouble }
pub fn TroubleByModel.end(edit self, model: Str) { _ = @troubles.swap_remove(model) }
pub fn TroubleByModel.of(self, model: Str) -> Trouble? { copy @troubles.get(model) }

pub fn TroubleByModel.add_start(edit self, model: Str, at: Moment) {
  @starts.get_or_insert(model, []).push(at)
}

// A small model's maps are one piece, so these are the times of its tries.
pub fn TroubleByModel.tries(self, model: Str) -> List<Moment> { copy @starts.get(model) else [] }

fn path_of(source: workers.Source) -> Text { "/models/{source.job.value.model}" }

fn fit_classes(piece: ClassPiece) -> List<IsotonicMap>? {
  model = path_of(piece.source)
  Troubles.add_start(model, Clock.now())
  match Troubles.of(model) {
    some(:slow) => _ = Timer.sleep(1m)
    some(:failure) => fail error.other("a file is damaged")
    some(:slow_failure) => {
      _ = Timer.sleep(10s)
      fail error.other("a file is damaged")
    }
    some(:crash) => panic("there's no memory")
    some(:miscount) | none => {}
  }

  workers.fit_classes(piece)
}

fn tally(piece: TallyPiece) -> Tallied? {
  trouble = Troubles.of(path_of(piece.source))

  // Some of the minute comes after the reads, so that a change can come just before the save.
  if trouble is some(:slow) { _ = Timer.sleep(45s) }
  var tallied = try workers.tally(piece)
  if trouble is some(:slow) { _ = Timer.sleep(15s) }
  if trouble is some(:miscount) { tallied.part = reliability.Table(piece.source.class_count) }
  tallied
}

// Pieces are smaller here, and each class of a huge model fills one.
const piece_size = 1_000

fn add_routes(edit router: http.Router<Text>) {
  accounts.add_routes(edit router)
  models.add_routes(edit router)
  fits.add_routes(edit router)
  batches.add_routes(edit router)
  results.add_routes(edit router)
  refits.start(edit router, piece_size)
  router.background(() => workers.run(ClassPieces, fit_classes))
  router.background(() => workers.run(TallyPieces, tally))
}

fn main() {
  with saved_state.Store = saved_state_disk.open(database),
      LastTries = LastTryByTeam(),
      ClassPieces = work_queue.new(workers.max_waiting),
      TallyPieces = work_queue.new(workers.max_waiting) {
    http.serve(
      "127.0.0.1",
      scenarios.port,
      http.Config {},
      request => members.identify_caller(request, database.members()),
      http.coded_errors,
      add_routes,
      store: database.upkeep(),
    )
  }
}

pub fn with_stand_in(scene: fn()) { scenarios.run(main, scene) }

// A batch of tied samples that all have the same label.
pub fn tied_batch(class_count: Size, size: Size = 1, label: Int = 0) -> List<(List<F64>, Int)> {
  List.filled(size, (List.filled(class_count, 0.5), label))
}

pub const huge_class_count = 5
pub const huge_sample_count = piece_size

// A fit of `huge_sample_count` samples takes this model six minutes: five classes and a tally.
pub fn create_huge_model(team: TestClient) -> Text {
  model = create_model(team, huge_class_count)
  Troubles.set(model, :slow)
  model
}

// Each of these two uploads a batch to a new model, which starts a fit, and returns its path.
pub fn start_huge_fit(team: TestClient) -> Text {
  model = create_huge_model(team)
  expect upload(team, model, tied_batch(huge_class_count, huge_sample_count)).status() == 201
  model
}

pub fn start_small_fit(team: TestClient, class_count: Size = 2, trouble: Trouble? = none) -> Text {
  model = create_model(team, class_count)
  if trouble is some(it) { Troubles.set(model, it) }
  expect upload(team, model, tied_batch(class_count)).status() == 201
  model
}
