// The workers that all teams' fits share.
//
// A fit is done in pieces, one after another, and each piece waits its turn for a worker. A team
// runs one fit at a time (see refits.stet), so it holds at most one worker, and goes to the back of
// the line after each piece. Pieces are measured in scores, so a small fit needs few turns however
// many classes it has.
import cores
import error
import tasks
import server/http
import server/jobs
import server/store
import server/work_queue
import ./access
import ./isotonic { IsotonicMap }
import ./millionths { Millionths }
import ./model { Fit, Model, Refit }
import ./pooling { Observation }
import ./reliability
import ./state { State, database }

const worker_count = 4          // for each kind of piece
pub const max_waiting = 10_000  // far more than the jobs that can run at once

// Requests get a turn between reads of this many samples.
const samples_per_read = 10_000

// About how many scores a piece has. It has more where one class or one batch does.
pub const usual_piece_size = 100_000

// The oldest `sample_count` samples that a job's model has. Those don't change unless the fit is
// abandoned, so each piece of it can read the latest State.
pub data Source {
  job: jobs.Job<Refit>,
  class_count: Size,
  sample_count: Size,
  withdrawn_count: Size,
  floor: Millionths,  // the model's, when the fit began
}

// The samples that the team has asked to have fitted, as a try at the job begins.
pub fn Source.new(job: jobs.Job<Refit>, model: Model) -> Source {
  Source {
    job,
    class_count: model.class_count,
    sample_count: model.requested_count,
    withdrawn_count: model.withdrawn_count,
    floor: model.floor,
  }
}

// A fit is abandoned once its model is deleted or loses a batch. Each function below that returns
// an optional then returns none.
pub fn Source.is_abandoned(self, state: State) -> Bool {
  viewer = access.fitter_for(@job)
  model = viewer.find_model(state, viewer.key(@job.value.model)) else return true
  model.has_withdrawal_since(@withdrawn_count)
}

// Fits the maps of the classes `first..end`.
pub data ClassPiece { source: Source, first: Int, end: Int }
pub locked port ClassPieces = work_queue.Queue<ClassPiece, List<IsotonicMap>?>

// Tallies the reliability of whole batches from the sample number `first` on, until it has `count`.
pub data TallyPiece { source: Source, maps: Frozen<List<IsotonicMap>>, first: Int, count: Int }
pub data Tallied { part: reliability.Table, sample_count: Size, end: Int }
pub locked port TallyPieces = work_queue.Queue<TallyPiece, Tallied?>

pub fn start(edit router: http.Router<Text>) {
  router.background(() => run(ClassPieces, fit_classes))
  router.background(() => run(TallyPieces, tally))
}

// This and the two kinds of work are public for the tests' stand-in server.
pub fn run<Piece: Copy + Owned, Done: Copy + Owned>(
  queue: port work_queue.Queue<Piece, Done>,
  work: concurrent fn(Piece) -> Done fails error.Error,
) {
  tasks.each_index(worker_count, _ => work_queue.worker(queue, work))
}

pub fn fit(source: Source, piece_size: Size) -> Fit? {
  var maps = List<IsotonicMap>()
  while maps.size < source.class_count {
    end = min(maps.size + max(piece_size / source.sample_count, 1), source.class_count)
    maps.append(try work_queue.call(ClassPieces, ClassPiece { source, first: maps.size, end }))
  }

  shared_maps = Frozen.of(maps)
  var whole = reliability.Table(source.class_count), first = 0, left = source.sample_count
  while left > 0 {
    count = min(max(piece_size / source.class_count, 1), left)
    tallied =
      try work_queue.call(TallyPieces, TallyPiece { source, maps: shared_maps, first, count })
    whole.add(tallied.part)
    first = tallied.end
    left -= tallied.sample_count
  }

  Fit {
    sample_count: source.sample_count,
    maps,
    reliability: whole,
    withdrawn_count: source.withdrawn_count,
    floor: source.floor,
  }
}

pub fn fit_classes(piece: ClassPiece) -> List<IsotonicMap>? {
  ClassPiece { source, first, end } = piece
  var columns = List<List<Observation>>()
  for class in first..end {
    stretch = try source.read(class, 0, source.sample_count)
    if stretch.observations.size != source.sample_count { panic("a refit ends where a batch does") }
    columns.push(take stretch.observations)
  }

  maps = cores.compute(() => columns.map(column => isotonic.fit(column))) else fail stopped()
  maps
}

pub fn tally(piece: TallyPiece) -> Tallied? {
  TallyPiece { source, maps, first, count } = piece
  var columns = List<List<Observation>>(), end = first
  for class in 0..source.class_count {
    stretch = try source.read(class, first, count)
    end = stretch.end
    columns.push(take stretch.observations)
  }

  part = cores.compute(() => reliability.tally(maps, source.floor, columns)) else fail stopped()
  Tallied { part, sample_count: columns[0].size, end }
}

// One class's observations in some batches, and the sample number at which those end.
data Stretch { observations: List<Observation> = [], end: Int }

// Reads whole batches from the sample number `first` on, until it has at least `count` samples.
fn Source.read(self, class: Int, first: Int, count: Int) -> Stretch? {
  var stretch = Stretch { end: first }
  while stretch.observations.size < count {
    (next, wanted) = (stretch.end, min(count - stretch.observations.size, samples_per_read))
    more =
      try store.read_state(database.state(), state => @read_batches(state, class, next, wanted))
    stretch.end = more.end
    stretch.observations.append(take more.observations)
    if not tasks.yield_now() { fail stopped() }
  }

  stretch
}

// The same, from one version of the State and without a pause.
fn Source.read_batches(self, state: State, class: Int, first: Int, count: Int) -> Stretch? {
  if @is_abandoned(state) { return none }

  (viewer, id) = (access.fitter_for(@job), @job.value.model)
  var stretch = Stretch { end: first }
  while stretch.observations.size < count {
    key: (Text, Text, Int, Int) = (viewer.team(), id, class, stretch.end)
    if state.columns.get(key) is some(stored) {
      batch = viewer.open(stored).observations
      stretch.observations.extend(batch)
      stretch.end += batch.size
    } else {
      // A walk is slower than `get`, so it's only used to cross a withdrawn batch's gap.
      [next] = state.columns.all().under((viewer.team(), id, class)).from(key).limit(1).keys()
        else panic("a refit is of samples that its model has")
      stretch.end = next.3
    }
  }

  stretch
}

fn stopped() -> error.Error { error.unavailable("the fit was stopped") }
