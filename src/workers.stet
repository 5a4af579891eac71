// The workers that all teams' fits share.
//
// A fit is done in pieces, one after another, and each piece waits its turn for a worker. A team
// runs one fit at a time (see refits.stet), so it holds at most one worker, and goes to the back of
// the line after each piece. Pieces are measured in scores, so a small fit needs few turns however
// many classes it has.
import cores
import error
import tasks
import server/http
import server/jobs
import server/store
import server/work_queue
import ./access
import ./isotonic { IsotonicMap }
import ./model { Fit, Refit }
import ./pooling { Observation }
import ./reliability
import ./state { State, database }

const worker_count = 4          // for each kind of piece
pub const max_waiting = 10_000  // far more than the jobs that can run at once

// Requests get a turn between reads of this many samples.
const samples_per_read = 10_000

// About how many scores a piece has. It has more where one class or one batch does.
pub const usual_piece_size = 100_000

// The first `sample_count` samples of a job's model. Those never change, so each piece of a fit can
// read the latest State.
pub data Source { job: jobs.Job<Refit>, class_count: Size, sample_count: Size }

// Fits the maps of the classes `first..end`.
pub data ClassPiece { source: Source, first: Int, end: Int }
pub locked port ClassPieces = work_queue.Queue<ClassPiece, List<IsotonicMap>>

// Tallies the reliability of the batches that begin at samples `first..end`.
pub data TallyPiece { source: Source, maps: Frozen<List<IsotonicMap>>, first: Int, end: Int }
pub data Tallied { part: reliability.Table, sample_count: Size }
pub locked port TallyPieces = work_queue.Queue<TallyPiece, Tallied>

pub fn start(edit router: http.Router<Text>) {
  router.background(() => run_workers(ClassPieces, fit_classes))
  router.background(() => run_workers(TallyPieces, tally))
}

fn run_workers<Piece: Copy + Owned, Done: Copy + Owned>(
  queue: port work_queue.Queue<Piece, Done>,
  work: concurrent fn(Piece) -> Done fails error.Error,
) {
  tasks.each_index(worker_count, _ => work_queue.worker(queue, work))
}

// Fails with 404 if the model is deleted meanwhile.
pub fn fit(source: Source, piece_size: Size) -> Fit {
  var maps = List<IsotonicMap>()
  while maps.size < source.class_count {
    end = min(maps.size + max(piece_size / source.sample_count, 1), source.class_count)
    maps.append(work_queue.call(ClassPieces, ClassPiece { source, first: maps.size, end }))
  }

  shared_maps = Frozen.of(maps)
  var whole = reliability.Table(source.class_count), first = 0
  while first < source.sample_count {
    end = min(first + max(piece_size / source.class_count, 1), source.sample_count)
    tallied = work_queue.call(TallyPieces, TallyPiece { source, maps: shared_maps, first, end })
    whole.add(tallied.part)
    first += tallied.sample_count
  }

  Fit { sample_count: source.sample_count, maps, reliability: whole }
}

fn fit_classes(piece: ClassPiece) -> List<IsotonicMap> {
  ClassPiece { source, first, end } = piece
  var columns = List<List<Observation>>()
  for class in first..end {
    column = source.read(class, 0, source.sample_count)
    if column.size != source.sample_count { panic("a refit ends where a batch does") }
    columns.push(column)
  }

  cores.compute(() => columns.map(column => isotonic.fit(column))) else fail stopped()
}

fn tally(piece: TallyPiece) -> Tallied {
  TallyPiece { source, maps, first, end } = piece
  var columns = List<List<Observation>>()
  for class in 0..source.class_count { columns.push(source.read(class, first, end)) }
  part = cores.compute(() => reliability.tally(maps, columns)) else fail stopped()
  Tallied { part, sample_count: columns[0].size }
}

// Returns one class's observations in the batches that begin at samples `first..end`. One has to
// begin at `first`, and the last may run past `end`.
fn Source.read(self, class: Int, first: Int, end: Int) -> List<Observation> {
  var observations = List<Observation>()
  while first + observations.size < end {
    next = first + observations.size
    observations.append(store.read_state(database.state(), state => {
      @read_batches(state, class, next, min(next + samples_per_read, end))
    }))

    if not tasks.yield_now() { fail stopped() }
  }

  observations
}

// The same, from one version of the State and without a pause.
fn Source.read_batches(self, state: State, class: Int, first: Int, end: Int) -> List<Observation> {
  (viewer, id) = (access.fitter_for(@job), @job.value.model)
  _ = viewer.model(state, id)  // A deleted model may have lost some of its columns.
  var observations = List<Observation>()
  while first + observations.size < end {
    stored = state.columns.get((viewer.team(), id, class, first + observations.size))
      else panic("each batch begins where the last one ended")
    observations.extend(viewer.open(stored).observations)
  }

  observations
}

fn stopped() -> error.Error { error.unavailable("the fit was stopped") }
