// The workers that all teams' fits share.
//
// A fit is done in pieces, one after another, and each piece waits its turn for a worker. A team
// runs one fit at a time (see refits.stet), so it holds at most one worker, and goes to the back of
// the line after each piece.
import cores
import error
import tasks
import server/http
import server/jobs
import server/store
import server/work_queue
import ./access
import ./isotonic { IsotonicMap }
import ./model { Fit, Refit }
import ./pooling { Observation }
import ./state { State, database }

const worker_count = 4
pub const max_waiting = 10_000  // far more than the jobs that can run at once

// Requests get a turn between reads of this many samples.
const samples_per_read = 10_000

// The first `sample_count` samples of a job's model. Those never change, so each piece of a fit can
// read the latest State.
pub data Source { job: jobs.Job<Refit>, class_count: Size, sample_count: Size }

pub data ClassPiece { source: Source, class: Int }
pub locked port ClassPieces = work_queue.Queue<ClassPiece, IsotonicMap>

pub fn start(edit router: http.Router<Text>) {
  router.background(
    () => tasks.each_index(worker_count, _ => work_queue.worker(ClassPieces, fit_class))
  )
}

// Fails with 404 if the model is deleted meanwhile.
pub fn fit(source: Source) -> Fit {
  var maps = List<IsotonicMap>()
  for class in 0..source.class_count {
    maps.push(work_queue.call(ClassPieces, ClassPiece { source, class }))
  }

  Fit { sample_count: source.sample_count, maps }
}

fn fit_class(piece: ClassPiece) -> IsotonicMap {
  ClassPiece { source, class } = piece
  var observations = List<Observation>()
  while observations.size < source.sample_count {
    first = observations.size
    observations.append(
      store.read_state(
        database.state(),
        state => source.read(state, class, first, samples_per_read),
      )
    )
    if not tasks.yield_now() { fail stopped() }
  }

  cores.compute(() => isotonic.fit(observations)) else fail stopped()
}

// Returns one class's observations from sample `first`, which begins a batch. It reads whole
// batches, until it has `wanted` samples or has reached the source's end.
fn Source.read(self, state: State, class: Int, first: Int, wanted: Int) -> List<Observation> {
  (viewer, id) = (access.fitter_for(@job), @job.value.model)
  _ = viewer.model(state, id)  // A deleted model may have lost some of its columns.
  end = min(first + wanted, @sample_count)
  var observations = List<Observation>()
  while first + observations.size < end {
    stored = state.columns.get((viewer.team(), id, class, first + observations.size))
      else panic("each batch begins where the last one ended")
    observations.extend(viewer.open(stored).observations)
  }

  observations
}

fn stopped() -> error.Error { error.unavailable("the fit was stopped") }
