// Refits are saved as jobs, so that they outlast a crash. A model has exactly one job while
// `Model.is_fitting`, and requests that come meanwhile are all served by the next.
import error
import server/http
import server/jobs
import server/rules
import server/saved_state { Operator, Tx }
import ./access
import ./failures
import ./kept_fits
import ./model { Fit, Model, Refit }
import ./state { State, database }
import ./workers { Source }

pub data Refits {}

pub Refits is jobs.Queue {
  name = "refits"
  Value = Refit
}

// One job at a time for each team is what keeps a team to one worker. A job does little but wait
// for its pieces, which may take long on a busy server.
const options = jobs.Options {
  max_concurrent_per_owner: 1,
  waits: jobs.doubling(1s, 1m),
  try_timeout: forever,
  give_up: :not_ever,
}

pub fn start(edit router: http.Router<Text>, piece_size: Size = workers.usual_piece_size) {
  // A restart may have removed the cause of a failure, and earlier builds saved longer waits.
  router.background(
    () => database.change(rules.no_caller(), (_, tx) => Refits {}.retry_all_now(edit tx))
  )
  database.background(
    edit router,
    operator => Refits {}.run(
      database,
      :exact,
      job => run(job, piece_size),
      (state, tx, refit, fit) => save(edit state, edit tx, operator, refit, fit),
      options,
    ),
  )
}

// Edits a model in a way that may leave it needing a fit, and sees that it then has one job. A job
// that it had already is followed by another if need be. The caller saves `model` in the same
// change.
pub inline fn edit_with_job(
  edit tx: Tx,
  id: Str,
  edit model: Model,
  change: fn(edit Model) fails error.Error,
) {
  has_job = model.is_fitting()
  change(edit model)
  if model.is_fitting() and not has_job { add_job(edit tx, id) }
}

// If this model's fit hasn't come yet, has all of its team's failed fits tried again now. The queue
// may then forget that they've failed, so an upload or a new floor mustn't call this.
pub fn hurry_if_fitting(edit tx: Tx, model: Model) {
  claim tx.user_id == old tx.user_id

  team = copy tx.user_id
  if model.is_fitting() { Refits {}.retry_now_for(edit tx, team) }
}

fn add_job(edit tx: Tx, id: Str) {
  claim tx.user_id == old tx.user_id

  team = copy tx.user_id
  Refits {}.add(edit tx, team, Refit { team, model: id })
}

type Outcome = made(Fit) | failed(error.Error)

// One try at a job. Returns none if its fit is abandoned, which isn't a failure.
fn run(job: jobs.Job<Refit>, piece_size: Size) -> Fit? {
  viewer = access.fitter_for(job)
  model = try viewer.find_model(database.state(), viewer.key(job.value.model))
  source = Source(job, model)
  outcome = Outcome.made(try workers.fit(source, piece_size)) catch e { Outcome.failed(e) }

  // The next try is of other samples, so it shouldn't wait on account of this one.
  if outcome is :failed(_) and source.is_abandoned(database.state()) { return none }

  failures.note_end_of_try(job.value, model)
  match take outcome {
    :made(fit) => fit
    :failed(e) => fail e
  }
}

// All of a fit's maps take effect together.
fn save(edit state: State, edit tx: Tx, operator: Operator, refit: Refit, made: Fit?) {
  if not state.models.has((refit.team, refit.model)) { return }

  tx.act_for(operator, refit.team)
  viewer = access.writer_for(tx)
  model = viewer.model(state, refit.model)

  // A batch may have been withdrawn after the fit's last read.
  if made is some(fit) and not model.has_withdrawal_since(fit.withdrawn_count) {
    kept_fits.add(edit state, viewer, refit.model, fit)
  }

  if viewer.model(state, refit.model).is_fitting() { add_job(edit tx, refit.model) }
}
