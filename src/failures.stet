// Which of a team's fits are failing. A model has one job until its fit finishes, and the queue
// records that job's failed tries, whatever their cause. But while the store is full or failing,
// the queue just waits to save how a try ended. So each team's last try is remembered in memory
// too.
import system
import server/store
import ./access { Viewer }
import ./model { Model, Refit }
import ./refits { Refits }
import ./state { database }

// A try has failed if its fit isn't saved this long after it ended.
const time_to_save = 5s

// A try that has ended, with its model as that was when it began.
pub data EndedTry { id: Text, model: Model, at: MonotonicTime }

// A team has one try at a time, and the next begins only once the queue has saved how that ended.
pub port type LastTryByTeam { tries: Map<Text, EndedTry> = Map() }
pub locked port LastTries = LastTryByTeam

pub fn LastTryByTeam.new() -> LastTryByTeam { LastTryByTeam {} }

pub fn LastTryByTeam.put(edit self, team: Str, take ended: EndedTry) { @tries[team] = ended }

pub fn LastTryByTeam.get(self, team: Str) -> EndedTry? { copy @tries.get(team) }

pub fn note_end_of_try(refit: Refit, model: Model) {
  LastTries.put(refit.team, EndedTry { id: refit.model, model, at: Clock.monotonic() })
}

pub type Failures {
  // The models whose failed tries the queue has saved.
  failed_models: List<Text>,

  // The team's last try, if it ended `time_to_save` ago or more. Unless its model has moved on
  // since, it failed or the store won't take its fit.
  try_past_save_time: EndedTry?,
}

// A change can't call this, so views.stet does before it begins one.
pub fn of_team(viewer: Viewer) -> Failures {
  team = viewer.team()
  failed_models = store.read_state(database.jobs(), saved => {
    failed = saved.stuck(Refits {}, most: system.no_limit)
    failed.filter(job => job.value.team == team).map(job => copy job.value.model)
  })

  last = LastTries.get(team)
  has_had_time = last is some(ended) and Clock.monotonic() - ended.at >= time_to_save
  Failures { failed_models, try_past_save_time: if has_had_time { last } else { none } }
}

pub fn Failures.has(self, id: Str, model: Model) -> Bool {
  // The try's fit hasn't been saved, or abandoned for a withdrawal.
  is_unsaved = @try_past_save_time is some(ended)
    and ended.id == id
    and ended.model.fits.latest == model.fits.latest
    and not model.has_withdrawal_since(ended.model.withdrawn_count)

  // Its fit may have finished since these were read.
  model.is_fitting() and (@failed_models.has(id) or is_unsaved)
}
