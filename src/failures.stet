// Which of a team's fits are failing. A model has one job until its fit finishes, and the queue
// records that job's failed tries, whatever their cause.
import system
import server/store
import ./access { Viewer }
import ./model { Model }
import ./refits { Refits }
import ./state { database }

pub type Failures { failed_models: List<Text> = [] }

// A change can't call this, so a route does before it writes.
pub fn of_team(viewer: Viewer) -> Failures {
  team = viewer.team()
  failed_models = store.read_state(database.jobs(), saved => {
    failed = saved.stuck(Refits {}, most: system.no_limit)
    failed.filter(job => job.value.team == team).map(job => copy job.value.model)
  })

  Failures { failed_models }
}

pub fn Failures.has(self, id: Str, model: Model) -> Bool {
  // Its fit may have finished since these were read.
  model.is_fitting() and @failed_models.has(id)
}
