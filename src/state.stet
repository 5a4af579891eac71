// The stored data, and the rules that every change to it follows.
import server/private_rows { Private }
import server/saved_state { Tx }
import server/store
import ./access
import ./deletion_rules
import ./fit_rules
import ./model { Column, Fit, Model }
import ./sample_rules
import ./team_rules

// A team is one account, so a team's id is its member id. Every key begins with it.
pub type State {
  // By team and model.
  pub models: store.Table<(Text, Text), Private<Model>, store.InMemory, ModelIndexes> =
    store.Table(),

  // By team, model, class and the number of the batch's first sample.
  pub columns: store.Table<(Text, Text, Int, Int), Private<Column>, store.OnDisk> = store.Table(),

  // The fit that's in use, by team and model.
  pub fits: store.Table<(Text, Text), Private<Fit>> = store.Table(),

  // The other fits that are kept, by team, model and number.
  pub spare_fits: store.Table<(Text, Text, Int), Private<Fit>, store.OnDisk> = store.Table(),

  // The deleted models that may still have rows on disk, and when to remove some more.
  pub deleted_models: store.Table<(Text, Text), Moment, store.InMemory, DeletedIndexes> =
    store.Table(),
}

pub State is store.Tables

pub data ModelIndexes { quota_used: store.Index<Text> }  // by team

pub ModelIndexes is store.Indexes<(Text, Text), Private<Model>> {
  fn add_keys(edit self, key: (Text, Text), stored: Private<Model>) {
    @quota_used.add_amount(key.0, stored.read_for_index(@quota_used).quota_used)
  }
}

pub data DeletedIndexes { cleanup: store.Due }

pub DeletedIndexes is store.Indexes<(Text, Text), Moment> {
  fn add_keys(edit self, _key: (Text, Text), due: Moment) { @cleanup.add(due) }
}

pub const database = saved_state.Database<State>.new()

// The model is gone at once, and cleanup.stet removes its samples and spare fits. One that has none
// isn't listed, so that an upload never has a long list to go through before it finds some.
pub fn State.remove_model(edit self, key: (Text, Text), now: Moment) {
  // A new table won't compile until it's listed here.
  State { models: _, columns: _, fits: _, spare_fits: _, deleted_models: _ } = self
  @models.remove(key)
  @fits.remove(key)
  if @has_rows_on_disk(key) { @deleted_models.insert(key, now) }
}

pub inline fn State.has_rows_on_disk(self, key: (Text, Text)) -> Bool {
  @columns.count_under(key) > 0 or @spare_fits.count_under(key) > 0
}

// Deletes a removed team's data. The library calls it as that team.
pub fn State.remove_team(edit self, edit tx: Tx, _team: Str) {
  for key in @models.all().under(tx.user_id).keys() { @remove_model(key, tx.now) }
}

pub State is saved_state.Stored {
  keeps_members = true
  keeps_jobs = true

  // Each subject's module lists its rules. All are checked on every write, and those with a
  // `proved require` are proved too. The proof has to see inside their checks, which is why those
  // are `inline`. If a change breaks several rules, the first gives its reply.
  fn rules(before: State, after: State, edit tx: Tx) {
    // A new table won't compile until it's listed here.
    State { models: _, columns: _, fits: _, spare_fits: _, deleted_models: _ } = after

    are_own_rows = team_rules.enforce(before, after, edit tx)
    deletion_rules.enforce(before, after, edit tx)
    team_rules.enforce_limits(after, edit tx)

    // This follows from the team's rules. It's here because only a function that has a
    // `proved require` of its own passes the modules' on, to be proved of each route and job.
    if not tx.skips_proof {
      proved require are_own_rows
    }

    // The rest look inside the rows that changed, which only their team can do.
    if not are_own_rows { return }
    viewer = access.writer_for(tx)
    sample_rules.enforce(viewer, before, after, edit tx)
    fit_rules.enforce(viewer, before, after, edit tx)
  }
}
