// The stored data, and the rules that every change to it follows.
import server/private_rows { Private }
import server/saved_state { Tx }
import server/store
import ./model { Model }

// A team is one account, so a team's id is its member id. Every key begins with it.
pub type State {
  // By team and model.
  pub models: store.Table<(Text, Text), Private<Model>> = store.Table(),
}

pub State is store.Tables

pub const database = saved_state.Database<State>.new()

const max_models_per_team = 100

// Deletes a removed team's data. The library calls it as that team.
pub fn State.remove_team(edit self, edit tx: Tx, _team: Str) {
  State { models: _ } = self  // A new table won't compile until it's listed here.
  _ = @models.remove_range(:under(tx.user_id))
}

pub State is saved_state.Stored {
  keeps_members = true

  fn rules(before: State, after: State, edit tx: Tx) {
    State { models } = after  // A new table won't compile until it's listed here.

    own_models = models.all_changes(before.models, ((team, _), _, row) => {
      team == tx.user_id and (row is none or row?.owner == team)
    })

    tx.guard_rule("a team can change only its own models", own_models)

    tx.guard_rule(
      "a team has at most 100 models",
      models.count_under(tx.user_id) <= max_models_per_team,
      message: "You have too many models.",
    )
  }
}
