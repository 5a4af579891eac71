// How the store's rules compare a model before and after a change.
import server/private_rows { Private }
import ./access { Viewer }
import ./model { Model }
import ./state { State }

// Whether `rule(key, was, model)` is true of each model that the change added or edited.
pub inline fn all(
  viewer: Viewer,
  before: State,
  after: State,
  rule: fn((Text, Text), Model, Model) -> Bool,
) -> Bool {
  after.models.all_changes(before.models, (key, old_row, row) => {
    model = viewer.open(row else return true)
    rule(key, earlier_version(viewer, old_row, model), model)
  })
}

// The model as it was before the change. A new one is compared with an empty one.
pub fn earlier_version(viewer: Viewer, old_row: Private<Model>?, model: Model) -> Model {
  match old_row {
    some(stored) => copy viewer.open(stored)
    none => Model { name: model.name, class_count: model.class_count }
  }
}
