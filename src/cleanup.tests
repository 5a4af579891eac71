import server/private_rows { Private }
import server/saved_state
import server/scenarios { becomes_true, kill }
import ./model { Column }
import ./scenes { create_model, sign_up, with_server }

test "a deleted model's samples are removed in steps, and no others are" {
  var state = State {}, tx = saved_state.fake_tx("", Moment.epoch())
  for team in ["ann", "bo"] {
    for (class, first) in [(0, 0), (0, 9_999), (0, 10_000), (1, 0)] {
      state.columns.put((team, "m", class, first), Private(team, Column { observations: [] }))
    }
  }

  state.deleted_models.put(("ann", "m"), Moment.epoch())
  for left in [2, 1, 0, 0] {
    expect state.deleted_models.size() == 1
    remove_some(edit state, edit tx, ("ann", "m"))
    expect state.columns.count_under("ann") == left
  }

  expect state.deleted_models.size() == 0 and state.columns.count_under("bo") == 4
}

test "cleanup follows a deleted model or account, even after a crash" with scenarios {
  with_server(() => {
    ann = sign_up("ann")
    model = create_model(ann, 2)
    expect ann.post("{model}/batches", `{"samples":[{"scores":[1,2],"label":0}]}`).status() == 201
    since = scenarios.checkpoint()
    expect ann.delete(each(model, "/me")).status() == 204
    kill()
    scenarios.start([])
    expect becomes_true(1m, () => since.was_logged("cleanup: removed the samples"))
  })
}
