import tasks
import server/scenarios
import server/scenarios_disk { disk_store_rows }
import ./scenes { await_fit, create_model, sign_up, upload, with_server }

test "an upload is fitted in the background" with scenarios {
  with_server(() => {
    ann = sign_up("ann")
    model = create_model(ann, 2)
    expect ann.get(model).text_at("status") == "empty"
    for total in 1..=2 {
      expect upload(ann, model, [([0.2, 0.8], 1)]).status() == 201
      await_fit(ann, model)
      expect ann.get(model).int_at("fitted_samples") == total
    }
  })
}

test "whatever fails, every batch that's saved is fitted" with scenarios {
  with_server(() => {
    ann = sign_up("ann")
    model = create_model(ann, 2)
    expect upload(ann, model, [([0.2, 0.8], 1)]).status() == 201
    simulate(() => {
      _ = tasks.map_index(2, label => upload(ann, model, [([0.5, 0.5], label)]))
      scenarios.wait(1s)
    })

    await_fit(ann, model)
    expect ann.get(model).int_at("fitted_samples") == ann.get(model).int_at("samples")
  })
}

test "a model can be deleted while it's fitted" with scenarios {
  with_server(() => {
    ann = sign_up("ann")
    (doomed, kept) = (create_model(ann, 3), create_model(ann, 2))
    simulate(only: [], () => {
      expect upload(ann, doomed, [([0.2, 0.7, 0.1], 1)]).status() == 201
      expect ann.delete(doomed).status() == 204
    })

    // The team's next fit isn't stuck behind it.
    expect upload(ann, kept, [([0.2, 0.8], 1)]).status() == 201
    await_fit(ann, kept)
    expect disk_store_rows("fits").size == 1
  })
}
