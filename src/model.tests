test "a model takes 5,000,000 samples and no more" {
  var model = Model { name: "pets", class_count: 2 }
  model.add_batch(5_000_000)
  expect model.add_batch(1) fails error.Error { status: 409, .. }
  expect model.sample_count == 5_000_000
}

test "a batch is charged for its scores, and for at least 100 samples" {
  var model = Model { name: "pets", class_count: 3 }
  model.add_batch(1)
  expect model.quota_used == 300
  model.add_batch(101)
  expect model.quota_used == 603
}
