test "a model takes 5,000,000 samples and no more" {
  var model = Model { name: "pets", class_count: 2 }
  model.add_batch(5_000_000)
  expect model.add_batch(1) fails error.Error { status: 409, .. }
  expect model.sample_count == 5_000_000
}

test "a batch is charged for its scores, and for at least 100 samples" {
  var model = Model { name: "pets", class_count: 3 }
  model.add_batch(1)
  expect model.quota_used == 300
  model.add_batch(101)
  expect model.quota_used == 603
}

test "a withdrawn batch stops counting toward the limit and the quota, but its numbers aren't reused" {
  var model = Model { name: "pets", class_count: 3 }
  for size in [4_999_999, 1] { model.add_batch(size) }
  model.withdraw_batch(1)
  expect model.sample_count == 4_999_999 and model.quota_used == 3 * 4_999_999
  model.add_batch(1)
  expect model.uploaded_count() == 5_000_001
}
