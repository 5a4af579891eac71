// Uploading, listing and withdrawing labeled batches. A batch's number is one more than its first
// sample's, so the columns' keys are all that's needed to find it.
import error
import json { Json }
import server/http { Created, Reply, Request, Response, SignedIn }
import server/verbs { Verbs }
import ./access { Viewer }
import ./cleanup
import ./model { Column, Model }
import ./pooling { Observation }
import ./refits
import ./score
import ./state { State, database }
import ./vectors { Number }
import ./whole_number

pub fn add_routes(edit router: http.Router<Text>) {
  router.with(vectors.large_body, group => group.write("POST /models/:id/batches", upload))
  router.read("GET /models/:id/batches", list)
  router.write("DELETE /models/:id/batches/:batch", withdraw)
}

// `label` is the index of the true class.
data Sample is Json { scores: List<Number>, label: Int }
type Samples = List<Sample> where not it.is_empty(), "can't be empty"

// With `refit: false`, a backlog can be loaded without changing any answers partway through.
data Batch is Json { samples: Samples, refit: Bool = true }

data Receipt is Json { batch: Int, added: Int, samples: Int }

fn upload(caller: SignedIn<Text>, request: Request, id: Str, batch: Batch) -> Response {
  // A model's classes never change, so this needn't keep other writers waiting.
  class_count = access.viewer_for(caller).model(database.state(), id).class_count
  columns = request.compute(() => to_columns(batch.samples, class_count))

  database.write(request, caller, (state, tx) => {
    viewer = access.writer_for(tx)
    var model = viewer.model(state, id)
    number = model.uploaded_count() + 1
    store_columns(edit state, viewer, id, model, columns, batch.samples.size)
    model.add_batch(batch.samples.size)
    if batch.refit {
      refits.edit_with_job(edit tx, id, edit model, it => it.request_fit())
    }

    state.models.put(viewer.key(id), viewer.own(model))
    cleanup.make_room(edit state, edit tx, columns.sum(column => column.quota_used()))
    Created(Receipt { batch: number, added: batch.samples.size, samples: model.sample_count })
      .respond()
  })
}

// Stores a batch of `size` samples after those that the model has.
fn store_columns(
  edit state: State,
  viewer: Viewer,
  id: Str,
  model: Model,
  columns: [Column],
  size: Size,
) {
  require columns.size == model.class_count
  require every column in columns { column.observations.size == size }
  claim every class in 0..model.class_count {
    state.columns.row((viewer.team(), id, class, model.uploaded_count())) is not none
  }

  claim every key: (Text, Text, Int, Int) {
    identical(state.columns.row(key), (old state).columns.row(key))
      or (key.0 == viewer.team()
        and key.1 == id
        and 0 <= key.2 < model.class_count
        and key.3 == model.uploaded_count()
        and (old state).columns.row(key) is none
        and state.columns.row(key) is some(added)
        and added.owner == viewer.team()
        and viewer.open(added).observations.size == size)
  }

  for class, column in columns {
    state.columns.insert((viewer.team(), id, class, model.uploaded_count()), viewer.own(column))
  }
}

// The column has each sample once, with its score for the class, and positive if that's its label.
spec fn is_column_of(column: Column, samples: [Sample], class: Int) -> Bool {
  column.observations.size == samples.size and every at, sample in samples {
    sample.scores.get(class) is some(number)
      and column.observations[at].score == score.from_number(number)
      and column.observations[at].is_positive == (sample.label == class)
  }
}

// Checks the samples, and returns them as each class sees them against the rest.
fn to_columns(samples: [Sample], class_count: Size) -> List<Column> {
  claim succeeds
    == (samples.size * class_count <= 250_000 and every sample in samples {
      0 <= sample.label < class_count and sample.scores.size == class_count
    })

  claim if succeeds {
    result.size == class_count
      and every class, column in result { is_column_of(column, samples, class) }
  }

  vectors.check_count(samples.size, class_count)
  var columns = List.filled(class_count, Column { observations: [] })
  for at, sample in samples {
    if not (0 <= sample.label < class_count) {
      fail error.bad_request(
        "the label of sample {at} must be 0 to {class_count - 1}",
        code: "bad_label",
      )
    }

    for class, own_score in vectors.read(sample.scores, at, class_count) {
      columns[class].observations.push(Observation {
        score: own_score,
        is_positive: class == sample.label,
      })
    }
  }

  columns
}

const batches_per_page = 1_000

data Page is http.Query { after: Text? }
data BatchView is Json { batch: Int, samples: Int }
data BatchList is Json { batches: List<BatchView> }

fn list(caller: SignedIn<Text>, request: Request, id: Str, page: Page) -> BatchList {
  after = whole_number.read("after", page.after else "0")
  database.read(request, state => {
    viewer = access.viewer_for(caller)
    _ = viewer.model(state, id)  // A deleted model may still have columns.

    // Each batch has one column of class 0.
    rows = state.columns.all().under((viewer.team(), id, 0)).from((viewer.team(), id, 0, after))
    BatchList {
      batches: rows.limit(batches_per_page).map(row => BatchView {
        batch: row.key().3 + 1,
        samples: row.read(stored => viewer.open(stored).observations.size),
      }),
    }
  })
}

fn withdraw(caller: SignedIn<Text>, request: Request, id: Str, batch: Str) -> Response {
  named = whole_number.parse(batch)
  database.write(request, caller, (state, tx) => {
    viewer = access.writer_for(tx)
    var model = viewer.model(state, id)
    number = named else fail no_batch()
    if number < 1 { fail no_batch() }
    size = column_size(state, viewer, id, 0, number - 1) else fail no_batch()
    refits.hurry_if_fitting(edit tx, model)
    refits.edit_with_job(edit tx, id, edit model, it => it.withdraw_batch(size))

    // These two are saved together, but the proof of the store's rules is only found in this order.
    state.models.put(viewer.key(id), viewer.own(model))
    remove_columns(edit state, viewer, id, model.class_count, number - 1, size)
    http.empty(204)
  })
}

fn no_batch() -> error.Error {
  error.new(404, "this model has no such batch", code: "no_batch")
}

fn column_size(state: State, viewer: Viewer, id: Str, class: Int, first: Int) -> Size? {
  state.columns.read(
    (viewer.team(), id, class, first),
    stored => viewer.open(stored).observations.size,
  )
}

// A batch is no larger than a step of cleanup.stet, so all of it goes at once.
fn remove_columns(
  edit state: State,
  viewer: Viewer,
  id: Str,
  class_count: Size,
  first: Int,
  size: Size,
) {
  require class_count >= 1
  claim every key: (Text, Text, Int, Int) {
    if key.0 == viewer.team() and key.1 == id and 0 <= key.2 < class_count and key.3 == first {
      state.columns.row(key) is none
        and (old state).columns.row(key) is some(removed)
        and removed.owner == viewer.team()
        and viewer.open(removed).observations.size == size
    } else {
      identical(state.columns.row(key), (old state).columns.row(key))
    }
  }

  claim state.columns.count_in(:under((viewer.team(), id, 0)))
    == (old state).columns.count_in(:under((viewer.team(), id, 0))) - 1

  for class in 0..class_count {
    invariant state.columns.count_in(:under((viewer.team(), id, 0)))
      == (old state).columns.count_in(:under((viewer.team(), id, 0))) - min(class, 1)

    if column_size(state, viewer, id, class, first) != size { panic("each class has each sample") }
    state.columns.remove((viewer.team(), id, class, first))
  }
}
