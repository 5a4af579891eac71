// The routes for a team's models.
import error
import json { Json }
import server/http { Accepted, Created, Reply, Request, Response, SignedIn }
import server/verbs { Verbs }
import ./access { Viewer }
import ./failures { Failures }
import ./model { ClassCount, Model, ModelName, Status }
import ./refits
import ./state { State, database }

pub fn add_routes(edit router: http.Router<Text>) {
  router.write("POST /models", create)
  router.read("GET /models", list)
  router.read("GET /models/:id", show)
  router.write("DELETE /models/:id", delete)
  router.write("POST /models/:id/refit", refit)
  router.write("PUT /models/:id/floor", set_floor)
}

// Responses have their own type, so that a field added to the stored Model isn't sent by accident.
pub data ModelView {
  id: Text,
  name: Text,
  classes: Int,
  samples: Int,
  fitted_samples: Int,
  status: Status,
  failing: Bool,
  fit: Int?,
  latest_fit: Int?,
  pinned: Bool,
  floor: Int,
  fit_floor: Int?,
}

pub ModelView is Json { writes_null = true }

pub fn view(state: State, viewer: Viewer, id: Str, model: Model, failed: Failures) -> ModelView {
  ModelView {
    id,
    name: model.name,
    classes: model.class_count,
    samples: model.sample_count,
    fitted_samples: model.fitted_count,
    status: model.status(),
    failing: failed.has(id, model),
    fit: model.fits.in_use(),
    latest_fit: if model.fits.latest == 0 { none } else { model.fits.latest },
    pinned: model.fits.is_pinned,
    floor: model.floor,
    fit_floor: viewer.floor_in_use(state, id),
  }
}

data NewModel is Json { name: ModelName, classes: ClassCount }

fn create(caller: SignedIn<Text>, request: Request, new: NewModel) -> Response {
  failed = failures.of_team(access.viewer_for(caller))
  database.write(request, caller, (state, tx) => {
    viewer = access.writer_for(tx)
    id = tx.new_id()
    if state.deleted_models.has(viewer.key(id)) { panic("a new id has never been used") }
    model = Model { name: new.name, class_count: new.classes }
    state.models.insert(viewer.key(id), viewer.own(model))
    Created(view(state, viewer, id, model, failed)).respond()
  })
}

data ModelList is Json { models: List<ModelView> }

fn list(caller: SignedIn<Text>, request: Request) -> ModelList {
  failed = failures.of_team(access.viewer_for(caller))
  database.read(request, state => {
    viewer = access.viewer_for(caller)
    rows = state.models.all().under(viewer.team())
    ModelList {
      models: rows.map(row => view(state, viewer, row.key().1, viewer.open(row.value()), failed)),
    }
  })
}

fn show(caller: SignedIn<Text>, request: Request, id: Str) -> ModelView {
  failed = failures.of_team(access.viewer_for(caller))
  database.read(request, state => {
    viewer = access.viewer_for(caller)
    view(state, viewer, id, viewer.model(state, id), failed)
  })
}

fn delete(caller: SignedIn<Text>, request: Request, id: Str) -> Response {
  database.write(request, caller, (state, tx) => {
    viewer = access.writer_for(tx)
    _ = viewer.model(state, id)  // This fails unless the team has such a model.
    state.remove_model(viewer.key(id), tx.now)
    http.empty(204)
  })
}

fn refit(caller: SignedIn<Text>, request: Request, id: Str) -> Response {
  failed = failures.of_team(access.viewer_for(caller))
  database.write(request, caller, (state, tx) => {
    viewer = access.writer_for(tx)
    var model = viewer.model(state, id)
    if model.sample_count == 0 {
      fail error.conflict("this model has no samples", code: "no_samples")
    }

    refits.hurry_if_fitting(edit tx, model)
    refits.edit_with_job(edit tx, id, edit model, it => it.request_fit())
    state.models.put(viewer.key(id), viewer.own(model))
    Accepted(view(state, viewer, id, model, failed)).respond()
  })
}

data NewFloor is Json { floor: Int }

fn set_floor(caller: SignedIn<Text>, request: Request, id: Str, new: NewFloor) -> Response {
  failed = failures.of_team(access.viewer_for(caller))
  database.write(request, caller, (state, tx) => {
    viewer = access.writer_for(tx)
    var model = viewer.model(state, id)
    refits.edit_with_job(edit tx, id, edit model, it => it.set_floor(new.floor))
    state.models.put(viewer.key(id), viewer.own(model))
    http.json_of(200, view(state, viewer, id, model, failed))
  })
}
