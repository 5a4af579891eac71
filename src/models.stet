// The routes for a team's models.
import error
import json { Json }
import server/http { Request, Response, SignedIn }
import server/marks
import server/saved_state { Tx }
import server/verbs { Verbs }
import ./access
import ./model { ClassCount, Model, ModelName }
import ./refits
import ./state { database }
import ./views { ModelView }

pub fn add_routes(edit router: http.Router<Text>) {
  router.write("POST /models", create)
  router.read("GET /models", list)
  router.read("GET /models/:id", show)
  router.write("DELETE /models/:id", delete)
  router.write("POST /models/:id/refit", refit)
  router.write("PUT /models/:id/floor", set_floor)
}

data NewModel is Json { name: ModelName, classes: ClassCount }

fn create(caller: SignedIn<Text>, request: Request, new: NewModel) -> Response {
  views.after_change(caller, request, 201, (state, tx) => {
    viewer = access.writer_for(tx)
    id = tx.new_id()
    if state.deleted_models.has(viewer.key(id)) { panic("a new id has never been used") }
    model = Model { name: new.name, class_count: new.classes }
    state.models.insert(viewer.key(id), viewer.own(model))
    id
  })
}

data ModelList is Json { models: List<ModelView> }

fn list(caller: SignedIn<Text>, request: Request) -> ModelList {
  ModelList { models: views.all(caller, request) }
}

fn show(caller: SignedIn<Text>, request: Request, id: Str) -> ModelView {
  views.one(caller, request, id)
}

fn delete(caller: SignedIn<Text>, request: Request, id: Str) -> Response {
  database.write(request, caller, (state, tx) => {
    viewer = access.writer_for(tx)
    _ = viewer.model(state, id)  // This fails unless the team has such a model.
    state.remove_model(viewer.key(id), tx.now)
    http.empty(204)
  })
}

// Edits one of the team's models, saves it and replies with its view.
inline fn update(
  caller: SignedIn<Text>,
  request: Request,
  id: Str,
  status: http.Success,
  change: pure fn(edit Tx, edit Model) fails error.Error allowing marks.InTx,
) -> Response {
  views.after_change(caller, request, status, (state, tx) => {
    viewer = access.writer_for(tx)
    var model = viewer.model(state, id)
    change(edit tx, edit model)
    state.models.put(viewer.key(id), viewer.own(model))
    id
  })
}

fn refit(caller: SignedIn<Text>, request: Request, id: Str) -> Response {
  update(caller, request, id, 202, (tx, model) => {
    if model.sample_count == 0 {
      fail error.conflict("this model has no samples", code: "no_samples")
    }

    refits.hurry_if_fitting(edit tx, model)
    refits.edit_with_job(edit tx, id, edit model, it => it.request_fit())
  })
}

data NewFloor is Json { floor: Int }

fn set_floor(caller: SignedIn<Text>, request: Request, id: Str, new: NewFloor) -> Response {
  update(caller, request, id, 200, (tx, model) => {
    refits.edit_with_job(edit tx, id, edit model, it => it.set_floor(new.floor))
  })
}
