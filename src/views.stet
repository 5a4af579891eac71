// Showing a team's models. Which of them are failing can't be looked up inside a read or a change
// of the store, so each function here begins its own, and looks that up first.
import json { Json }
import server/http { Request, Response, SignedIn }
import server/saved_state
import ./access { Viewer }
import ./failures { Failures }
import ./model { Model, Status }
import ./state { State, database }

// Responses have their own type, so that a field added to the stored Model isn't sent by accident.
pub data ModelView {
  id: Text,
  name: Text,
  classes: Int,
  samples: Int,
  fitted_samples: Int,
  status: Status,
  failing: Bool,
  fit: Int?,
  latest_fit: Int?,
  pinned: Bool,
  floor: Int,
  fit_floor: Int?,
}

pub ModelView is Json { writes_null = true }

pub fn one(caller: SignedIn<Text>, request: Request, id: Str) -> ModelView {
  presenter = Presenter(caller)
  database.read(request, state => presenter.look_up(state, id))
}

pub fn all(caller: SignedIn<Text>, request: Request) -> List<ModelView> {
  presenter = Presenter(caller)
  database.read(request, state => {
    rows = state.models.all().under(presenter.viewer.team())
    rows.map(row => presenter.view(state, row.key().1, presenter.viewer.open(row.value())))
  })
}

// Makes a route's change, which returns a model's id, and replies with that model as it's left.
pub inline fn after_change(
  caller: SignedIn<Text>,
  request: Request,
  status: http.Success,
  change: saved_state.Edit<State, Text>,
) -> Response {
  presenter = Presenter(caller)
  database.write(request, caller, (state, tx) => {
    id = change(edit state, edit tx)
    http.json_of(status, presenter.look_up(state, id))
  })
}

// Makes the views of one team's models, for one request.
type Presenter { viewer: Viewer, failed: Failures }

fn Presenter.new(caller: SignedIn<Text>) -> Presenter {
  viewer = access.viewer_for(caller)
  Presenter { viewer, failed: failures.of_team(viewer) }
}

fn Presenter.look_up(self, state: State, id: Str) -> ModelView {
  @view(state, id, @viewer.model(state, id))
}

// This is handed the model so that a list, which has each one already, doesn't look it up again.
fn Presenter.view(self, state: State, id: Str, model: Model) -> ModelView {
  ModelView {
    id,
    name: model.name,
    classes: model.class_count,
    samples: model.sample_count,
    fitted_samples: model.fitted_count,
    status: model.status(),
    failing: @failed.has(id, model),
    fit: model.fits.in_use(),
    latest_fit: if model.fits.latest == 0 { none } else { model.fits.latest },
    pinned: model.fits.is_pinned,
    floor: model.floor,
    fit_floor: @viewer.floor_in_use(state, id),
  }
}
