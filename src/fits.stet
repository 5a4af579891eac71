// The routes for a model's kept fits, and for pinning one.
import json { Json }
import server/http { Request, Response, SignedIn }
import server/verbs { Verbs }
import ./access
import ./failures
import ./kept_fits
import ./models
import ./state { database }
import ./whole_number

pub fn add_routes(edit router: http.Router<Text>) {
  router.read("GET /models/:id/fits", list)
  router.write("PUT /models/:id/pin", pin)
  router.write("DELETE /models/:id/pin", unpin)
}

data FitView is Json { fit: Int, samples: Int, floor: Int }
data FitList is Json { fits: List<FitView> }

fn list(caller: SignedIn<Text>, request: Request, id: Str) -> FitList {
  database.read(request, state => {
    viewer = access.viewer_for(caller)
    FitList {
      fits: viewer.model(state, id).fits.kept().map(number => {
        viewer.read_fit(state, id, number, fit => FitView {
          fit: number,
          samples: fit.sample_count,
          floor: fit.floor,
        })
      }),
    }
  })
}

data Pin is Json { fit: json.RawJson }

fn pin(caller: SignedIn<Text>, request: Request, id: Str, wanted: Pin) -> Response {
  number = whole_number.read("fit", wanted.fit.text())
  failed = failures.of_team(access.viewer_for(caller))
  database.write(request, caller, (state, tx) => {
    viewer = access.writer_for(tx)
    var model = viewer.model(state, id)
    was = model.fits
    if not model.fits.pin(number) { fail access.no_fit() }
    kept_fits.follow_pin(edit state, viewer, id, was, model.fits)
    state.models.put(viewer.key(id), viewer.own(model))
    http.json_of(200, models.view(state, viewer, id, model, failed))
  })
}

fn unpin(caller: SignedIn<Text>, request: Request, id: Str) -> Response {
  failed = failures.of_team(access.viewer_for(caller))
  database.write(request, caller, (state, tx) => {
    viewer = access.writer_for(tx)
    var model = viewer.model(state, id)
    was = model.fits
    model.fits.unpin()
    kept_fits.follow_pin(edit state, viewer, id, was, model.fits)
    state.models.put(viewer.key(id), viewer.own(model))
    http.json_of(200, models.view(state, viewer, id, model, failed))
  })
}
