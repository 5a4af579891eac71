// The routes for a model's kept fits, and for pinning one.
import json { Json }
import server/http { Request, Response, SignedIn }
import server/verbs { Verbs }
import ./access
import ./kept_fits
import ./state { database }
import ./views
import ./whole_number

pub fn add_routes(edit router: http.Router<Text>) {
  router.read("GET /models/:id/fits", list)
  router.write("PUT /models/:id/pin", pin)
  router.write("DELETE /models/:id/pin", unpin)
}

data FitView is Json { fit: Int, samples: Int, floor: Int }
data FitList is Json { fits: List<FitView> }

fn list(caller: SignedIn<Text>, request: Request, id: Str) -> FitList {
  database.read(request, state => {
    viewer = access.viewer_for(caller)
    FitList {
      fits: viewer.model(state, id).fits.kept().map(number => {
        viewer.read_fit(state, id, number, fit => FitView {
          fit: number,
          samples: fit.sample_count,
          floor: fit.floor,
        })
      }),
    }
  })
}

data Pin is Json { fit: json.RawJson }

fn pin(caller: SignedIn<Text>, request: Request, id: Str, wanted: Pin) -> Response {
  number = whole_number.read("fit", wanted.fit.text())
  set_pin(caller, request, id, number)
}

fn unpin(caller: SignedIn<Text>, request: Request, id: Str) -> Response {
  set_pin(caller, request, id, none)
}

fn set_pin(caller: SignedIn<Text>, request: Request, id: Str, number: Int?) -> Response {
  views.after_change(caller, request, 200, (state, tx) => {
    kept_fits.set_pin(edit state, access.writer_for(tx), id, number)
    id
  })
}
