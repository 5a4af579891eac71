// The routes for a model's kept fits.
import json { Json }
import server/http { Request, SignedIn }
import server/verbs { Verbs }
import ./access
import ./state { database }

pub fn add_routes(edit router: http.Router<Text>) { router.read("GET /models/:id/fits", list) }

data FitView is Json { fit: Int, samples: Int }
data FitList is Json { fits: List<FitView> }

fn list(caller: SignedIn<Text>, request: Request, id: Str) -> FitList {
  database.read(request, state => {
    viewer = access.viewer_for(caller)
    FitList {
      fits: viewer.model(state, id).fits.kept().map(number => {
        viewer.read_fit(state, id, number, fit => FitView {
          fit: number,
          samples: fit.sample_count,
        })
      }),
    }
  })
}
