// The routes that use a model's latest fit.
import json { Json }
import server/http { Request, Response, SignedIn }
import server/sheets
import server/verbs { Verbs }
import ./access
import ./calibrated { Calibrated }
import ./state { database }
import ./vectors { Number }

pub fn add_routes(edit router: http.Router<Text>) {
  router.read("POST /models/:id/calibrate", calibrate)
  router.read("GET /models/:id/reliability.csv", download_reliability)
}

data Query is Json { vectors: List<List<Number>> }

// `fitted_samples` says which fit gave these results.
data Answer is Json { fitted_samples: Int, results: List<Calibrated> }

fn calibrate(caller: SignedIn<Text>, request: Request, id: Str, query: Query) -> Answer {
  database.read(request, state => access.viewer_for(caller).read_fit(state, id, none, fit => {
    vectors.check_count(query.vectors.size, fit.maps.size)
    var results = List<Calibrated>()
    for at, numbers in query.vectors {
      results.push(calibrated.calibrate(fit.maps, vectors.read(numbers, at, fit.maps.size)))
    }

    Answer { fitted_samples: fit.sample_count, results }
  }))
}

fn download_reliability(caller: SignedIn<Text>, request: Request, id: Str) -> Response {
  (bins, sample_count) = database.read(request, state => {
    access.viewer_for(caller).read_fit(state, id, none, fit => (fit.reliability, fit.sample_count))
  })

  sheets.download("reliability.csv", bins.to_sheet()).header("x-fitted-samples", "{sample_count}")
}
