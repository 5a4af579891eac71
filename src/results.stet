// The routes that use one of a model's fits.
import json { Json }
import server/http { Request, Response, SignedIn }
import server/sheets
import server/verbs { Verbs }
import ./access
import ./calibrated { Calibrated }
import ./millionths { Millionths }
import ./model { Fit }
import ./renormalize { renormalize }
import ./state { database }
import ./vectors { Number }
import ./whole_number

pub fn add_routes(edit router: http.Router<Text>) {
  router.with(vectors.large_body, group => group.read("POST /models/:id/calibrate", calibrate))
  router.read("GET /models/:id/reliability.csv", download_reliability)
}

data VectorsToCalibrate is Json { vectors: List<List<Number>>, fit: json.RawJson? }

data Answer is Json { fit: Int, fitted_samples: Int, floor: Millionths, results: List<Calibrated> }

fn calibrate(
  caller: SignedIn<Text>,
  request: Request,
  id: Str,
  body: VectorsToCalibrate,
) -> Answer {
  named = body.fit.map(sent => whole_number.read("fit", sent.text()))
  database.read(request, state => {
    access.viewer_for(caller).read_fit(state, id, named, fit => answer_from(fit, body.vectors))
  })
}

fn answer_from(fit: Fit, sent: [List<Number>]) -> Answer {
  claim if succeeds { result.fit == fit.number and result.floor == fit.floor }
  claim if succeeds {
    result.results.size == sent.size and every vector in result.results {
      vector.probabilities == renormalize(vector.raw, result.floor)
    }
  }

  claim if succeeds {
    every vector in result.results {
      every probability in vector.probabilities { probability >= result.floor }
    }
  }

  vectors.check_count(sent.size, fit.maps.size)
  var results = List<Calibrated>()
  for at, numbers in sent {
    scores = vectors.read(numbers, at, fit.maps.size)
    results.push(calibrated.calibrate(fit.maps, fit.floor, scores))
  }

  Answer { fit: fit.number, fitted_samples: fit.sample_count, floor: fit.floor, results }
}

// An empty `?fit=` is refused, so that a client's unset variable can't get it another fit.
data WhichFit { fit: Text? }
WhichFit is http.Query { null_is_none = false }

fn download_reliability(
  caller: SignedIn<Text>,
  request: Request,
  id: Str,
  which: WhichFit,
) -> Response {
  named = which.fit.map(sent => whole_number.read("fit", sent))
  (reliability, number, sample_count, floor) = database.read(request, state => {
    viewer = access.viewer_for(caller)
    viewer.read_fit(
      state,
      id,
      named,
      fit => (fit.reliability, fit.number, fit.sample_count, fit.floor),
    )
  })

  sheets.download("reliability.csv", reliability.to_sheet())
    .header("x-fit", "{number}")
    .header("x-fitted-samples", "{sample_count}")
    .header("x-floor", "{floor}")
}
