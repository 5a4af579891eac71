// Calibrating one score vector.
import json { Json }
import ./isotonic { IsotonicMap }
import ./millionths { Millionths, one }
import ./renormalize { renormalize }
import ./score { Score }

// `raw` has each class's value from its own map. Clients are sent this as it is.
pub type Calibrated {
  pub readonly probabilities: List<Millionths>,
  pub readonly raw: List<Millionths>,
}
  claim @probabilities.sum() == 1_000_000

pub Calibrated is Json

pub fn calibrate(maps: [IsotonicMap], floor: Millionths, scores: [Score]) -> Calibrated {
  require scores.size == maps.size, not maps.is_empty(), floor * maps.size <= one
  claim result.raw.size == maps.size
  claim every class, map in maps { result.raw[class] == map.value_at(scores[class]) }
  claim result.probabilities == renormalize(result.raw, floor)
  claim every probability in result.probabilities { probability >= floor }

  raw = List<Millionths>.filled_by(maps.size, class => maps[class].value_at(scores[class]))
  Calibrated { probabilities: renormalize(raw, floor), raw }
}
