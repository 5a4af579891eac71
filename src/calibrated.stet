// Calibrating one score vector.
import json { Json }
import ./isotonic { IsotonicMap }
import ./millionths { Millionths }
import ./renormalize { renormalize }
import ./score { Score }

// `raw` has each class's value from its own map. Clients are sent this as it is.
pub type Calibrated {
  pub readonly probabilities: List<Millionths>,
  pub readonly raw: List<Millionths>,
}
  claim @probabilities.sum() == 1_000_000

pub Calibrated is Json

pub fn calibrate(maps: [IsotonicMap], scores: [Score]) -> Calibrated {
  require scores.size == maps.size, not maps.is_empty()
  claim result.raw.size == maps.size
  claim every class, map in maps { result.raw[class] == map.value_at(scores[class]) }
  claim result.probabilities == renormalize(result.raw)

  raw = List<Millionths>.filled_by(maps.size, class => maps[class].value_at(scores[class]))
  Calibrated { probabilities: renormalize(raw), raw }
}
