// Picks the best of the angles that were tried.
import ./angle { Angle }
import ./rehearsal { Reading, Trial }

pub data Recommendation { angle: Angle, reading: Reading }

spec fn beats(best: Recommendation, trials: [Trial]) -> Bool {
  every trial in trials {
    if trial.reading is some(other) { best.reading.unwanted < other.unwanted }
  }
}

// Of angles that tie, it takes the first.
pub fn recommend(trials: [Trial]) -> Recommendation? {
  claim (result is none) == every trial in trials { trial.reading is none }
  claim if result is some(best) {
    any at, trial in trials {
      trial.angle == best.angle and trial.reading == best.reading and beats(best, trials[..at])
    }
  }

  claim if result is some(best) {
    every trial in trials {
      if trial.reading is some(other) { best.reading.unwanted <= other.unwanted }
    }
  }

  var best: Recommendation? = none
  for trial in trials {
    reading = trial.reading else continue
    if best is some(earlier) and earlier.reading.unwanted <= reading.unwanted { continue }
    best = Recommendation { angle: trial.angle, reading }
  }

  best
}
