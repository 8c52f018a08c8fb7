// When each level of confidence is worth choosing, given a quiz's points.
import /share/scoring { Confidence, Points, Stake }

// A range of chances of being right, in whole percent, that includes both ends.
pub data Band { low: Int, high: Int }

// The chances at which this level earns the most on average, or none if it never does.
pub fn best_band(points: Points, level: Confidence) -> Band? {
  var band: Band? = none
  for percent in 0..=100 {
    if best_level(points, percent) == level {
      band = Band { low: band?.low else percent, high: percent }
    }
  }

  band
}

// A tie goes to the more cautious level.
fn best_level(points: Points, percent: Int) -> Confidence {
  var best = Confidence.guessing
  for level in Confidence.all {
    if per_hundred(points.stake(level), percent) > per_hundred(points.stake(best), percent) {
      best = level
    }
  }

  best
}

// What a hundred answers earn if `percent` of them are right.
fn per_hundred(stake: Stake, percent: Int) -> Int {
  stake.gain * percent - stake.loss * (100 - percent)
}
