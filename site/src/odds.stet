// When each level of confidence is worth choosing, given a quiz's points.
import /share/scoring { Confidence, Points, Stake }

// A range of chances of being right, in whole percent, that includes both ends.
pub data Band { low: Int, high: Int }

// The chances at which this level earns the most on average, or none if it never does. A `level` of
// none stands for leaving the question blank.
pub fn best_band(points: Points, level: Confidence?) -> Band? {
  var band: Band? = none
  for percent in 0..=100 {
    if best_level(points, percent) == level {
      band = Band { low: band?.low else percent, high: percent }
    }
  }

  band
}

// This is none if every level would lose points. A tie goes to the more cautious level.
fn best_level(points: Points, percent: Int) -> Confidence? {
  var best: Confidence? = none, most = -1
  for level in Confidence.all {
    earned = per_hundred(points.stake(level), percent)
    if earned > most { (best, most) = (some(level), earned) }
  }

  best
}

// What a hundred answers earn if `percent` of them are right.
fn per_hundred(stake: Stake, percent: Int) -> Int {
  stake.gain * percent - stake.loss * (100 - percent)
}
