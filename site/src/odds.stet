// When each level of confidence is worth choosing, given a quiz's points.
import /share/scoring { Confidence, Points, Stake, Tally }

// A range of chances of being right, in whole percent, that includes both ends.
pub data Band { low: Int, high: Int }

// The chances at which this level earns the most on average, or none if it never does. A `level` of
// none stands for leaving the question blank.
pub fn best_band(points: Points, level: Confidence?) -> Band? {
  // A tie goes to an option that sometimes wins outright, and then to the more cautious level.
  preferred = options.sorted_by(option => not can_win(points, option))
  var band: Band? = none
  for percent in 0..=100 {
    if preferred.max_by(option => per_hundred(stake_of(points, option), percent)) == some(level) {
      band = Band { low: band?.low else percent, high: percent }
    }
  }

  band
}

// The last one is a blank.
const options: List<Confidence?> = [:guessing, :fairly_sure, :certain, none]

fn stake_of(points: Points, option: Confidence?) -> Stake {
  if option is some(level) { points.stake(level) } else { Stake { gain: 0, loss: 0 } }
}

// Whether it ever earns more than every option whose points are different.
fn can_win(points: Points, option: Confidence?) -> Bool {
  stake = stake_of(points, option)
  rivals = options.map(it => stake_of(points, it)).filter(it => it != stake)
  for percent in 0..=100 {
    if rivals.all(rival => per_hundred(rival, percent) < per_hundred(stake, percent)) {
      return true
    }
  }

  false
}

// What a hundred answers earn if `percent` of them are right.
fn per_hundred(stake: Stake, percent: Int) -> Int { earned(stake, percent, 100 - percent) }

fn earned(stake: Stake, right: Int, wrong: Int) -> Int { stake.gain * right - stake.loss * wrong }

pub type Verdict = too_sure | well_judged | too_modest

// One or two answers say more about luck than about judgment.
const enough_to_judge = 3

// What a chart says of the answers at one level.
pub fn verdict(points: Points, tally: Tally) -> Verdict? {
  // Nobody can be bolder than certain.
  claim tally.confidence is not :certain or result != :too_modest

  (band, percent) = (try best_band(points, tally.confidence), try tally.percent_right())

  // If a level always pays best, choosing it shows nothing about judgment.
  if tally.total() < enough_to_judge or (band.low == 0 and band.high == 100) { return none }

  // The percentage and the band are rounded, so the best level can be just outside its band.
  if band.low <= percent <= band.high or has_earned_most(points, tally) { return :well_judged }
  if percent < band.low { :too_sure } else { :too_modest }
}

fn has_earned_most(points: Points, tally: Tally) -> Bool {
  own = earned(points.stake(tally.confidence), tally.right, tally.wrong)
  options.all(option => earned(stake_of(points, option), tally.right, tally.wrong) <= own)
}
