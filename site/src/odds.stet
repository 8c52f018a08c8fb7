// When each level of confidence is worth choosing, given a quiz's points.
import /share/scoring { Confidence, Points, Stake, Tally }

// A range of chances of being right, in whole percent, that includes both ends.
pub data Band { low: Int, high: Int }

// The chances at which this level earns the most on average, or none if it never does. A `level` of
// none stands for leaving the question blank.
pub fn best_band(points: Points, level: Confidence?) -> Band? {
  claim if result is some(band) {
    0 <= band.high <= 100 and pays_most(points, level, band.high)
  }

  claim (result?.high == 100) == (best_at(points, by_preference(points), 100) == level)

  preferred = by_preference(points)
  var band: Band? = none
  for percent in 0..=100 {
    invariant if band is some(so_far) {
      0 <= so_far.high < percent and pays_most(points, level, so_far.high)
    }

    invariant percent == 0
      or (band?.high == percent - 1) == (best_at(points, preferred, percent - 1) == level)

    if best_at(points, preferred, percent) == level {
      band = Band { low: band?.low else percent, high: percent }
    }
  }

  band
}

// Whether a more confident level pays best at lower chances than a less confident one.
pub fn is_out_of_order(points: Points) -> Bool {
  is_below(points, :fairly_sure, :guessing)
    or is_below(points, :certain, :guessing)
    or is_below(points, :certain, :fairly_sure)
}

// A level that never pays best is neither below another nor above it.
fn is_below(points: Points, level: Confidence, other: Confidence) -> Bool {
  best_band(points, level) is some(lower)
    and best_band(points, other) is some(upper)
    and lower.high < upper.high
}

// A tie goes to an option that sometimes wins outright, and then to the more cautious level.
fn by_preference(points: Points) -> List<Confidence?> {
  claim every option: Confidence? { result.has(option) }

  options.sorted_by(option => not can_win(points, option))
}

fn best_at(points: Points, preferred: [Confidence?], percent: Int) -> Confidence? {
  claim if every option: Confidence? { preferred.has(option) } {
    pays_most(points, result, percent)
  }

  preferred.max_by(option => per_hundred(stake_of(points, option), percent))
    else panic("there are options")
}

spec fn pays_most(points: Points, option: Confidence?, percent: Int) -> Bool {
  every other: Confidence? {
    per_hundred(stake_of(points, other), percent) <= per_hundred(stake_of(points, option), percent)
  }
}

// The last one is a blank.
const options: List<Confidence?> = [:guessing, :fairly_sure, :certain, none]

fn stake_of(points: Points, option: Confidence?) -> Stake {
  if option is some(level) { points.stake(level) } else { Stake { gain: 0, loss: 0 } }
}

// Whether it ever earns more than every option whose points are different.
fn can_win(points: Points, option: Confidence?) -> Bool {
  stake = stake_of(points, option)
  rivals = options.map(it => stake_of(points, it)).filter(it => it != stake)
  for percent in 0..=100 {
    if rivals.all(rival => per_hundred(rival, percent) < per_hundred(stake, percent)) {
      return true
    }
  }

  false
}

// What a hundred answers earn if `percent` of them are right.
fn per_hundred(stake: Stake, percent: Int) -> Int { earned(stake, percent, 100 - percent) }

fn earned(stake: Stake, right: Int, wrong: Int) -> Int { stake.gain * right - stake.loss * wrong }

pub type Verdict = too_sure | well_judged | too_modest

// One or two answers say more about luck than about judgment.
const enough_to_judge = 3

// What a chart says of the answers at one level.
pub fn verdict(points: Points, tally: Tally) -> Verdict? {
  // Nobody can be bolder than certain.
  claim tally.confidence is not :certain or result != :too_modest

  // Too sure and too modest would point the wrong way.
  if is_out_of_order(points) { return none }
  (band, percent) = (try best_band(points, tally.confidence), try tally.percent_right())

  // If a level always pays best, choosing it shows nothing about judgment.
  if tally.total() < enough_to_judge or (band.low == 0 and band.high == 100) { return none }

  // The percentage and the band are rounded, so the best level can be just outside its band.
  if band.low <= percent <= band.high or has_earned_most(points, tally) { return :well_judged }
  proof certain_reaches_the_top(points)
  if percent < band.low { :too_sure } else { :too_modest }
}

fn has_earned_most(points: Points, tally: Tally) -> Bool {
  own = earned(points.stake(tally.confidence), tally.right, tally.wrong)
  options.all(option => earned(stake_of(points, option), tally.right, tally.wrong) <= own)
}

// Whatever pays best at 100% would otherwise be above it, unless that's a blank and nothing gains.
proof fn certain_reaches_the_top(points: Points) {
  require not is_out_of_order(points)
  claim if best_band(points, :certain) is some(band) {
    band.high == 100
      or (points.certain.loss == 0 and every level: Confidence { points.stake(level).gain == 0 })
  }

  spec top = best_at(points, by_preference(points), 100)
  prove best_band(points, top)?.high == 100
}
