// How a student's scores become a term mark, and which of them are dropped.
import ../share/limits { max_drops }

pub type Drops = Int where 0 <= it <= max_drops, "A class can drop up to 3 quizzes."
pub type Percent = Decimal(1)

// A student's score in a quiz that counts for them.
pub data Score { points: Int, out_of: Int } where out_of > 0

// `percent` is none if nothing counts.
pub data TermMark { points: Int, out_of: Int, percent: Percent? }

// `scores` has one for each quiz, oldest first, which is none if that quiz doesn't count. This
// returns whether each is dropped.
//
// The best to drop needn't be the lowest scores, since a long quiz weighs more than a short one,
// and there can be too many choices to try them all. So this starts from the oldest, and swaps a
// dropped quiz for a kept one until no swap helps.
pub fn choose_drops(scores: [Score?], drops: Drops) -> List<Bool> {
  var is_dropped = drop_oldest(scores, drops)
  loop {
    total = add_up(scores, is_dropped)
    counting = List.filled_by(scores.size, i => i).filter(i => scores[i] is not none)

    // Of two that pull alike, the older is the weaker.
    strongest = counting.filter(i => is_dropped[i]).max_by(i => (pull(scores[i], total), i))
      else return is_dropped
    weakest = counting.filter(i => not is_dropped[i]).min_by(i => (pull(scores[i], total), i))
      else panic("one is always kept")
    if (pull(scores[strongest], total), strongest) < (pull(scores[weakest], total), weakest) {
      return is_dropped
    }

    is_dropped[strongest] = false
    is_dropped[weakest] = true
  }
}

fn drop_oldest(scores: [Score?], drops: Drops) -> List<Bool> {
  var left = min(drops, scores.count(it => it is not none) - 1), is_dropped = List<Bool>()
  for score in scores {
    goes = left > 0 and score is not none
    is_dropped.push(goes)
    if goes { left -= 1 }
  }

  is_dropped
}

// How far a score is above what the mark would give on its quiz, times the mark's "out of". So a
// swap raises the mark just when it brings in a stronger pull than it takes out.
fn pull(score: Score?, total: TermMark) -> Int {
  Score { points, out_of } = score else return 0
  points * total.out_of - total.points * out_of
}

pub fn add_up(scores: [Score?], is_dropped: [Bool]) -> TermMark {
  var points = 0, out_of = 0
  for i, score in scores {
    if score is some(kept) and not is_dropped[i] {
      points += kept.points
      out_of += kept.out_of
    }
  }

  TermMark { points, out_of, percent: if out_of > 0 { percentage(points, out_of) } else { none } }
}

// Halves are rounded away from zero.
fn percentage(points: Int, out_of: Int) -> Percent {
  require out_of > 0

  tenths = (points.abs() * 2000 + out_of) / (2 * out_of)
  Percent.units(if points < 0 { -tenths } else { tenths })
}
