// How a student's scores become a term mark, and which of them are dropped.
part proofs/term_marks

import ../share/limits { max_drops }

pub type Drops = Int where 0 <= it <= max_drops, "A class can drop up to 3 quizzes."
pub type Percent = Decimal(1)

// A student's score in a quiz that counts for them.
pub data Score { points: Int, out_of: Int, is_never_dropped: Bool } where out_of > 0

// `percent` is none if nothing counts.
pub data TermMark { points: Int, out_of: Int, percent: Percent? }

// `scores` has one for each quiz, oldest first, which is none if that quiz doesn't count. This
// returns whether each is dropped.
//
// The best to drop needn't be the lowest scores, since a long quiz weighs more than a short one,
// and there can be too many choices to try them all. So this drops, restores or swaps one quiz at a
// time, until none of those helps.
//
// Beside a poor score that's never dropped, all the others may be above the mark. Those stay, even
// if there are drops to spare, since dropping more must never lower a mark.
pub fn choose_drops(scores: [Score?], drops: Drops) -> List<Bool> {
  claim are_best_drops(scores, drops, result)

  most = min(drops, scores.count(it => it is not none) - 1)
  droppable = List.filled_by(scores.size, i => i).filter(i => scores[i]?.is_never_dropped == false)
  var is_dropped = List.filled(scores.size, false)
  loop {
    invariant may_drop(scores, drops, is_dropped)

    // Of two that pull alike, the older is the weaker.
    total = add_up(scores, is_dropped)
    strongest = droppable.filter(i => is_dropped[i]).max_by(i => (pull(scores[i], total), i))
    weakest = droppable.filter(i => not is_dropped[i]).min_by(i => (pull(scores[i], total), i))
    if strongest is some(gone) and pull(scores[gone], total) > 0 {
      is_dropped[gone] = false
    } else if weakest is some(kept)
        and pull(scores[kept], total) <= 0
        and is_dropped.count(it => it) < most {
      is_dropped[kept] = true
    } else if (strongest, weakest) is (some(gone), some(kept))
        and (pull(scores[kept], total), kept) < (pull(scores[gone], total), gone) {
      is_dropped[gone] = false
      is_dropped[kept] = true
    } else {
      spec line = if weakest is some(kept) { pull_of(scores[kept], total) } else { 1 }
      proof if line > 0 {
        best_if_rest_are_above(scores, drops, is_dropped, total)
      } else {
        best_if_all_used(scores, drops, is_dropped, total, line)
      }

      return is_dropped
    }
  }
}

// How far a score is above what the mark would give on its quiz, times the mark's "out of". So a
// change raises the mark just when it brings in more pull than it takes out.
fn pull(score: Score?, total: TermMark) -> Int {
  claim result == pull_of(score, total)

  Score { points, out_of, .. } = score else return 0
  points * total.out_of - total.points * out_of
}

pub fn add_up(scores: [Score?], is_dropped: [Bool]) -> TermMark {
  require is_dropped.size == scores.size
  claim adds_up(result, scores, is_dropped)

  var points = 0, out_of = 0
  for i, score in scores {
    if score is some(kept) and not is_dropped[i] {
      points += kept.points
      out_of += kept.out_of
    }
  }

  TermMark { points, out_of, percent: if out_of > 0 { percentage(points, out_of) } else { none } }
}

// Halves are rounded away from zero.
fn percentage(points: Int, out_of: Int) -> Percent {
  require out_of > 0
  claim is_rounded(result.units, points, out_of)

  tenths = (points.abs() * 2000 + out_of) / (2 * out_of)
  Percent.units(if points < 0 { -tenths } else { tenths })
}

// ## The rules, for claims

pub spec fn is_term_mark(
  mark: TermMark,
  scores: [Score?],
  drops: Drops,
  is_dropped: [Bool],
) -> Bool {
  are_best_drops(scores, drops, is_dropped) and adds_up(mark, scores, is_dropped)
}

spec fn adds_up(mark: TermMark, scores: [Score?], is_dropped: [Bool]) -> Bool {
  mark.points == kept_points(scores, is_dropped)
    and mark.out_of == kept_out_of(scores, is_dropped)
    and match mark.percent {
      some(percent) => mark.out_of > 0 and is_rounded(percent.units, mark.points, mark.out_of)
      none => mark.out_of == 0
    }
}

// It's within half a tenth, and a half goes away from zero.
spec fn is_rounded(tenths: Int, points: Int, out_of: Int) -> Bool {
  (low, high) = ((2 * tenths - 1) * out_of, (2 * tenths + 1) * out_of)
  if points >= 0 { low <= 2000 * points < high } else { low < 2000 * points <= high }
}

spec fn are_best_drops(scores: [Score?], drops: Drops, is_dropped: [Bool]) -> Bool {
  may_drop(scores, drops, is_dropped)
    and none_is_higher(scores, drops, is_dropped)
    and more_is_lower(scores, drops, is_dropped)
    and no_older_ties(scores, is_dropped)
}

// No other choice leaves a higher mark, before rounding.
spec fn none_is_higher(scores: [Score?], drops: Drops, is_dropped: [Bool]) -> Bool {
  every other: List<Bool> {
    if may_drop(scores, drops, other) {
      kept_points(scores, other) * kept_out_of(scores, is_dropped)
        <= kept_points(scores, is_dropped) * kept_out_of(scores, other)
    }
  }
}

// So a student only loses fewer quizzes than they may if losing more would lower their mark.
spec fn more_is_lower(scores: [Score?], drops: Drops, is_dropped: [Bool]) -> Bool {
  every other: List<Bool> {
    if may_drop(scores, drops, other) and other.count(it => it) > is_dropped.count(it => it) {
      kept_points(scores, other) * kept_out_of(scores, is_dropped)
        < kept_points(scores, is_dropped) * kept_out_of(scores, other)
    }
  }
}

// Dropping an older quiz in place of one that was dropped would leave a lower mark.
spec fn no_older_ties(scores: [Score?], is_dropped: [Bool]) -> Bool {
  (points, out_of) = (kept_points(scores, is_dropped), kept_out_of(scores, is_dropped))
  every newer in 0..scores.size {
    every older in 0..newer {
      if is_dropped[newer]
          and not is_dropped[older]
          and scores[newer] is some(gone)
          and scores[older] is some(kept)
          and not kept.is_never_dropped {
        (points - kept.points + gone.points) * out_of
          < points * (out_of - kept.out_of + gone.out_of)
      }
    }
  }
}

// Up to that many of the droppable quizzes are dropped, and one that counts is kept.
spec fn may_drop(scores: [Score?], drops: Drops, is_dropped: [Bool]) -> Bool {
  is_dropped.size == scores.size
    and (every i, score in scores { is_droppable(score) or not is_dropped[i] })
    and is_dropped.count(it => it) <= most_drops(scores, drops)
}

spec fn is_droppable(score: Score?) -> Bool {
  score is some(counted) and not counted.is_never_dropped
}

spec fn most_drops(scores: [Score?], drops: Drops) -> Int {
  max(0, min(drops, scores.count(it => it is not none) - 1))
}

spec fn kept_points(scores: [Score?], is_dropped: [Bool]) -> Int {
  points_to(scores, is_dropped, scores.size)
}

spec fn kept_out_of(scores: [Score?], is_dropped: [Bool]) -> Int {
  out_of_to(scores, is_dropped, scores.size)
}

// These two are over the first `n` quizzes.
spec fn points_to(scores: [Score?], is_dropped: [Bool], n: Int) -> Int {
  range_list(0, n).sum(i => if is_dropped[i] { 0 } else { scores[i]?.points else 0 })
}

spec fn out_of_to(scores: [Score?], is_dropped: [Bool], n: Int) -> Int {
  range_list(0, n).sum(i => if is_dropped[i] { 0 } else { scores[i]?.out_of else 0 })
}
