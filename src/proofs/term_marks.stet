// Why no other drops leave a higher mark, and why scoring or dropping more never lowers it.
part of term_marks

// ## The best drops

spec fn pull_of(score: Score?, mark: TermMark) -> Int {
  (score?.points else 0) * mark.out_of - mark.points * (score?.out_of else 0)
}

// The line parts the dropped quizzes' pulls from those of the kept ones that could be dropped.
spec fn is_parted(scores: [Score?], is_dropped: [Bool], mark: TermMark, line: Int) -> Bool {
  every i, score in scores {
    not is_droppable(score)
      or if is_dropped[i] { pull_of(score, mark) <= line } else { pull_of(score, mark) >= line }
  }
}

// Every drop is used, on the weakest quizzes, and none of those is above the mark.
proof fn best_if_all_used(
  scores: [Score?],
  drops: Drops,
  is_dropped: [Bool],
  mark: TermMark,
  line: Int,
) {
  require may_drop(scores, drops, is_dropped) and adds_up(mark, scores, is_dropped)
  require is_dropped.count(it => it) == most_drops(scores, drops)
  require line <= 0 and is_parted(scores, is_dropped, mark, line)
  claim none_is_higher(scores, drops, is_dropped) and more_is_lower(scores, drops, is_dropped)

  prove every other: List<Bool> {
    if may_drop(scores, drops, other) {
      kept_points(scores, other) * mark.out_of <= mark.points * kept_out_of(scores, other)
    }
  } by {
    if may_drop(scores, drops, other) {
      pulls_no_harder(scores, is_dropped, other, mark, line, scores.size)
      mul_monotonic(other.count(it => it), is_dropped.count(it => it), -line)
    }
  }
}

// Of the quizzes that could be dropped, just those above the mark are kept. A pull is a whole
// number, so that puts a line at both 0 and 1.
proof fn best_if_rest_are_above(
  scores: [Score?],
  drops: Drops,
  is_dropped: [Bool],
  mark: TermMark,
) {
  require may_drop(scores, drops, is_dropped) and adds_up(mark, scores, is_dropped)
  require is_parted(scores, is_dropped, mark, 0) and is_parted(scores, is_dropped, mark, 1)
  claim none_is_higher(scores, drops, is_dropped) and more_is_lower(scores, drops, is_dropped)

  prove every other: List<Bool> {
    if may_drop(scores, drops, other) {
      kept_points(scores, other) * mark.out_of
          + max(0, other.count(it => it) - is_dropped.count(it => it))
        <= mark.points * kept_out_of(scores, other)
    }
  } by {
    if may_drop(scores, drops, other) {
      pulls_no_harder(scores, is_dropped, other, mark, 0, scores.size)
      pulls_no_harder(scores, is_dropped, other, mark, 1, scores.size)
    }
  }
}

// This adds up the first `n` quizzes, and puts each that's dropped at the line.
proof fn pulls_no_harder(
  scores: [Score?],
  best: [Bool],
  other: [Bool],
  mark: TermMark,
  line: Int,
  n: Int,
) {
  require 0 <= n <= scores.size and best.size == other.size == scores.size
  require every i, score in scores { is_droppable(score) or (not best[i] and not other[i]) }
  require is_parted(scores, best, mark, line)

  claim points_to(scores, other, n) * mark.out_of
      - mark.points * out_of_to(scores, other, n)
      + line * other[..n].count(it => it)
    <= points_to(scores, best, n) * mark.out_of
      - mark.points * out_of_to(scores, best, n)
      + line * best[..n].count(it => it)

  if n > 0 { pulls_no_harder(scores, best, other, mark, line, n - 1) }
}

// ## What never lowers a mark

// One student's scores, and what came of them.
pub data Outcome { scores: List<Score?>, drops: Drops, is_dropped: List<Bool>, mark: TermMark }

spec fn Outcome.is_right(self) -> Bool { is_term_mark(@mark, @scores, @drops, @is_dropped) }

// This is the mark as it's shown. Neither has one unless both do.
spec fn is_no_lower(after: TermMark, before: TermMark) -> Bool {
  (after.percent is none) == (before.percent is none)
    and (after.percent?.units else 0) >= (before.percent?.units else 0)
}

pub proof fn scoring_more_never_lowers(before: Outcome, after: Outcome) {
  require before.is_right() and after.is_right()
  require after.drops == before.drops and scores_no_less(after.scores, before.scores)
  claim is_no_lower(after.mark, before.mark)

  // The higher scores could have had the same drops.
  with_same_drops(before.scores, after.scores, before.is_dropped, before.scores.size)
  prove may_drop(after.scores, after.drops, before.is_dropped)
  keeps_one(before.scores, before.drops, before.is_dropped)
  keeps_one(after.scores, after.drops, after.is_dropped)
  if before.mark.out_of > 0 {
    ratios_chain(
      before.mark.points,
      before.mark.out_of,
      kept_points(after.scores, before.is_dropped),
      before.mark.out_of,
      after.mark.points,
      after.mark.out_of,
    )
    rounding_keeps_order(before.mark, after.mark)
  }
}

// The same quizzes count, with the same top scores, and the same ones are never dropped.
spec fn scores_no_less(after: [Score?], before: [Score?]) -> Bool {
  after.size == before.size and every i, score in before {
    after[i]?.out_of == score?.out_of
      and after[i]?.is_never_dropped == score?.is_never_dropped
      and (after[i]?.points else 0) >= (score?.points else 0)
  }
}

proof fn with_same_drops(before: [Score?], after: [Score?], is_dropped: [Bool], n: Int) {
  require scores_no_less(after, before) and 0 <= n <= before.size == is_dropped.size
  claim points_to(before, is_dropped, n) <= points_to(after, is_dropped, n)
  claim out_of_to(before, is_dropped, n) == out_of_to(after, is_dropped, n)
  claim before[..n].count(it => it is not none) == after[..n].count(it => it is not none)

  if n > 0 { with_same_drops(before, after, is_dropped, n - 1) }
}

pub proof fn dropping_more_never_lowers(before: Outcome, after: Outcome) {
  require before.is_right() and after.is_right()
  require after.drops >= before.drops and identical(after.scores, before.scores)
  claim is_no_lower(after.mark, before.mark)

  keeps_one(before.scores, before.drops, before.is_dropped)
  keeps_one(after.scores, after.drops, after.is_dropped)
  if before.mark.out_of > 0 {
    prove may_drop(after.scores, after.drops, before.is_dropped)
    rounding_keeps_order(before.mark, after.mark)
  }
}

// ## When every quiz may be dropped

// Every drop is then used, short of the last quiz. Some kept quiz is no better than the mark, so
// dropping that one too couldn't have lowered it.
pub proof fn uses_every_drop_if_all_droppable(outcome: Outcome) {
  spec (scores, is_dropped) = (outcome.scores, outcome.is_dropped)

  require outcome.is_right() and every score in scores { score?.is_never_dropped != true }

  claim is_dropped.count(it => it)
    == max(0, min(outcome.drops, scores.count(it => it is not none) - 1))

  if is_dropped.count(it => it) < most_drops(scores, outcome.drops) {
    (points, out_of) = (kept_points(scores, is_dropped), kept_out_of(scores, is_dropped))
    keeps_one(scores, outcome.drops, is_dropped)
    at = weak_one(scores, is_dropped, points, out_of, scores.size)
    more = is_dropped.with_item_at(at, true)
    without_one(scores, is_dropped, at, scores.size)
    prove may_drop(scores, outcome.drops, more)
      and more.count(it => it) > is_dropped.count(it => it)
    prove kept_points(scores, more) * out_of < points * kept_out_of(scores, more)
    prove kept_points(scores, more) * out_of >= points * kept_out_of(scores, more)
  }
}

// Finds a kept quiz among the first `n` that's no better than `points` out of `out_of`, or is -1.
spec fn weak_one(scores: [Score?], is_dropped: [Bool], points: Int, out_of: Int, n: Int) -> Int {
  require 0 <= n <= scores.size == is_dropped.size
  claim -1 <= result < n
  claim if result >= 0 {
    not is_dropped[result]
      and scores[result] is some(weak)
      and weak.points * out_of <= points * weak.out_of
  }

  claim if result < 0 {
    (points_to(scores, is_dropped, n) == 0 and out_of_to(scores, is_dropped, n) == 0)
      or points_to(scores, is_dropped, n) * out_of > points * out_of_to(scores, is_dropped, n)
  }

  if n == 0 { return -1 }
  if not is_dropped[n - 1]
      and scores[n - 1] is some(last)
      and last.points * out_of <= points * last.out_of {
    return n - 1
  }

  weak_one(scores, is_dropped, points, out_of, n - 1)
}

proof fn without_one(scores: [Score?], is_dropped: [Bool], at: Int, n: Int) {
  require 0 <= at < scores.size and 0 <= n <= scores.size == is_dropped.size and not is_dropped[at]

  spec more = is_dropped.with_item_at(at, true)
  claim points_to(scores, more, n)
    == points_to(scores, is_dropped, n) - (if at < n { scores[at]?.points else 0 } else { 0 })
  claim out_of_to(scores, more, n)
    == out_of_to(scores, is_dropped, n) - (if at < n { scores[at]?.out_of else 0 } else { 0 })

  if n > 0 { without_one(scores, is_dropped, at, n - 1) }
}

// ## Marks and ratios

// There's a mark just when some quiz counts.
pub proof fn keeps_one(scores: [Score?], drops: Drops, is_dropped: [Bool]) {
  require may_drop(scores, drops, is_dropped)
  claim kept_out_of(scores, is_dropped) >= 0
  claim (kept_out_of(scores, is_dropped) > 0) == (scores.count(it => it is not none) > 0)

  counts_kept(scores, is_dropped, scores.size)
}

proof fn counts_kept(scores: [Score?], is_dropped: [Bool], n: Int) {
  require 0 <= n <= scores.size == is_dropped.size
  require every i, score in scores { score is not none or not is_dropped[i] }

  spec kept = scores[..n].count(it => it is not none) - is_dropped[..n].count(it => it)
  claim 0 <= kept <= out_of_to(scores, is_dropped, n)
  claim kept > 0 or out_of_to(scores, is_dropped, n) == 0

  if n > 0 { counts_kept(scores, is_dropped, n - 1) }
}

// If a/b <= c/d and c/d <= e/f, then a/b <= e/f.
proof fn ratios_chain(a: Int, b: Int, c: Int, d: Int, e: Int, f: Int) {
  require b > 0 and d > 0 and f > 0 and a * d <= c * b and c * f <= e * d
  claim a * f <= e * b

  mul_monotonic(a * d, c * b, f)
  mul_monotonic(c * f, e * d, b)
  scaling_keeps_order(a * f, e * b, d)
}

proof fn rounding_keeps_order(low: TermMark, high: TermMark) {
  spec (low_tenths, high_tenths) = (low.percent?.units else 0, high.percent?.units else 0)

  require low.out_of > 0 and is_rounded(low_tenths, low.points, low.out_of)
  require high.out_of > 0 and is_rounded(high_tenths, high.points, high.out_of)
  require low.points * high.out_of <= high.points * low.out_of

  claim low_tenths <= high_tenths

  scaling_keeps_order((2 * low_tenths - 1) * low.out_of, 2000 * low.points, high.out_of)
  scaling_keeps_order(2000 * high.points, (2 * high_tenths + 1) * high.out_of, low.out_of)
  scaling_keeps_order(2 * low_tenths - 1, 2 * high_tenths + 1, low.out_of * high.out_of)
}
