fn bands(points: Points) -> List<Text> {
  Confidence.all.map(level => best_band(points, level).map(it => "{it.low}-{it.high}") else "never")
}

test "on the usual scale, the levels change over at two thirds and at four fifths" {
  expect bands(scoring.usual_points) == ["0-66", "67-80", "81-100"]
}

fn rising(losses: [scoring.Amount]) -> Points {
  Points {
    guessing: Stake { gain: 1, loss: losses[0] },
    fairly_sure: Stake { gain: 2, loss: losses[1] },
    certain: Stake { gain: 3, loss: losses[2] },
  }
}

test "with no losses, or losses that match the gains, only certain is worth choosing" {
  expect bands(rising([0, 0, 0])) == ["never", "never", "0-100"]
  expect bands(rising([1, 2, 3])) == ["never", "never", "50-100"]
}

test "if every level has the same points, there's no reason to claim confidence" (stake: Stake) {
  flat = Points { guessing: stake, fairly_sure: stake, certain: stake }
  can_only_lose = stake.gain == 0 and stake.loss > 0
  expect best_band(flat, if can_only_lose { none } else { :guessing })?.high == 100
  expect bands(flat)[1..] == ["never", "never"]
}

test "the bands cover every chance once" (points: Points) {
  var found = Confidence.all.filter_map(level => best_band(points, level))
  if best_band(points, none) is some(blank) { found.push(blank) }
  for percent in 0..=100 {
    expect found.count(band => band.low <= percent <= band.high) == 1
  }
}

// These are small, so that levels often tie.
type SmallAmount = Int where 0 <= it <= 4

test "a level has a band just if it can beat all the rest, and nothing beats it there" (
  amounts: [(SmallAmount, SmallAmount); 3],
) {
  stakes = amounts.map(((gain, loss)) => Stake { gain, loss })
  points = Points { guessing: stakes[0], fairly_sure: stakes[1], certain: stakes[2] }
  for i, stake in stakes {
    rivals = (stakes + [Stake { gain: 0, loss: 0 }]).filter(it => it != stake)
    band = best_band(points, Confidence.all[i])
    var can_win = false
    for right in 0..=1000 {
      leads =
        rivals.map(it => (stake.gain - it.gain) * right - (stake.loss - it.loss) * (1000 - right))
      if leads.all(lead => lead > 0) { can_win = true }
      if band is some(range) and range.low * 10 <= right <= range.high * 10 {
        expect leads.all(lead => lead >= 0)
      }
    }

    // Of two levels with the same points, the more cautious stands for both.
    expect (band is not none) == (can_win and not stakes[..i].has(stake))
  }
}

test "points are out of order just if confidence falls somewhere as the chance rises" (
  points: Points,
) {
  found = Confidence.all.map(level => best_band(points, level))
  best = List.filled_by(
    101,
    percent => found.find_where(it => it is some(band) and band.low <= percent <= band.high),
  )
  levels = best.filter_map(it => it)
  expect is_out_of_order(points) == (levels != levels.sorted())
}

fn score_at(points: Points, confidence: Confidence, tally: Tally) -> Int {
  scoring.score(points, List.filled_by(tally.total(), i => scoring.Attempt {
    answer: scoring.Answer { choice: if i < tally.right { 1 } else { 2 }, confidence },
    right_choice: 1,
  }))
}

type AnswerCount = Int where 3 <= it <= 100

test "a level is well judged just if nothing would have scored more, or its bar ends in its box" (
  points: Points,
  confidence: Confidence,
  total: AnswerCount,
) {
  band = best_band(points, confidence) else Band { low: 0, high: 100 }
  for right in 0..=total {
    tally = Tally { confidence, right, wrong: total - right }
    said = verdict(points, tally)
    if band == (Band { low: 0, high: 100 }) or is_out_of_order(points) {
      expect said is none
      continue
    }

    score = score_at(points, confidence, tally)
    could_gain = score < 0 or Confidence.all.any(level => score_at(points, level, tally) > score)
    percent = tally.percent_right() else panic("there are answers")
    expect (said == :too_sure) == (could_gain and percent < band.low)
    expect (said == :too_modest) == (could_gain and percent > band.high)
    expect said is not none
  }
}

test "too modest means that a bolder level would have scored more, and too sure a humbler one or blanks" (
  amounts: [(SmallAmount, SmallAmount); 3],
  total: AnswerCount,
) {
  stakes = amounts.map(((gain, loss)) => Stake { gain, loss })
  points = Points { guessing: stakes[0], fairly_sure: stakes[1], certain: stakes[2] }
  for i, confidence in Confidence.all {
    for right in 0..=total {
      tally = Tally { confidence, right, wrong: total - right }
      scores = Confidence.all.map(level => score_at(points, level, tally))
      match verdict(points, tally) {
        some(:too_modest) => expect scores[i + 1..].any(score => score > scores[i])
        some(:too_sure) => expect scores[i] < 0 or scores[..i].any(score => score > scores[i])
        else => {}
      }
    }
  }
}
