// All six numbers differ, so that using the wrong one shows.
const uneven = Points {
  guessing: Stake { gain: 2, loss: 1 },
  fairly_sure: Stake { gain: 5, loss: 7 },
  certain: Stake { gain: 11, loss: 23 },
}

const blank = Attempt { answer: none, right_choice: 0 }

fn right(confidence: Confidence) -> Attempt {
  Attempt { answer: Answer { choice: 1, confidence }, right_choice: 1 }
}

fn wrong(confidence: Confidence) -> Attempt {
  Attempt { answer: Answer { choice: 0, confidence }, right_choice: 1 }
}

test "each answer earns the gain or the loss for its confidence, and a blank earns zero" {
  expect Confidence.all.map(level => earned(uneven, right(level))) == [2, 5, 11]
  expect Confidence.all.map(level => earned(uneven, wrong(level))) == [-1, -7, -23]
  expect earned(uneven, blank) == 0
}

test "a score can be below zero" {
  expect score(uneven, [right(:fairly_sure), blank, wrong(:certain)]) == -18
  expect score(uneven, []) == 0
}

test "nobody beats the top score" (points: Points, attempts: List<Attempt>) {
  expect score(points, attempts) <= top_score(points, attempts.size)
}

test "a blank is tallied at no level" {
  attempts = [right(:certain), wrong(:certain), blank, right(:certain), wrong(:guessing)]
  expect tallies(attempts).map(it => (it.right, it.wrong)) == [(0, 1), (0, 0), (2, 1)]
  expect tallies(attempts).map(it => it.percent_right()) == [some(0), none, some(67)]
}

test "one miss in a thousand isn't shown as 100%" {
  expect Tally { confidence: :certain, right: 999, wrong: 1 }.percent_right() == 99
}
