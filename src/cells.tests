import ../share/scoring { Answer, Points, Stake }

const myths = Heading {
  id: "myths",
  class_id: "science",
  class_name: "Science",
  title: "Myths",
  points: scoring.usual_points,
  question_count: 1,
  stage: :closed,
  since: Moment.epoch(),
}

const blank = Attempt { answer: none, right_choice: 1 }
const right = Attempt { answer: Answer { choice: 1, confidence: :certain }, right_choice: 1 }

test "an answer counts even if the join on record is later, as one in older data may be" {
  expect entry_for(myths, [right], myths.since + 1h, false) == :scored(3)
  expect entry_for(myths, [blank], myths.since + 1ms, false) == :joined_later
  expect entry_for(myths, [blank], myths.since, false) == :missed
}

test "an excuse comes before an answer, a miss or a late join" {
  expect entry_for(myths, [each(right, blank)], myths.since + each(0s, 1h), true) == :excused
}

// The claims only ask that the reason which is given is true.
test "the reason for not counting is the first of excused, practice, no points and joined later" {
  only_loss = Stake { gain: 0, loss: 6 }
  points = Points { guessing: only_loss, fairly_sure: only_loss, certain: only_loss }
  survey = Heading { ..myths, points }
  expect status_for(Heading { ..survey, is_practice: true }, :excused) == :excused
  expect status_for(Heading { ..survey, is_practice: true }, :joined_later) == :practice
  expect status_for(survey, :joined_later) == :nothing_to_win
  expect status_for(myths, :joined_later) == :joined_later
  expect status_for(myths, each(:missed, :scored(-6))) == :counts
}
