// How answers become points.

pub table Confidence | label: Str {
  guessing           | "Guessing"
  fairly_sure        | "Fairly sure"
  certain            | "Certain"
}

pub type Amount = Int where 0 <= it <= 100, "Enter a whole number from 0 to 100."

// What a right answer wins and a wrong one loses, at one level of confidence.
pub data Stake { gain: Amount, loss: Amount }

pub data Points { guessing: Stake, fairly_sure: Stake, certain: Stake }

// This is Gardner-Medwin's scale, on which saying how sure you really are pays best.
pub const usual_points = Points {
  guessing: Stake { gain: 1, loss: 0 },
  fairly_sure: Stake { gain: 2, loss: 2 },
  certain: Stake { gain: 3, loss: 6 },
}

pub fn Points.stake(self, confidence: Confidence) -> Stake {
  match confidence {
    :guessing => @guessing
    :fairly_sure => @fairly_sure
    :certain => @certain
  }
}

// `choice` is the id of one of the question's choices.
pub data Answer { choice: Int, confidence: Confidence }

// One student's answer to one question, beside its key. `answer` is none for a blank.
pub data Attempt { answer: Answer?, right_choice: Int }

pub fn Attempt.is_right(self) -> Bool { @answer?.choice == @right_choice }

pub fn Attempt.is_certain_and_wrong(self) -> Bool {
  @answer?.confidence == :certain and not @is_right()
}

pub fn earned(points: Points, attempt: Attempt) -> Int {
  claim result == promised(points, attempt)

  // A right answer never costs points, and nothing else wins any.
  claim if attempt.answer?.choice == attempt.right_choice { result >= 0 } else { result <= 0 }

  answer = attempt.answer else return 0
  stake = points.stake(answer.confidence)
  if attempt.is_right() { stake.gain } else { -stake.loss }
}

pub fn score(points: Points, attempts: [Attempt]) -> Int {
  claim result == attempts.sum(attempt => promised(points, attempt))

  attempts.sum(attempt => earned(points, attempt))
}

// The brief's rule, case by case. It shares no helper with the code that it checks.
pub spec fn promised(points: Points, attempt: Attempt) -> Int {
  answer = attempt.answer else return 0
  match (answer.confidence, answer.choice == attempt.right_choice) {
    (:guessing, true) => points.guessing.gain
    (:guessing, false) => -points.guessing.loss
    (:fairly_sure, true) => points.fairly_sure.gain
    (:fairly_sure, false) => -points.fairly_sure.loss
    (:certain, true) => points.certain.gain
    (:certain, false) => -points.certain.loss
  }
}

// The most that a student could score. A teacher's points needn't rise with confidence.
pub fn top_score(points: Points, question_count: Size) -> Int {
  question_count * max(points.guessing.gain, max(points.fairly_sure.gain, points.certain.gain))
}

// How many of the answers at one level of confidence were right, and how many wrong.
pub data Tally { key confidence: Confidence, right: Size, wrong: Size }

pub fn tally(attempts: [Attempt], confidence: Confidence) -> Tally {
  Tally {
    confidence,
    right: attempts.count(
      attempt => attempt.answer?.confidence == confidence and attempt.is_right()
    ),
    wrong: attempts.count(
      attempt => attempt.answer?.confidence == confidence and not attempt.is_right()
    ),
  }
}

// A tally for each level, from guessing to certain.
pub fn tallies(attempts: [Attempt]) -> List<Tally> {
  claim are_tallies_of(result, attempts)

  // Every answer is in just one bar of a chart, and no blank is in any.
  claim result.sum(it => it.right + it.wrong)
    == attempts.count(attempt => attempt.answer is not none)

  Confidence.all.map(level => tally(attempts, level))
}

pub spec fn are_tallies_of(bars: [Tally], attempts: [Attempt]) -> Bool {
  bars.map(it => it.confidence) == [:guessing, :fairly_sure, :certain] and every bar in bars {
    bar.right == attempts.count(attempt => is_right_at(attempt, bar.confidence))
      and bar.wrong == attempts.count(attempt => is_wrong_at(attempt, bar.confidence))
  }
}

pub spec fn is_right_at(attempt: Attempt, level: Confidence) -> Bool {
  attempt.answer is some(answer)
    and answer.confidence == level
    and answer.choice == attempt.right_choice
}

pub spec fn is_wrong_at(attempt: Attempt, level: Confidence) -> Bool {
  attempt.answer is some(answer)
    and answer.confidence == level
    and answer.choice != attempt.right_choice
}

pub fn Tally.total(self) -> Int { @right + @wrong }

// This is rounded, but never to 0 or 100 unless that's exact. It's none if there are no answers.
pub fn Tally.percent_right(self) -> Int? {
  claim (result == 100) == (@right > 0 and @wrong == 0)
  claim (result == 0) == (@right == 0 and @wrong > 0)

  if @total() == 0 { return none }
  if @wrong == 0 { return 100 }
  if @right == 0 { return 0 }
  ((@right * 100 + @total() / 2) / @total()).clamp(1, 99)
}
