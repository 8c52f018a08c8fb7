// What a student's cell in the gradebook says of one closed quiz, and whether that quiz counts for
// them. In both rules, the first case that applies wins.
import ../share/scoring { Attempt }
import ./expected
import ./quizzes { Heading }

// What a cell of the gradebook says.
pub type Entry = scored(Int) | missed | joined_later | excused

// Whether a quiz is in a student's mark, or else why not.
pub type Status = counts | dropped | excused | practice | nothing_to_win | joined_later

pub data Cell { entry: Entry, status: Status }

pub fn entry_for(quiz: Heading, attempts: [Attempt], joined_at: Moment, is_excused: Bool) -> Entry {
  if is_excused { return :excused }

  // An answer shows that they were in the class, even if the join on record is a later one.
  if attempts.any(attempt => attempt.answer is not none) {
    return :scored(scoring.score(quiz.points, attempts))
  }

  if quiz.since < joined_at { :joined_later } else { :missed }
}

// The drops are chosen afterward, from among the quizzes that count.
pub fn status_for(quiz: Heading, entry: Entry) -> Status {
  claim expected.has_status(Cell { entry, status: result }, quiz) and result is not :dropped

  if entry is :excused { return :excused }
  if quiz.is_practice { return :practice }
  if scoring.top_score(quiz.points, quiz.question_count) == 0 { return :nothing_to_win }
  if entry is :joined_later { :joined_later } else { :counts }
}
