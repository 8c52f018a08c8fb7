// One student's scored paper. No score is saved, so none can disagree with the answers.
import server/backend { User }
import ../share/scoring { Answer, Attempt, Tally }
import ./access
import ./account
import ./cells { Entry }
import ./content { AnswerKey, Explanation, Question }
import ./expected
import ./quizzes { Heading }
import ./state { State }

// A question, with the key that was hidden until the close.
pub data Solved {
  question: Question,
  right_choice: Int,
  explanation: Explanation,
  is_corrected: Bool,
}

// The attempt is sent as `mark`, so that field keeps its name for the pages that are open.
pub data ScoredQuestion { solved: Solved, mark: Attempt, earned: Int }

pub data Results {
  heading: Heading,
  student: Text,
  score: Int,
  entry: Entry?,  // as in the gradebook, so it's none once they've been removed
  tallies: List<Tally>,
  questions: List<ScoredQuestion>,
}

pub fn solutions(db: State, user: User, quiz_id: Str) -> List<Solved> {
  claim if succeeds { expected.are_solutions(result, db, quiz_id) }
  claim if db.quizzes.row(quiz_id) is some(saved)
      and saved.stage is :closed
      and db.enrollments.row((saved.class_id, user.id)) is not none {
    succeeds
  }

  keys = access.keys(db, user, quiz_id)
  access.visible_quiz(db, user, quiz_id).questions.map(question => {
    AnswerKey { right_choice, explanation, is_corrected } =
      keys.get(question.id) else panic("every question has a key")
    Solved { question, right_choice, explanation, is_corrected }
  })
}

// Puts a student's answer to this question beside its key.
pub fn Solved.attempt(self, answers: Map<Text, Answer>) -> Attempt {
  Attempt { answer: answers.get(@question.id), right_choice: @right_choice }
}

pub fn of_student(db: State, user: User, quiz_id: Str, student_id: Str) -> Results {
  claim if succeeds { expected.are_results(result, db, quiz_id, student_id) }

  // They show an excuse, so only that student and the class's teacher get them.
  claim if succeeds {
    student_id == user.id or expected.is_teacher_of(db, user.id, quiz_id)
  }

  // A student of the class can always have their own, once the quiz has closed.
  claim if db.quizzes.row(quiz_id) is some(saved)
      and saved.stage is :closed
      and db.classes.row(saved.class_id) is not none
      and db.enrollments.row((saved.class_id, user.id)) is not none
      and student_id == user.id {
    succeeds
  }

  heading = quizzes.heading(db, user, quiz_id)
  answers = access.answers(db, user, quiz_id, student_id)
  questions = solutions(db, user, quiz_id).map(solved => {
    attempt = solved.attempt(answers)
    ScoredQuestion { solved, mark: attempt, earned: scoring.earned(heading.points, attempt) }
  })

  attempts = questions.map(it => it.mark)
  entry: Entry? = if db.attends(student_id, heading.class_id) {
    joined_at = access.first_joined(db, user, heading.class_id, student_id)
    cells.entry_for(heading, attempts, joined_at, access.is_excused(db, user, quiz_id, student_id))
  } else {
    none
  }

  Results {
    student: account.name_of(db, student_id),
    score: scoring.score(heading.points, attempts),
    entry,
    tallies: scoring.tallies(attempts),
    heading,
    questions,
  }
}
