// What a reply should hold, going by the saved rows. Only claims use this. It shares no helper with
// the code that builds the replies, so that one slip can't change both.
import ../share/scoring { Mark, Points, are_tallies_of, is_right_at, is_wrong_at, promised }
import ./content { Question, Quiz }
import ./papers { Paper }
import ./reports { Report, StudentScore }
import ./results { Results, Solved }
import ./state { State }

// ## A student's paper and results

// It has the quiz's questions in order, each with the student's saved answer.
pub spec fn is_paper(paper: Paper, db: State, quiz_id: Str, student_id: Str) -> Bool {
  quiz = db.quizzes.row(quiz_id) else return false
  paper.heading.points == quiz.points
    and paper.questions.size == quiz.questions.size
    and every i, question in quiz.questions {
      identical(paper.questions[i].question, question)
        and paper.questions[i].answer == db.saved_answer(quiz_id, student_id, question.id)
    }
}

// It's this question, with its saved key.
pub spec fn is_solution(solved: Solved, db: State, quiz_id: Str, question: Question) -> Bool {
  answer_key = db.saved_key(quiz_id, question.id) else return false
  identical(solved.question, question)
    and solved.right_choice == answer_key.right_choice
    and solved.explanation == answer_key.explanation
    and solved.is_corrected == answer_key.is_corrected
}

pub spec fn are_solutions(solutions: [Solved], db: State, quiz_id: Str) -> Bool {
  quiz = db.quizzes.row(quiz_id) else return false
  solutions.size == quiz.questions.size
    and every i, solved in solutions { is_solution(solved, db, quiz_id, quiz.questions[i]) }
}

// A student's saved answer, beside the saved key. `is_solution` says that there is one.
pub spec fn mark(db: State, quiz_id: Str, student_id: Str, question: Question) -> Mark {
  Mark {
    answer: db.saved_answer(quiz_id, student_id, question.id),
    right_choice: db.saved_key(quiz_id, question.id)?.right_choice else 0,
  }
}

pub spec fn marks(db: State, quiz_id: Str, student_id: Str) -> List<Mark> {
  quiz = db.quizzes.row(quiz_id) else return []
  quiz.questions.map(question => mark(db, quiz_id, student_id, question))
}

pub spec fn score(db: State, quiz_id: Str, student_id: Str) -> Int {
  quiz = db.quizzes.row(quiz_id) else return 0
  marks(db, quiz_id, student_id).sum(it => promised(quiz.points, it))
}

pub spec fn are_results(sent: Results, db: State, quiz_id: Str, student_id: Str) -> Bool {
  quiz = db.quizzes.row(quiz_id) else return false
  saved = marks(db, quiz_id, student_id)
  sent.heading.points == quiz.points
    and sent.questions.map(it => it.mark) == saved
    and sent.score == score(db, quiz_id, student_id)
    and are_tallies_of(sent.tallies, saved)
    and every i, marked in sent.questions {
      is_solution(marked.solved, db, quiz_id, quiz.questions[i])
        and marked.earned == promised(quiz.points, marked.mark)
    }
}

// ## The teacher's report

pub spec fn is_report(report: Report, db: State, quiz_id: Str) -> Bool {
  are_reported(report.students.map(it => it.id), db, quiz_id)
    and (every row in report.students { is_student_score(row, db, quiz_id) })
    and are_tallies_of(report.tallies, report.students.flat_map(it => marks(db, quiz_id, it.id)))
}

pub spec fn has_answered(db: State, quiz_id: Str, student_id: Str) -> Bool {
  any question_id: Text {
    db.answers.row((quiz_id, student_id, question_id)) is not none
  }
}

// These are everyone who is in the class or has answered, once each.
pub spec fn are_reported(ids: [Text], db: State, quiz_id: Str) -> Bool {
  quiz = db.quizzes.row(quiz_id) else return false
  (every i, id in ids {
    every j in 0..i { ids[j] != id }
  })
    and every id: Text {
      ids.has(id)
        == (db.enrollments.row((quiz.class_id, id)) is not none or has_answered(db, quiz_id, id))
    }
}

pub spec fn is_right(mark: Mark) -> Bool {
  mark.answer is some(answer) and answer.choice == mark.right_choice
}

pub spec fn is_student_score(row: StudentScore, db: State, quiz_id: Str) -> Bool {
  quiz = db.quizzes.row(quiz_id) else return false
  row.name == (db.names.row(row.id) else "")
    and adds_up(row, quiz.points, marks(db, quiz_id, row.id))
}

pub spec fn adds_up(row: StudentScore, points: Points, saved: [Mark]) -> Bool {
  row.score == saved.sum(it => promised(points, it))
    and row.right == saved.count(is_right)
    and row.certain_and_wrong == saved.count(it => is_wrong_at(it, :certain))
    and row.blank == saved.count(it => it.answer is none)
    and row.right + row.wrong + row.blank == saved.size
}
