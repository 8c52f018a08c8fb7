// What a reply should hold, going by the saved rows. Only claims use this. It shares no helper with
// the code that builds the replies, so that one slip can't change both.
import ../share/scoring { Mark, are_tallies_of, promised }
import ./content { Question, Quiz }
import ./papers { Paper }
import ./results { Results, Solved }
import ./state { State }

// ## A student's paper and results

// It has the quiz's questions in order, each with the student's saved answer.
pub spec fn is_paper(paper: Paper, db: State, quiz_id: Str, student_id: Str) -> Bool {
  quiz = db.quizzes.row(quiz_id) else return false
  paper.heading.points == quiz.points
    and paper.questions.size == quiz.questions.size
    and every i, question in quiz.questions {
      identical(paper.questions[i].question, question)
        and paper.questions[i].answer == db.saved_answer(quiz_id, student_id, question.id)
    }
}

// It's this question, with its saved key.
pub spec fn is_solution(solved: Solved, db: State, quiz_id: Str, question: Question) -> Bool {
  answer_key = db.saved_key(quiz_id, question.id) else return false
  identical(solved.question, question)
    and solved.right_choice == answer_key.right_choice
    and solved.explanation == answer_key.explanation
    and solved.is_corrected == answer_key.is_corrected
}

// A student's saved answer, beside the saved key. `is_solution` says that there is one.
pub spec fn mark(db: State, quiz_id: Str, student_id: Str, question: Question) -> Mark {
  Mark {
    answer: db.saved_answer(quiz_id, student_id, question.id),
    right_choice: db.saved_key(quiz_id, question.id)?.right_choice else 0,
  }
}

pub spec fn marks(db: State, quiz_id: Str, student_id: Str) -> [Mark] {
  quiz = db.quizzes.row(quiz_id) else return []
  quiz.questions.map(question => mark(db, quiz_id, student_id, question))
}

pub spec fn score(db: State, quiz_id: Str, student_id: Str) -> Int {
  quiz = db.quizzes.row(quiz_id) else return 0
  marks(db, quiz_id, student_id).sum(it => promised(quiz.points, it))
}

pub spec fn are_results(sent: Results, db: State, quiz_id: Str, student_id: Str) -> Bool {
  quiz = db.quizzes.row(quiz_id) else return false
  saved = marks(db, quiz_id, student_id)
  sent.heading.points == quiz.points
    and sent.questions.map(it => it.mark) == saved
    and sent.score == score(db, quiz_id, student_id)
    and are_tallies_of(sent.tallies, saved)
    and every i, marked in sent.questions {
      is_solution(marked.solved, db, quiz_id, quiz.questions[i])
        and marked.earned == promised(quiz.points, marked.mark)
    }
}
