// How far a class has got with an open quiz. This may be on a projector, so it has no keys or
// answers.
import server/backend { User }
import ./access
import ./account
import ./content { Question }
import ./quizzes { Heading }
import ./state { State }

pub data StudentProgress { key id: Text, name: Text, answered: Int }
pub data Progress { heading: Heading, students: List<StudentProgress>, questions: List<Question> }

pub fn of_quiz(db: State, user: User, quiz_id: Str) -> Progress {
  // Its teacher gets the whole class, each with their number of saved answers.
  claim succeeds
    == (db.quizzes.row(quiz_id) is some(saved) and access.teaches(db, user, saved.class_id))
  claim if succeeds
      and db.quizzes.row(quiz_id) is some(saved)
      and access.roster(db, user, saved.class_id) returns roster {
    result.students.map(it => it.id) == roster.map(it => it.0)
  }

  claim if succeeds {
    every row in result.students {
      row.name == (db.names.row(row.id) else "")
        and row.answered == db.answers.count_in(:under((quiz_id, row.id)))
    }
  }

  quiz = access.taught_quiz(db, user, quiz_id)
  Progress {
    heading: quizzes.heading(db, user, quiz_id),
    students: access.roster(db, user, quiz.class_id).map(((id, _)) => StudentProgress {
      id,
      name: account.name_of(db, id),
      answered: access.answered_count(db, user, quiz_id, id),
    }),
    questions: quiz.questions,
  }
}
