// How far a class has got with an open quiz. This may be on a projector, so it has no keys or
// answers.
import server/backend { User }
import ./access
import ./account
import ./content { Question }
import ./quizzes { Heading }
import ./state { State }

pub data StudentProgress { key id: Text, name: Text, answered: Int }
pub data Progress { heading: Heading, students: List<StudentProgress>, questions: List<Question> }

pub fn of_quiz(db: State, user: User, quiz_id: Str) -> Progress {
  quiz = access.taught_quiz(db, user, quiz_id)
  Progress {
    heading: quizzes.heading(db, user, quiz_id),
    students: access.roster(db, user, quiz.class_id).map(((id, _)) => StudentProgress {
      id,
      name: account.name_of(db, id),
      answered: access.answered_count(db, user, quiz_id, id),
    }),
    questions: quiz.questions,
  }
}
