// A teacher lets a student off a closed quiz, so that it isn't in their term mark.
import calls
import server/backend { User }
import ./access
import ./expected
import ./roles { Role }
import ./state { Excuse, State }

// This is none for a student who isn't in the class, and so can't be excused.
export query is_excused(user: User, db: State, quiz_id: Text, student_id: Text) -> Bool? {
  claim if succeeds { expected.is_teacher_of(db, user.id, quiz_id) }
  claim if succeeds and result is some(shown) {
    shown == (db.excuses.row((quiz_id, student_id)) is not none)
  }

  quiz = access.taught_quiz(db, user, quiz_id)
  if not db.attends(student_id, quiz.class_id) { return none }
  access.is_excused(db, user, quiz_id, student_id)
}

export mutation set_excused(
  user: User,
  edit db: State,
  quiz_id: Text,
  student_id: Text,
  excused: Bool,
) {
  // Its teacher can do this just for a closed quiz and a student of the class.
  claim succeeds
    == ((old db).quizzes.row(quiz_id) is some(saved)
      and saved.stage is :closed
      and (old db).enrollments.row((saved.class_id, student_id)) is not none
      and (old db).classes.row(saved.class_id)?.teacher_id == user.id
      and user.role >= Role.teacher.rank())

  // It's saved as it was sent, and nothing else changes.
  claim if succeeds {
    (db.excuses.row((quiz_id, student_id)) is not none) == excused
  }

  claim identical(db, State { ..old db, excuses: db.excuses })
    and db.excuses.differs_only_at((old db).excuses, (quiz_id, student_id))

  quiz = access.taught_quiz(db, user, quiz_id)
  if quiz.stage is not :closed {
    fail calls.invalid("You can excuse a student once the quiz has closed.")
  }

  access.check_attends(db, student_id, quiz.class_id)
  if excused {
    db.excuses.put((quiz_id, student_id), Excuse {})
  } else {
    db.excuses.remove((quiz_id, student_id))
  }
}
