// A class's term, for its teacher. The students' addresses come from addresses.stet.
import server/backend { User }
import ./access
import ./account
import ./expected
import ./quizzes { Heading }
import ./roles { Role }
import ./state { Classroom, State }
import ./term_marks { Drops }
import ./terms { Term, Transcript }

pub data Row { key id: Text, name: Text, term: Term }

// Each row has a cell for each of the `quizzes`.
pub data Gradebook { class_name: Text, drops: Drops, quizzes: List<Heading>, rows: List<Row> }

export query show(user: User, db: State, class_id: Text) -> Gradebook {
  claim if succeeds {
    db.classes.row(class_id)?.teacher_id == user.id and expected.is_gradebook(result, db, class_id)
  }

  classroom = access.taught_class(db, user, class_id)
  closed = terms.columns(db, user, class_id)
  Gradebook {
    class_name: classroom.name,
    drops: classroom.drops,
    quizzes: closed.map(column => column.heading),
    rows: access.roster(db, user, class_id).map(((id, _)) => Row {
      id,
      name: account.name_of(db, id),
      term: terms.of_student(db, user, class_id, closed, id),
    }),
  }
}

pub data StudentTerm { class_name: Text, name: Text, transcript: Transcript }

// What one of the class's students sees of their own term.
export query student(user: User, db: State, class_id: Text, student_id: Text) -> StudentTerm {
  claim if succeeds {
    db.classes.row(class_id)?.teacher_id == user.id
      and result.name == (db.names.row(student_id) else "")
      and expected.is_transcript(result.transcript, db, class_id, student_id)
  }

  classroom = access.taught_class(db, user, class_id)
  closed = terms.columns(db, user, class_id)
  StudentTerm {
    class_name: classroom.name,
    name: account.name_of(db, student_id),
    transcript: terms.transcript(db, user, class_id, closed, student_id),
  }
}

export mutation set_drops(user: User, edit db: State, class_id: Text, drops: Drops) {
  // Its teacher can always do this, and nothing else changes.
  claim succeeds
    == ((old db).classes.row(class_id)?.teacher_id == user.id and user.role >= Role.teacher.rank())
  claim if succeeds and (old db).classes.row(class_id) is some(was) {
    identical(db.classes.row(class_id), some(Classroom { ..was, drops }))
  }

  claim identical(db, State { ..old db, classes: db.classes })
    and db.classes.differs_only_at((old db).classes, class_id)

  classroom = access.taught_class(db, user, class_id)
  db.classes.put(class_id, Classroom { ..classroom, drops })
}
