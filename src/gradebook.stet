// A class's term, for its teacher. The students' addresses come from addresses.stet.
import server/backend { User }
import ./access
import ./account
import ./quizzes { Heading }
import ./state { State }
import ./terms { Term }

pub data Row { key id: Text, name: Text, term: Term }

// Each row has a cell for each of the `quizzes`.
pub data Gradebook { class_name: Text, quizzes: List<Heading>, rows: List<Row> }

export query show(user: User, db: State, class_id: Text) -> Gradebook {
  classroom = access.taught_class(db, user, class_id)
  closed = terms.columns(db, user, class_id)
  Gradebook {
    class_name: classroom.name,
    quizzes: closed.map(column => column.heading),
    rows: access.roster(db, user, class_id).map(((id, _)) => Row {
      id,
      name: account.name_of(db, id),
      term: terms.of_student(db, user, class_id, closed, id),
    }),
  }
}
