// The email addresses that tell a teacher's students apart, by student id. They're kept with the
// accounts, which a query that takes `db` can't read, so no other reply to a teacher has one.
import server/backend { User }
import server/members { Members }
import ./access
import ./expected
import ./state { database, State }

export query in_class(user: User, class_id: Text) -> Map<Text, Text> {
  of_class(database.state(), database.members(), user, class_id)
}

export query in_report(user: User, quiz_id: Text) -> Map<Text, Text> {
  of_report(database.state(), database.members(), user, quiz_id)
}

fn of_class(db: State, accounts: Members, user: User, class_id: Str) -> Map<Text, Text> {
  // Only its teacher gets any, and they get just those of its students.
  claim if succeeds {
    db.classes.row(class_id)?.teacher_id == user.id
      and expected.are_addresses(result, accounts)
      and every id: Text {
        result.has(id) == (db.enrollments.row((class_id, id)) is not none)
      }
  }

  look_up(accounts, access.roster(db, user, class_id).map(((id, _)) => id))
}

fn of_report(db: State, accounts: Members, user: User, quiz_id: Str) -> Map<Text, Text> {
  // Only its teacher gets any, and they get just those of whoever is in the class or has answered.
  claim if succeeds {
    expected.is_teacher_of(db, user.id, quiz_id)
      and expected.are_addresses(result, accounts)
      and every id: Text { result.has(id) == expected.is_reported(db, quiz_id, id) }
  }

  look_up(accounts, access.reported_student_ids(db, user, quiz_id))
}

fn look_up(accounts: Members, ids: [Text]) -> Map<Text, Text> {
  Map.of(ids, id => (id, accounts.get(id)?.name else panic("every student has an account")))
}
