// Starting a class, and changing who is in it.
import calls { Edit }
import server/backend { Tx, User }
import ./access
import ./class_codes
import ./expected
import ./state { Classroom, Enrollment, State }

pub type ClassName = state.ClassName

export mutation start(user: User, edit db: State, edit tx: Tx, name: ClassName) -> Text {
  access.check_may_teach(user)
  id = tx.new_id()
  code = class_codes.unused(db, edit tx)
  db.classes.insert(id, Classroom { name, teacher_id: user.id, code })
  id
}

export mutation rename(
  user: User,
  edit db: State,
  class_id: Text,
  name: Edit<ClassName>,
) -> ClassName {
  claim if succeeds {
    db.classes.row(class_id)?.name == result and expected.is_typed(name, result)
  }

  var classroom = access.taught_class(db, user, class_id)
  classroom.name = name.over(classroom.name)
  db.classes.put(class_id, classroom)
  classroom.name
}

// The old code stops working, and those who have joined stay in the class.
export mutation change_code(user: User, edit db: State, edit tx: Tx, class_id: Text) {
  var classroom = access.taught_class(db, user, class_id)
  classroom.code = class_codes.unused(db, edit tx)
  db.classes.put(class_id, classroom)
}

// Returns the class's id. Joining twice does no harm.
export mutation join(user: User, edit db: State, edit tx: Tx, code: Text) -> Text {
  class_id = access.class_to_join(db, user, class_codes.from_typed(code))
  if not db.attends(user.id, class_id) {
    db.enrollments.insert((class_id, user.id), Enrollment { joined_at: tx.now })
  }

  class_id
}

export mutation remove_student(user: User, edit db: State, class_id: Text, student_id: Text) {
  // They leave, and no answer or excuse goes with them. `State.rules` covers their first join.
  claim if succeeds { db.enrollments.row((class_id, student_id)) is none }
  claim identical(db, State {
    ..old db,
    enrollments: db.enrollments,
    first_enrollments: db.first_enrollments,
  })

  _ = access.taught_class(db, user, class_id)
  joined_at = db.first_joined(class_id, student_id) else return
  db.first_enrollments.put((class_id, student_id), Enrollment { joined_at })
  db.enrollments.remove((class_id, student_id))
}

// This is for a class that was started by mistake, so it has to be empty.
export mutation delete(user: User, edit db: State, class_id: Text) {
  has_students = not access.roster(db, user, class_id).is_empty()
  if has_students or not access.visible_quiz_ids(db, user, class_id).is_empty() {
    fail calls.forbidden("A class can't be deleted while it has students or quizzes.")
  }

  prove db.enrollments.count_in(:under(class_id)) == 0  // for `rules.used_classes_stay`
  db.classes.remove(class_id)
  _ = db.first_enrollments.remove_range(:under(class_id))
}
