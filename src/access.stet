// Who may see and do what. Queries and mutations get their rows from these functions, and don't
// test the user themselves.
import calls
import server/backend { User }
import ./roles { Role }
import ./state { Classroom, Enrollment, State }

// ## Classes

pub fn may_teach(user: User) -> Bool { user.role >= Role.teacher.rank() }

pub fn check_may_teach(user: User) {
  if not may_teach(user) {
    fail calls.forbidden("Only a teacher can do that. An admin can make you one.")
  }
}

// The classes that the user teaches, each with its id.
pub fn taught_classes(db: State, user: User) -> List<(Text, Classroom)> {
  if not may_teach(user) { return [] }
  db.classes.all_with_key(it => it.teacher, user.id).to_list()
}

pub fn attended_class_ids(db: State, user: User) -> List<Text> {
  db.enrollments.all_with_key(it => it.student, user.id).keys().map(((class_id, _)) => class_id)
}

pub fn teaches(db: State, user: User, class_id: Str) -> Bool {
  may_teach(user) and db.teacher_of(class_id) == user.id
}

// A stranger gets the same refusal whether or not the class exists.
pub fn visible_class(db: State, user: User, id: Str) -> Classroom {
  is_member = teaches(db, user, id) or db.attends(user.id, id)
  if is_member and db.classes.get(id) is some(classroom) { return classroom }
  fail calls.not_found("You aren't in that class.")
}

pub fn taught_class(db: State, user: User, id: Str) -> Classroom {
  if teaches(db, user, id) and db.classes.get(id) is some(classroom) { return classroom }
  fail calls.not_found("You don't teach that class.")
}

// The students in one of the user's own classes, each with their id.
pub fn roster(db: State, user: User, class_id: Str) -> List<(Text, Enrollment)> {
  _ = taught_class(db, user, class_id)
  db.enrollments.all().under(class_id).map(row => (row.key().1, row.value()))
}

// Returns the id of the class that has this code.
pub fn class_to_join(db: State, user: User, code: Str) -> Text {
  (id, _) = db.classes.find(it => it.code, code)
    else fail calls.invalid("No class has that code. Check it with your teacher.", field: "code")
  if db.teacher_of(id) == user.id {
    fail calls.invalid("That's your own class. The code is for your students.", field: "code")
  }

  id
}
