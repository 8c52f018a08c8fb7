// These tests break each rule on purpose. The mutations never do, so nothing else would notice if
// one were weakened.
import server/saved_state
import ./state { Classroom, Enrollment }

// Tess teaches biology to Ann and Bo.
fn school() -> State {
  var db = State {}
  db.classes.insert("bio", Classroom { name: "Biology", teacher_id: "tess", code: "BIO" })
  for student_id in ["ann", "bo"] { enroll(edit db, student_id) }
  db
}

fn enroll(edit db: State, student_id: Str) {
  db.enrollments.put(("bio", student_id), Enrollment { joined_at: Moment.epoch() })
}

table role_of(user_id: Str) -> Role {
  "admin"         => :admin
  "tess" or "tom" => :teacher
  else            => :student
}

fn is_allowed(before: State, user_id: Str, change: fn(edit State)) -> Bool {
  var after = copy before
  var tx = saved_state.fake_tx(user_id, Moment.epoch(), role_of(user_id).rank())
  change(edit after)
  saved_state.run_rules(before, after, edit tx)
  tx.broken_rule is none
}

test "only an admin can set someone else's name" {
  expect is_allowed(school(), each("ann", "admin"), db => db.names.put("ann", "Ann"))
  expect not is_allowed(school(), each("bo", "tess"), db => db.names.put("ann", "Ann"))
}

fn put_class(edit db: State, id: Str, teacher_id: Str) {
  db.classes.put(id, Classroom { name: "Art", teacher_id, code: "ART" })
}

test "only a teacher has a class, and only they change it" {
  expect is_allowed(school(), "tess", db => put_class(edit db, each("art", "bio"), "tess"))
  expect not is_allowed(school(), "ann", db => put_class(edit db, "art", "ann"))
  expect not is_allowed(school(), "tom", db => put_class(edit db, "art", "tess"))
  expect not is_allowed(school(), "tom", db => put_class(edit db, "bio", "tom"))
}

test "students join by themselves, and only their teacher removes them" {
  expect is_allowed(school(), "cy", db => enroll(edit db, "cy"))
  expect not is_allowed(school(), each("ann", "tess"), db => enroll(edit db, "cy"))
  expect not is_allowed(school(), "tess", db => enroll(edit db, "tess"))
  expect is_allowed(school(), "tess", db => db.enrollments.remove(("bio", "ann")))
  expect not is_allowed(school(), each("bo", "tom"), db => db.enrollments.remove(("bio", "ann")))
}
