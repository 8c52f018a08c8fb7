// Who may see and do what. Queries and mutations get their rows from these functions, and don't
// test the user themselves.
import calls
import server/backend { User }
import server/private_rows
import ../share/scoring { Answer }
import ./content { AnswerKey, Quiz, Stage }
import ./expected
import ./roles { Role }
import ./state { Classroom, Enrollment, State }

// ## Classes

pub fn may_teach(user: User) -> Bool { user.role >= Role.teacher.rank() }

pub fn check_may_teach(user: User) {
  if not may_teach(user) {
    fail calls.forbidden("Only a teacher can do that. An admin can make you one.")
  }
}

// The classes that the user teaches, each with its id.
pub fn taught_classes(db: State, user: User) -> List<(Text, Classroom)> {
  if not may_teach(user) { return [] }
  db.classes.all_with_key(it => it.teacher, user.id).to_list()
}

pub fn attended_class_ids(db: State, user: User) -> List<Text> {
  db.enrollments.all_with_key(it => it.student, user.id).keys().map(((class_id, _)) => class_id)
}

pub fn teaches(db: State, user: User, class_id: Str) -> Bool {
  may_teach(user) and db.teacher_of(class_id) == user.id
}

// A stranger gets the same refusal whether or not the class exists.
pub fn visible_class(db: State, user: User, id: Str) -> Classroom {
  is_member = teaches(db, user, id) or db.attends(user.id, id)
  if is_member and db.classes.get(id) is some(classroom) { return classroom }
  fail calls.not_found("You aren't in that class.")
}

pub fn taught_class(db: State, user: User, id: Str) -> Classroom {
  if teaches(db, user, id) and db.classes.get(id) is some(classroom) { return classroom }
  fail calls.not_found("You don't teach that class.")
}

// The students in one of the user's own classes, each with their id.
pub fn roster(db: State, user: User, class_id: Str) -> List<(Text, Enrollment)> {
  claim if succeeds {
    every id: Text {
      result.map(row => row.0).has(id) == (db.enrollments.row((class_id, id)) is not none)
    }
  }

  _ = taught_class(db, user, class_id)
  db.enrollments.all().under(class_id).to_list().map((((_, id), enrollment)) => (id, enrollment))
}

// Returns the id of the class that has this code.
pub fn class_to_join(db: State, user: User, code: Str) -> Text {
  (id, _) = db.classes.find(it => it.code, code)
    else fail calls.invalid("No class has that code. Check it with your teacher.", field: "code")
  if db.teacher_of(id) == user.id {
    fail calls.invalid("That's your own class. The code is for your students.", field: "code")
  }

  id
}

// ## Quizzes

const no_such_quiz = "That quiz has been deleted, or isn't one of yours."

fn may_see(db: State, user: User, quiz: Quiz) -> Bool {
  teaches(db, user, quiz.class_id)
    or (quiz.stage is not :draft and db.attends(user.id, quiz.class_id))
}

pub spec fn is_visible_in(db: State, user: User, class_id: Str, quiz_id: Str) -> Bool {
  db.quizzes.row(quiz_id) is some(quiz) and quiz.class_id == class_id and may_see(db, user, quiz)
}

pub fn visible_quiz_ids(db: State, user: User, class_id: Str) -> List<Text> {
  claim every id: Text { result.has(id) == is_visible_in(db, user, class_id, id) }
  claim result.all_distinct(id => id)

  rows = db.quizzes.all_with_key(it => it.classroom, class_id).to_list()
  rows.filter(((_, quiz)) => may_see(db, user, quiz)).map(((id, _)) => id)
}

// The quizzes in all of the classes that the user teaches.
pub fn taught_quiz_ids(db: State, user: User) -> List<Text> {
  claim every id: Text {
    result.has(id) == (db.quizzes.row(id) is some(quiz) and teaches(db, user, quiz.class_id))
  }

  class_ids = taught_classes(db, user).map(((id, _)) => id)
  prove every id: Text { class_ids.has(id) == teaches(db, user, id) }
  var ids = List<Text>()
  for done, class_id in class_ids {
    invariant every id: Text {
      ids.has(id) == (db.quizzes.row(id) is some(quiz) and class_ids[..done].has(quiz.class_id))
    }

    ids.append(visible_quiz_ids(db, user, class_id))
  }

  ids
}

pub fn visible_quiz(db: State, user: User, id: Str) -> Quiz {
  if db.quizzes.get(id) is some(quiz) and may_see(db, user, quiz) { return quiz }
  fail calls.not_found(no_such_quiz)
}

pub fn taught_quiz(db: State, user: User, id: Str) -> Quiz {
  if db.quizzes.get(id) is some(quiz) and teaches(db, user, quiz.class_id) { return quiz }
  fail calls.not_found(no_such_quiz)
}

// The gradebook asks this for each of its cells, so it doesn't copy the quiz's questions.
fn taught_stage(db: State, user: User, id: Str) -> Stage {
  if db.quizzes.read(id, quiz => (quiz.class_id, quiz.stage)) is some((class_id, stage))
      and teaches(db, user, class_id) {
    return stage
  }

  fail calls.not_found(no_such_quiz)
}

// A quiz that the user may still edit.
pub fn draft_quiz(db: State, user: User, id: Str) -> Quiz {
  quiz = taught_quiz(db, user, id)
  if quiz.stage is not :draft {
    fail calls.forbidden(
      "This quiz has already been opened, so its questions and points are fixed."
    )
  }

  quiz
}

// A quiz that the user may answer right now.
pub fn answerable_quiz(db: State, user: User, id: Str) -> Quiz {
  // The rules would all hold if every answer were refused, so this says just when one isn't.
  claim succeeds
    == (db.quizzes.row(id) is some(saved)
      and saved.stage is :open
      and db.enrollments.row((saved.class_id, user.id)) is not none)

  quiz = visible_quiz(db, user, id)
  if not db.attends(user.id, quiz.class_id) {
    fail calls.forbidden("You can't answer your own quiz.")
  }

  if quiz.stage is not :open {
    fail calls.forbidden("This quiz has closed, so that change wasn't saved.")
  }

  quiz
}

// A student may know how many questions they've answered, and so may their teacher.
pub fn answered_count(db: State, user: User, quiz_id: Str, student_id: Str) -> Int {
  if student_id != user.id { _ = taught_quiz(db, user, quiz_id) }
  db.answers.count_under((quiz_id, student_id))
}

// Who has answered any of one of the user's own quizzes.
pub fn participant_ids(db: State, user: User, quiz_id: Str) -> Set<Text> {
  claim if succeeds {
    every id: Text { result.has(id) == expected.has_answered(db, quiz_id, id) }
  }

  _ = taught_quiz(db, user, quiz_id)
  answered = db.answers.all().under(quiz_id).keys()
  prove every (_, id, question_id) in answered {
    db.answers.row((quiz_id, id, question_id)) is not none
  }

  prove every (_, id, _) in answered { expected.has_answered(db, quiz_id, id) }
  Set.of(answered.map(((_, student_id, _)) => student_id))
}

// Who is in the report of one of the user's own quizzes: the class, and anyone who answered and
// has since been removed.
pub fn reported_student_ids(db: State, user: User, quiz_id: Str) -> List<Text> {
  claim if succeeds { expected.are_reported(result, db, quiz_id) }

  quiz = taught_quiz(db, user, quiz_id)
  var ids = Set.of(roster(db, user, quiz.class_id).map(((id, _)) => id))
  prove every id: Text {
    ids.has(id) == (db.enrollments.row((quiz.class_id, id)) is not none)
  }

  spec enrolled = ids
  participants = participant_ids(db, user, quiz_id)
  for id in participants {
    invariant every other: Text {
      ids.has(other) == (enrolled.has(other) or (participants.has(other) and not _rest.has(other)))
    }

    ids.add(id)
  }

  ids.into_list()
}

// ## A student's term

pub fn check_attends(db: State, student_id: Str, class_id: Str) {
  if not db.attends(student_id, class_id) {
    fail calls.not_found("That student isn't in this class.")
  }
}

// A student may know when they first joined, and so may their teacher.
pub fn first_joined(db: State, user: User, class_id: Str, student_id: Str) -> Moment {
  if student_id != user.id { _ = taught_class(db, user, class_id) }
  check_attends(db, student_id, class_id)
  db.first_joined(class_id, student_id) else panic("they're in the class")
}

pub fn is_excused(db: State, user: User, quiz_id: Str, student_id: Str) -> Bool {
  // Only that student and the class's teacher are told.
  claim if succeeds {
    student_id == user.id or expected.is_teacher_of(db, user.id, quiz_id)
  }

  if student_id != user.id { _ = taught_stage(db, user, quiz_id) }
  db.excuses.has((quiz_id, student_id))
}

// ## Private rows
// main.stet claims that no query or mutation can look inside one, except through these.

// A quiz's keys, by question.
pub fn keys(db: State, user: User, quiz_id: Str) -> Map<Text, AnswerKey> {
  // Only the class's teacher gets a key, until the quiz closes. Then its students do too.
  claim if succeeds {
    db.quizzes.row(quiz_id) is some(saved)
      and (db.classes.row(saved.class_id)?.teacher_id == user.id
        or (saved.stage is :closed and db.enrollments.row((saved.class_id, user.id)) is not none))
  }

  // They get every key as it was saved, and no others.
  claim if succeeds {
    every question_id: Text {
      result.get(question_id) == db.saved_key(quiz_id, question_id)
        and result.has(question_id) == (db.keys.row((quiz_id, question_id)) is not none)
    }
  }

  quiz = visible_quiz(db, user, quiz_id)
  if quiz.stage is not :closed and not teaches(db, user, quiz.class_id) {
    fail calls.forbidden("The key is hidden until the quiz closes.")
  }

  reader = private_rows.read_as(quiz_id)
  var found = Map<Text, AnswerKey>()
  rows = db.keys.all().under(quiz_id).to_list()
  for done, ((_, question_id), stored) in rows {
    invariant every id, answer_key in found { db.saved_key(quiz_id, id) == answer_key }
    invariant every i in 0..done { found.has(rows[i].0.1) }

    found[question_id] = stored.read(reader) else panic("a key's owner is its quiz")
  }

  found
}

// One student's answers, by question. A blank has no entry.
pub fn answers(db: State, user: User, quiz_id: Str, student_id: Str) -> Map<Text, Answer> {
  // Only its student gets an answer, until the quiz closes. Then the class's teacher does too.
  claim if succeeds and student_id != user.id {
    db.quizzes.row(quiz_id) is some(saved)
      and saved.stage is :closed
      and db.classes.row(saved.class_id)?.teacher_id == user.id
  }

  claim if student_id == user.id { succeeds }

  // They get every answer of that student's as it was saved, and no others.
  claim if succeeds {
    every question_id: Text {
      result.get(question_id) == db.saved_answer(quiz_id, student_id, question_id)
    }
  }

  claim if succeeds {
    (result.size > 0) == expected.has_answered(db, quiz_id, student_id)
  }

  if student_id != user.id and taught_stage(db, user, quiz_id) is not :closed {
    fail calls.forbidden("You'll see your students' answers when you close the quiz.")
  }

  reader = private_rows.read_as(student_id)
  var found = Map<Text, Answer>()
  rows = db.answers.all().under((quiz_id, student_id)).to_list()
  for done, ((_, _, question_id), stored) in rows {
    invariant every id, answer in found { db.saved_answer(quiz_id, student_id, id) == answer }
    invariant every i in 0..done { found.has(rows[i].0.2) }

    found[question_id] = stored.read(reader)?.answer else panic("an answer's owner is its student")
  }

  found
}
