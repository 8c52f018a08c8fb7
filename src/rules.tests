// These tests break each rule on purpose. The mutations never do, so nothing else would notice if
// one were weakened.
import server/private_rows { Private }
import server/saved_state
import ../share/scoring { Answer, Confidence }
import ./content { AnswerKey, Choice, Question, Quiz, Stage }
import ./state { AnswerRow, Classroom, Enrollment, Excuse }

// Tess teaches biology to Ann and Bo.
fn school() -> State {
  var db = State {}
  db.classes.insert("bio", Classroom { name: "Biology", teacher_id: "tess", code: "BIO" })
  for student_id in ["ann", "bo"] { enroll(edit db, student_id) }
  db
}

fn enroll(edit db: State, student_id: Str) {
  db.enrollments.put(("bio", student_id), Enrollment { joined_at: Moment.epoch() })
}

fn remove_ann(edit db: State) {
  db.first_enrollments.put(("bio", "ann"), Enrollment { joined_at: Moment.epoch() })
  db.enrollments.remove(("bio", "ann"))
}

table role_of(user_id: Str) -> Role {
  "admin"         => :admin
  "tess" or "tom" => :teacher
  else            => :student
}

fn is_allowed(before: State, user_id: Str, change: fn(edit State)) -> Bool {
  var after = copy before
  var tx = saved_state.fake_tx(user_id, Moment.epoch(), role_of(user_id).rank())
  change(edit after)
  saved_state.run_rules(before, after, edit tx)
  tx.broken_rule is none
}

test "only an admin can set someone else's name" {
  expect is_allowed(school(), each("ann", "admin"), db => db.names.put("ann", "Ann"))
  expect not is_allowed(school(), each("bo", "tess"), db => db.names.put("ann", "Ann"))
}

fn put_class(edit db: State, id: Str, teacher_id: Str) {
  db.classes.put(id, Classroom { name: "Art", teacher_id, code: "ART" })
}

test "only a teacher has a class, and only they change it" {
  expect is_allowed(school(), "tess", db => put_class(edit db, each("art", "bio"), "tess"))
  expect not is_allowed(school(), "ann", db => put_class(edit db, "art", "ann"))
  expect not is_allowed(school(), "tom", db => put_class(edit db, "art", "tess"))
  expect not is_allowed(school(), "tom", db => put_class(edit db, "bio", "tom"))
}

test "students join by themselves, and only their teacher removes them" {
  expect is_allowed(school(), "cy", db => enroll(edit db, "cy"))
  expect not is_allowed(school(), each("ann", "tess"), db => enroll(edit db, "cy"))
  expect not is_allowed(school(), "tess", db => enroll(edit db, "tess"))
  expect is_allowed(school(), "tess", remove_ann)
  expect not is_allowed(school(), each("bo", "tom"), remove_ann)
}

test "when a student first joined is never forgotten or changed" {
  ann: (Text, Text) = ("bio", "ann")
  later = Enrollment { joined_at: Moment.epoch() + 1h }
  expect not is_allowed(school(), "tess", db => db.enrollments.remove(ann))
  expect not is_allowed(school(), "ann", db => db.enrollments.put(ann, later))
  expect not is_allowed(school(), "cy", db => db.enrollments.put(("bio", "cy"), later))

  var removed = school()
  remove_ann(edit removed)
  expect is_allowed(removed, "ann", db => db.enrollments.put(ann, later))
  expect not is_allowed(removed, each("ann", "tess"), db => db.first_enrollments.put(ann, later))
  expect not is_allowed(removed, each("ann", "tess"), db => db.first_enrollments.remove(ann))
}

// The ids of the one question's choices.
const yes = 1
const no = 2

fn quiz_at(stage: Stage) -> Quiz {
  choices: List<Choice> = [Choice { id: yes, text: "Yes" }, Choice { id: no, text: "No" }]
  Quiz {
    class_id: "bio",
    title: "Cells",
    points: scoring.usual_points,
    questions: [Question { id: "q1", prompt: "Alive?", choices }],
    stage,
    since: Moment.epoch(),
  }
}

fn put_key(edit db: State, right_choice: Int, is_corrected: Bool = false) {
  answer_key = AnswerKey { right_choice, explanation: "", is_corrected }
  db.keys.put(("cells", "q1"), Private("cells", answer_key))
}

fn school_with_quiz(stage: Stage) -> State {
  var db = school()
  db.quizzes.insert("cells", quiz_at(stage))
  put_key(edit db, yes)
  db
}

test "a class that has students or quizzes is never deleted" (has_students: Bool, has_quiz: Bool) {
  var before = if has_quiz { school_with_quiz(:closed) } else { school() }
  if not has_students { before.enrollments.clear() }
  expect is_allowed(before, "tess", db => db.classes.remove("bio"))
    == not (has_students or has_quiz)
}

test "only its teacher changes a quiz or a key" {
  (before, user_id) = (school_with_quiz(:draft), each("tess", "tom", "ann", "admin"))
  is_teacher = user_id == "tess"
  empty = Quiz { ..quiz_at(:draft), questions: [] }
  expect is_allowed(before, user_id, db => db.quizzes.put("more", empty)) == is_teacher
  expect is_allowed(before, user_id, db => db.quizzes.put("cells", quiz_at(:open))) == is_teacher
  expect is_allowed(before, user_id, db => db.quizzes.remove("cells")) == is_teacher
  expect is_allowed(before, user_id, db => put_key(edit db, no)) == is_teacher
}

test "a quiz is a draft, then open, then closed" (from: Stage, to: Stage) {
  expect is_allowed(school_with_quiz(from), "tess", db => db.quizzes.put("cells", quiz_at(to)))
    == (Int(from) <= Int(to) <= Int(from) + 1)

  is_added = is_allowed(school(), "tess", db => {
    db.quizzes.put("cells", quiz_at(to))
    put_key(edit db, yes)
  })

  expect is_added == (to is :draft)
}

test "questions and points are fixed once a quiz opens" (stage: Stage) {
  var harsher = quiz_at(stage), reworded = quiz_at(stage)
  harsher.points.certain.loss = 99
  reworded.questions[0].choices[0].text = "Maybe"
  for changed in [harsher, reworded] {
    expect is_allowed(school_with_quiz(stage), "tess", db => db.quizzes.put("cells", changed))
      == (stage is :draft)
  }
}

test "a quiz opens with its choices numbered in order" (stage: Stage) {
  var edited = quiz_at(stage)
  edited.questions[0].choices[1].id = each(0, 3, 1 << 40)
  expect is_allowed(school_with_quiz(:draft), "tess", db => db.quizzes.put("cells", edited))
    == (stage is :draft)

  // Nor can it get round that by never being a draft.
  is_added = is_allowed(school(), "tess", db => {
    db.quizzes.put("cells", edited)
    put_key(edit db, yes)
  })

  expect is_added == (stage is :draft)
}

test "a key doesn't change while its quiz is open, or as it closes" {
  before = school_with_quiz(:open)
  expect not is_allowed(before, "tess", db => {
    put_key(edit db, no, is_corrected: each(false, true))
    db.quizzes.put("cells", quiz_at(each(:open, :closed)))
  })

  expect is_allowed(before, "tess", db => {
    db.keys.remove(("cells", "q1"))
    db.quizzes.remove("cells")
  })
}

fn put_answer(edit db: State, student_id: Str, choice: Int, confidence: Confidence) {
  row = AnswerRow { answer: Answer { choice, confidence } }
  db.answers.put(("cells", student_id, "q1"), Private(student_id, row))
}

fn school_with_answer(stage: Stage) -> State {
  var db = school_with_quiz(stage)
  put_answer(edit db, "ann", no, :certain)
  db
}

test "answers only change while their quiz is open" (stage: Stage) {
  (before, is_open) = (school_with_answer(stage), stage is :open)
  expect is_allowed(before, "ann", db => put_answer(edit db, "ann", yes, :certain)) == is_open
  expect is_allowed(before, "ann", db => put_answer(edit db, "ann", no, :guessing)) == is_open
  expect is_allowed(before, "ann", db => db.answers.remove(("cells", "ann", "q1"))) == is_open
  expect is_allowed(before, "bo", db => put_answer(edit db, "bo", yes, :certain)) == is_open
}

test "students only answer for themselves, in their own classes" {
  before = school_with_answer(:open)
  expect not is_allowed(
    before,
    each("bo", "tess", "admin"),
    db => put_answer(edit db, "ann", yes, :certain),
  )
  expect not is_allowed(before, "cy", db => put_answer(edit db, "cy", yes, :certain))
}

test "a quiz that someone has answered is never deleted" (stage: Stage) {
  expect is_allowed(school_with_quiz(stage), "tess", db => db.quizzes.remove("cells"))
  expect not is_allowed(school_with_answer(stage), "tess", db => db.quizzes.remove("cells"))
}

test "a key that's changed after the close says so, and goes on saying so" {
  var before = school_with_quiz(:closed)
  expect not is_allowed(before, "tess", db => put_key(edit db, no))
  expect is_allowed(before, "tess", db => put_key(edit db, no, is_corrected: true))
  put_key(edit before, no, is_corrected: true)
  expect not is_allowed(before, "tess", db => put_key(edit db, each(yes, no)))
}

test "only its teacher excuses anyone from a quiz, once it has closed" (stage: Stage) {
  user_id = each("tess", "tom", "ann", "admin")
  var before = school_with_quiz(stage)
  expect is_allowed(before, user_id, db => db.excuses.put(("cells", "ann"), Excuse {}))
    == (user_id == "tess" and stage is :closed)
  before.excuses.put(("cells", "ann"), Excuse {})
  expect is_allowed(before, user_id, db => db.excuses.remove(("cells", "ann")))
    == (user_id == "tess")
}

test "every question has a key" {
  before = school_with_quiz(:draft)
  expect not is_allowed(before, "tess", db => db.quizzes.put("more", quiz_at(:draft)))
  expect not is_allowed(before, "tess", db => db.keys.remove(("cells", "q1")))
}

test "a quiz's questions have different ids" {
  var twice = quiz_at(:draft)
  twice.questions.append(quiz_at(:draft).questions)
  expect not is_allowed(school_with_quiz(:draft), "tess", db => db.quizzes.put("cells", twice))
}
