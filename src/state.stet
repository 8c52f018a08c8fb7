// What the server saves, and the rules that every change to it has to follow.
import server/members
import server/private_rows { Private }
import server/saved_state
import server/store
import ../share/scoring { Answer }
import ./content { AnswerKey, Quiz }
import ./roles { Role }
import ./rules
import ./term_marks { Drops }

// A form shows the message that follows each `where`.
pub type UserName = Text
  where not it.is_blank() and it.char_count() <= 100, "Enter a name of up to 100 characters."

pub type ClassName = Text
  where not it.is_blank() and it.char_count() <= 80, "Name the class in up to 80 characters."

pub data Classroom { name: ClassName, teacher_id: Text, code: Text, drops: Drops = 0 }

pub data ClassIndexes { teacher: store.Index<Text>, code: store.Index<Text> }

pub ClassIndexes is store.Indexes<Text, Classroom> {
  fn add_keys(edit self, _id: Text, classroom: Classroom) {
    @teacher.add(classroom.teacher_id)
    @code.add_unique(classroom.code)
  }
}

pub data Enrollment { joined_at: Moment }

pub data EnrollmentIndexes { student: store.Index<Text> }

pub EnrollmentIndexes is store.Indexes<(Text, Text), Enrollment> {
  fn add_keys(edit self, ids: (Text, Text), _enrollment: Enrollment) { @student.add(ids.1) }
}

pub data QuizIndexes { classroom: store.Index<Text> }

pub QuizIndexes is store.Indexes<Text, Quiz> {
  fn add_keys(edit self, _id: Text, quiz: Quiz) { @classroom.add(quiz.class_id) }
}

// A student sends a whole Answer, so anything else that's saved about one belongs here.
pub data AnswerRow { answer: Answer }

pub data Excuse {}

pub type State {
  // By user id. Their email addresses are with the accounts, which addresses.stet reads.
  pub names: store.Table<Text, UserName> = store.Table(),
  pub classes: store.Table<Text, Classroom, store.InMemory, ClassIndexes> = store.Table(),

  // By class and student.
  pub enrollments: store.Table<(Text, Text), Enrollment, store.InMemory, EnrollmentIndexes> =
    store.Table(),

  // By class and student. It keeps the first enrollment of anyone who has ever been removed.
  pub first_enrollments: store.Table<(Text, Text), Enrollment> = store.Table(),
  pub quizzes: store.Table<Text, Quiz, store.InMemory, QuizIndexes> = store.Table(),

  // By quiz and question. Each row's owner is its quiz.
  pub keys: store.Table<(Text, Text), Private<AnswerKey>> = store.Table(),

  // By quiz, student and question. Each row's owner is its student, and a blank has no row.
  pub answers: store.Table<(Text, Text, Text), Private<AnswerRow>> = store.Table(),

  // By quiz and student. The secret is whether there's a row, which `Private` wouldn't hide.
  pub excuses: store.Table<(Text, Text), Excuse> = store.Table(),
}

pub State is store.Tables

pub fn State.teacher_of(self, class_id: Str) -> Text? { @classes.get(class_id)?.teacher_id }

pub fn State.attends(self, user_id: Str, class_id: Str) -> Bool {
  @enrollments.has((class_id, user_id))
}

pub fn State.first_joined(self, class_id: Str, student_id: Str) -> Moment? {
  ids = (class_id, student_id)
  @first_enrollments.get(ids)?.joined_at else @enrollments.get(ids)?.joined_at
}

// How claims look inside a private row. A spec function is never built, so no route can call it.
pub spec fn State.saved_key(self, quiz_id: Str, question_id: Str) -> AnswerKey? {
  @keys.row((quiz_id, question_id))?.read(private_rows.read_as(quiz_id))
}

pub spec fn State.saved_answer(self, quiz_id: Str, student_id: Str, question_id: Str) -> Answer? {
  @answers.row((quiz_id, student_id, question_id))?.read(private_rows.read_as(student_id))?.answer
}

// Each question has a key of its own.
spec fn State.has_every_key(self) -> Bool {
  every quiz_id: Text {
    if @quizzes.row(quiz_id) is some(quiz) {
      quiz.has_distinct_ids()
        and every question in quiz.questions { @keys.row((quiz_id, question.id)) is not none }
    }
  }
}

pub const database = saved_state.Database<State>.new()

// Users sign in with an email address that they've shown is theirs. Their session is in a cookie.
pub const store_options: saved_state.Options = saved_state.Options {
  members: members.Options {
    token_transport: :cookie,
    names: :confirmed_emails,
    top_role: Role.admin.rank(),  // This lets one admin remove another who has left.
  },
}

pub State is saved_state.Stored {
  keeps_members = true
  keeps_jobs = true
  staff_role = Role.admin.rank()  // Only an admin may call an export that takes `Staff`.

  // This runs after every change, and nothing is saved if a rule is broken. Each `proved require`
  // has the prover show that no mutation can break that rule.
  fn rules(before: State, after: State, edit tx: saved_state.Tx) {
    // A new table won't compile until it's listed here, as a reminder to give it rules.
    State {
      names: _,
      classes: _,
      enrollments: _,
      first_enrollments: _,
      quizzes: _,
      keys: _,
      answers: _,
      excuses: _,
    } = after

    tx.guard_rule("only an admin can set someone else's name", rules.own_names(before, after, tx))

    kept_classes = tx.keeps_rule(
      "only a teacher has a class, and only they change it",
      rules.own_classes(before, after, tx),
    )
    proved require kept_classes

    kept_used_classes = tx.keeps_rule(
      "a class that has students or quizzes is never deleted",
      rules.used_classes_stay(before, after),
    )
    proved require kept_used_classes

    kept_roster = tx.keeps_rule(
      "students join by themselves, and only their teacher removes them",
      rules.own_enrollments(before, after, tx),
    )
    proved require kept_roster

    kept_first_joins = tx.keeps_rule(
      "when a student first joined is never forgotten or changed",
      rules.first_joins_stay(before, after, tx),
    )
    proved require kept_first_joins

    kept_quizzes =
      tx.keeps_rule("only its teacher changes a quiz", rules.own_quizzes(before, after, tx))
    proved require kept_quizzes

    kept_keys = tx.keeps_rule("only its teacher changes a key", rules.own_keys(before, after, tx))
    proved require kept_keys

    kept_stages = tx.keeps_rule(
      "a quiz is a draft, then open, then closed",
      rules.stages_advance(before, after),
    )
    proved require kept_stages

    kept_questions = tx.keeps_rule(
      "questions and points are fixed once a quiz opens",
      rules.questions_and_points_are_fixed(before, after),
    )
    proved require kept_questions

    kept_numbering = tx.keeps_rule(
      "a quiz opens with its choices numbered in order",
      rules.opens_numbered(before, after),
    )
    proved require kept_numbering

    kept_open_keys = tx.keeps_rule(
      "a key doesn't change while its quiz is open",
      rules.keys_fixed_while_open(before, after),
    )
    proved require kept_open_keys

    kept_frozen = tx.keeps_rule(
      "answers only change while their quiz is open",
      rules.answered_while_open(before, after),
    )
    proved require kept_frozen

    kept_answers = tx.keeps_rule(
      "students only answer for themselves, in their own classes",
      rules.own_answers(before, after, tx),
    )
    proved require kept_answers

    kept_work = tx.keeps_rule(
      "a quiz that someone has answered is never deleted",
      rules.answered_quizzes_stay(before, after),
    )
    proved require kept_work

    kept_corrections = tx.keeps_rule(
      "a key that's changed after the close says so",
      rules.corrections_show(before, after),
    )
    proved require kept_corrections

    kept_excuses = tx.keeps_rule(
      "only its teacher excuses anyone from a quiz, once it has closed",
      rules.own_excuses(before, after, tx),
    )
    proved require kept_excuses

    // `invariants` checks this too, and that covers the rows that a release starts with.
    if not tx.skips_proof {
      proved require if before.has_every_key() { after.has_every_key() }
    }
  }

  // A new release also tests this on all the rows that it starts with.
  fn invariants(before: State, after: State, edit checks: saved_state.Checks) {
    checks.guard_rule("every question has a key", rules.questions_have_keys(before, after))
    checks.guard_rule(
      "a quiz's questions have different ids",
      rules.question_ids_differ(before, after),
    )
  }
}
