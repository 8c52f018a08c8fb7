// Proves that a reply is the same whatever a hidden key, answer or excuse is. Each function makes a
// call, changes the secret, and makes it again. Nothing calls this code.
//
// It leaves out the replies that walk other rows of the secret's table, such as a class's screen,
// since the prover can't tell that the two walks agree. access.tests tries every route.
import server/backend { User }
import server/private_rows { Private }
import ../share/scoring { Answer }
import ./content { AnswerKey }
import ./home
import ./papers
import ./quiz_view
import ./reports
import ./state { AnswerRow, Excuse, State }

// A refusal could give a secret away too.
type Outcome<T, E> = replied(T) | refused(E)

fn outcome<T, E>(call: fn() -> T fails E) -> Outcome<T, E> {
  :replied(call() catch refusal { return :refused(refusal) })
}

// ## Keys

pub data OtherKey { quiz_id: Text, question_id: Text, answer_key: AnswerKey }

fn OtherKey.save(self, edit db: State) {
  db.keys.put((@quiz_id, @question_id), Private(@quiz_id, @answer_key))
}

// This doesn't ask access.stet, or a mistake there would change the rule along with the code.
fn OtherKey.is_hidden(self, db: State, user: User) -> Bool {
  quiz = db.quizzes.get(@quiz_id) else return false
  quiz.stage is not :closed and db.classes.get(quiz.class_id)?.teacher_id != user.id
}

pub fn quiz_screen_hides_key(edit db: State, user: User, other: OtherKey) -> ProofOnly<Bool>
    fails nothing {
  claim result

  if not other.is_hidden(db, user) { return proof_only(true) }
  before = outcome(() => quiz_view.show(user, db, other.quiz_id))
  other.save(edit db)
  after = outcome(() => quiz_view.show(user, db, other.quiz_id))
  proof_only(identical(before, after))
}

pub fn scored_paper_hides_key(
  edit db: State,
  user: User,
  student_id: Text,
  other: OtherKey,
) -> ProofOnly<Bool> fails nothing {
  claim result

  if not other.is_hidden(db, user) { return proof_only(true) }
  before = outcome(() => reports.paper(user, db, other.quiz_id, student_id))
  other.save(edit db)
  after = outcome(() => reports.paper(user, db, other.quiz_id, student_id))
  proof_only(identical(before, after))
}

pub fn first_screen_hides_key(edit db: State, user: User, other: OtherKey) -> ProofOnly<Bool>
    fails nothing {
  claim result

  before = outcome(() => home.show(user, db))
  other.save(edit db)
  after = outcome(() => home.show(user, db))
  proof_only(identical(before, after))
}

// So a student can't find the key by trying each choice.
pub fn answering_hides_key(
  edit db: State,
  user: User,
  quiz_id: Text,
  question_id: Text,
  answer: Answer?,
  other: OtherKey,
) -> ProofOnly<Bool> fails nothing {
  claim result

  var changed = copy db

  // allow(lost-edit): it's only there to be compared
  other.save(edit changed)
  before = outcome(() => papers.save_answer(user, edit db, quiz_id, question_id, answer))
  after = outcome(() => papers.save_answer(user, edit changed, quiz_id, question_id, answer))
  proof_only(identical(before, after))
}

// ## Answers

// A teacher may know that a question has been answered, but not how.
pub fn progress_hides_answer(
  edit db: State,
  user: User,
  quiz_id: Text,
  student_id: Text,
  question_id: Text,
  answer: Answer,
) -> ProofOnly<Bool> fails nothing {
  claim result

  ids = (quiz_id, student_id, question_id)
  quiz = db.quizzes.get(quiz_id) else return proof_only(true)
  if quiz.stage is not :open or db.attends(user.id, quiz.class_id) or not db.answers.has(ids) {
    return proof_only(true)
  }

  before = outcome(() => quiz_view.show(user, db, quiz_id))
  db.answers.put(ids, Private(student_id, AnswerRow { answer }))
  prove every id: Text {
    db.answers.count_in(:under((quiz_id, id))) == (old db).answers.count_in(:under((quiz_id, id)))
  }

  after = outcome(() => quiz_view.show(user, db, quiz_id))
  proof_only(identical(before, after))
}

// ## Excuses

pub fn quiz_screen_hides_excuse(
  edit db: State,
  user: User,
  quiz_id: Text,
  student_id: Text,
) -> ProofOnly<Bool> fails nothing {
  claim result

  quiz = db.quizzes.get(quiz_id) else return proof_only(true)
  if student_id == user.id or db.classes.get(quiz.class_id)?.teacher_id == user.id {
    return proof_only(true)
  }

  before = outcome(() => quiz_view.show(user, db, quiz_id))
  db.excuses.put((quiz_id, student_id), Excuse {})
  after = outcome(() => quiz_view.show(user, db, quiz_id))
  proof_only(identical(before, after))
}
