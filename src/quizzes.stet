// A quiz's life: it's made as a draft, opened, and closed for good.
import calls { Edit, Seen }
import server/backend { Tx, User }
import server/private_rows { Private }
import ../share/scoring { Points }
import ./access
import ./content { AnswerKey, Quiz, Stage, Title }
import ./drafts { Script }
import ./state { State }

// What anyone who can see a quiz may know about it.
pub data Heading {
  key id: Text,
  class_id: Text,
  class_name: Text,
  title: Title,
  points: Points,
  question_count: Size,
  stage: Stage,
  since: Moment,
}

pub fn heading(db: State, user: User, id: Str) -> Heading {
  Quiz { class_id, title, points, questions, stage, since } = access.visible_quiz(db, user, id)
  class_name = access.visible_class(db, user, class_id).name
  Heading { id, class_id, class_name, title, points, question_count: questions.size, stage, since }
}

// The quizzes in a class that the user may see. Open ones come first, then drafts, and the latest
// of each is at the top.
pub fn in_class(db: State, user: User, class_id: Str) -> List<Heading> {
  access.visible_quiz_ids(db, user, class_id)
    .map(id => heading(db, user, id))
    .sorted_by(it => (it.stage is :open, it.stage is :draft, it.since))
    .reversed()
}

export mutation create(
  user: User,
  edit db: State,
  edit tx: Tx,
  class_id: Text,
  title: Title,
) -> Text {
  _ = access.taught_class(db, user, class_id)
  id = tx.new_id()
  db.quizzes.insert(id, Quiz {
    class_id,
    title,
    points: scoring.usual_points,
    questions: [],
    stage: :draft,
    since: tx.now,
  })

  id
}

// Makes a new draft with the same questions, keys and points, and returns its id.
export mutation duplicate(
  user: User,
  edit db: State,
  edit tx: Tx,
  quiz_id: Text,
  class_id: Text,
  title: Title,
) -> Text {
  original = access.taught_quiz(db, user, quiz_id)
  keys = access.keys(db, user, quiz_id)
  _ = access.taught_class(db, user, class_id)
  id = tx.new_id()
  db.quizzes.insert(id, Quiz { ..original, class_id, title, stage: :draft, since: tx.now })
  for question_id, answer_key in keys {
    invariant every ids: (Text, Text) {
      ids.0 == id or identical(db.keys.row(ids), (old db).keys.row(ids))
    }

    db.keys.insert((id, question_id), Private(id, AnswerKey { ..answer_key, is_corrected: false }))
  }

  id
}

export mutation rename(user: User, edit db: State, quiz_id: Text, title: Edit<Title>) -> Title {
  var quiz = access.taught_quiz(db, user, quiz_id)
  quiz.title = title.over(quiz.title)
  db.quizzes.put(quiz_id, quiz)
  quiz.title
}

// Opening fixes the questions and the points, so they have to be the ones that the teacher saw.
export mutation open(user: User, edit db: State, edit tx: Tx, seen: Seen<Script>) {
  id = seen.value.heading.id
  quiz = access.draft_quiz(db, user, id)
  seen.check_unchanged(drafts.script(db, user, id))
  if quiz.questions.is_empty() {
    fail calls.invalid("Add a question before you open the quiz.")
  }

  keys = access.keys(db, user, id)
  for question in quiz.questions {
    invariant every ids: (Text, Text) {
      ids.0 == id or identical(db.keys.row(ids), (old db).keys.row(ids))
    }

    drafted = keys.get(question.id) else panic("every question has a key")
    right_choice = question.number_of(drafted.right_choice)
    db.keys.put((id, question.id), Private(id, AnswerKey { ..drafted, right_choice }))
  }

  questions = quiz.questions.map(question => question.numbered())
  db.quizzes.put(id, Quiz { ..quiz, questions, stage: :open, since: tx.now })
}

export mutation close(user: User, edit db: State, edit tx: Tx, quiz_id: Text) {
  quiz = access.taught_quiz(db, user, quiz_id)
  match quiz.stage {
    :draft => fail calls.invalid("This quiz hasn't been opened yet.")
    :open => db.quizzes.put(quiz_id, Quiz { ..quiz, stage: :closed, since: tx.now })
    :closed => {}
  }
}

export mutation delete(user: User, edit db: State, seen: Seen<Heading>) {
  id = seen.value.id
  _ = access.taught_quiz(db, user, id)
  if db.answers.count_under(id) > 0 {
    fail calls.forbidden("Someone has answered this quiz, so it can't be deleted.")
  }

  seen.check_unchanged(heading(db, user, id))
  _ = db.keys.remove_range(:under(id))
  db.quizzes.remove(id)
}
