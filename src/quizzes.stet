// A quiz's life: it's made as a draft, opened, and closed for good.
import calls { Edit, Seen }
import server/backend { Tx, User }
import server/private_rows { Private }
import ../share/scoring { Points }
import ./access
import ./content { AnswerKey, Question, Quiz, Stage, Title }
import ./drafts { Script }
import ./expected
import ./roles { Role }
import ./state { State }

// What anyone who can see a quiz may know about it.
pub data Heading {
  key id: Text,
  class_id: Text,
  class_name: Text,
  title: Title,
  points: Points,
  question_count: Size,
  stage: Stage,
  since: Moment,
  is_practice: Bool = false,
  is_never_dropped: Bool = false,
}

pub fn heading(db: State, user: User, id: Str) -> Heading {
  Quiz { class_id, title, points, questions, stage, since, is_practice, is_never_dropped } =
    access.visible_quiz(db, user, id)
  class_name = access.visible_class(db, user, class_id).name
  Heading {
    id,
    class_id,
    class_name,
    title,
    points,
    question_count: questions.size,
    stage,
    since,
    is_practice,
    is_never_dropped,
  }
}

// The quizzes in a class that the user may see. Open ones come first, then drafts, and the latest
// of each is at the top.
pub fn in_class(db: State, user: User, class_id: Str) -> List<Heading> {
  claim if succeeds {
    every listed in result {
      db.quizzes.row(listed.id)?.stage == listed.stage
        and expected.is_heading(listed, db, listed.id)
    }
  }

  claim if succeeds {
    every id: Text {
      result.any(it => it.id == id) == access.is_visible_in(db, user, class_id, id)
    }
  }

  claim if succeeds { result.all_distinct(it => it.id) }

  headings = access.visible_quiz_ids(db, user, class_id).map(id => heading(db, user, id))
  spec unsorted = headings
  ordered = headings.sorted_by(it => (it.stage is :open, it.stage is :draft, it.since))
  proof permutation_distinct(ordered, unsorted, it => it.id)
  ordered.reversed()
}

export mutation create(
  user: User,
  edit db: State,
  edit tx: Tx,
  class_id: Text,
  title: Title,
) -> Text {
  _ = access.taught_class(db, user, class_id)
  id = tx.new_id()
  db.quizzes.insert(id, Quiz {
    class_id,
    title,
    points: scoring.usual_points,
    questions: [],
    stage: :draft,
    since: tx.now,
  })

  id
}

// Makes a new draft with the same questions, keys, points and labels, and returns its id.
export mutation duplicate(
  user: User,
  edit db: State,
  edit tx: Tx,
  quiz_id: Text,
  class_id: Text,
  title: Title,
) -> Text {
  claim if succeeds {
    (old db).quizzes.row(quiz_id) is some(source)
      and db.quizzes.row(result) is some(made)
      and made.class_id == class_id
      and made.points == source.points
      and made.questions == source.questions
      and made.is_practice == source.is_practice
      and made.is_never_dropped == source.is_never_dropped
  }

  claim if succeeds {
    every asked: Text {
      if (old db).saved_key(quiz_id, asked) is some(source) {
        db.saved_key(result, asked)?.right_choice == source.right_choice
          and db.saved_key(result, asked)?.explanation == source.explanation
      }
    }
  }

  original = access.taught_quiz(db, user, quiz_id)
  keys = access.keys(db, user, quiz_id)
  _ = access.taught_class(db, user, class_id)
  id = tx.new_id()
  db.quizzes.insert(id, Quiz { ..original, class_id, title, stage: :draft, since: tx.now })
  for question_id, answer_key in keys {
    invariant every ids: (Text, Text) {
      ids.0 == id or identical(db.keys.row(ids), (old db).keys.row(ids))
    }

    invariant every copied, source in keys {
      _rest.has(copied) or db.saved_key(id, copied) == AnswerKey { ..source, is_corrected: false }
    }

    db.keys.insert((id, question_id), Private(id, AnswerKey { ..answer_key, is_corrected: false }))
  }

  id
}

export mutation rename(user: User, edit db: State, quiz_id: Text, title: Edit<Title>) -> Title {
  claim if succeeds {
    db.quizzes.row(quiz_id)?.title == result and expected.is_typed(title, result)
  }

  var quiz = access.taught_quiz(db, user, quiz_id)
  quiz.title = title.over(quiz.title)
  db.quizzes.put(quiz_id, quiz)
  quiz.title
}

// A practice quiz counts toward nobody's term mark.
export mutation set_practice(user: User, edit db: State, quiz_id: Text, is_practice: Bool) {
  // Its teacher can do this at any stage, and nothing else changes.
  claim succeeds
    == (expected.is_teacher_of(old db, user.id, quiz_id) and user.role >= Role.teacher.rank())
  claim if succeeds and (old db).quizzes.row(quiz_id) is some(was) {
    identical(db.quizzes.row(quiz_id), some(Quiz { ..was, is_practice }))
  }

  claim identical(db, State { ..old db, quizzes: db.quizzes })
    and db.quizzes.differs_only_at((old db).quizzes, quiz_id)

  quiz = access.taught_quiz(db, user, quiz_id)
  db.quizzes.put(quiz_id, Quiz { ..quiz, is_practice })
}

// A class's drops come from its other quizzes. Being never dropped doesn't make this one count.
export mutation set_never_dropped(
  user: User,
  edit db: State,
  quiz_id: Text,
  is_never_dropped: Bool,
) {
  // Its teacher can do this at any stage, and nothing else changes.
  claim succeeds
    == (expected.is_teacher_of(old db, user.id, quiz_id) and user.role >= Role.teacher.rank())
  claim if succeeds and (old db).quizzes.row(quiz_id) is some(was) {
    identical(db.quizzes.row(quiz_id), some(Quiz { ..was, is_never_dropped }))
  }

  claim identical(db, State { ..old db, quizzes: db.quizzes })
    and db.quizzes.differs_only_at((old db).quizzes, quiz_id)

  quiz = access.taught_quiz(db, user, quiz_id)
  db.quizzes.put(quiz_id, Quiz { ..quiz, is_never_dropped })
}

// Opening fixes the questions and the points, so they have to be the ones that the teacher saw.
export mutation open(user: User, edit db: State, edit tx: Tx, seen: Seen<Script>) {
  // It's then open, with the draft's points and wording.
  spec quiz_id = seen.value.heading.id
  claim if succeeds {
    (old db).quizzes.row(quiz_id) is some(draft)
      and db.quizzes.row(quiz_id) is some(opened)
      and opened.stage is :open
      and opened.points == draft.points
      and opened.is_practice == draft.is_practice
      and opened.is_never_dropped == draft.is_never_dropped
      and opened.questions.size == draft.questions.size
      and every i, question in draft.questions { reads_the_same(opened.questions[i], question) }
  }

  // The same choices are right. `State.invariants` checks that the questions' ids differ.
  claim if succeeds and (old db).quizzes.row(quiz_id) is some(draft) and draft.has_distinct_ids() {
    db.quizzes.row(quiz_id) is some(opened) and every i, question in draft.questions {
      right_position(db, quiz_id, opened.questions[i]) == right_position(old db, quiz_id, question)
    }
  }

  claim every asked: Text {
    db.saved_key(quiz_id, asked)?.explanation == (old db).saved_key(quiz_id, asked)?.explanation
  }

  id = seen.value.heading.id
  quiz = access.draft_quiz(db, user, id)
  seen.check_unchanged(drafts.script(db, user, id))
  if quiz.questions.is_empty() {
    fail calls.invalid("Add a question before you open the quiz.")
  }

  keys = access.keys(db, user, id)
  for done, question in quiz.questions {
    invariant every ids: (Text, Text) {
      ids.0 == id or identical(db.keys.row(ids), (old db).keys.row(ids))
    }

    invariant every ids: (Text, Text) {
      (old db).keys.row(ids) is none or db.keys.row(ids) is not none
    }

    invariant every asked: Text {
      db.saved_key(id, asked)?.explanation == (old db).saved_key(id, asked)?.explanation
    }

    invariant if quiz.has_distinct_ids() {
      every i in 0..done {
        right_position(old db, id, quiz.questions[i]) is some(at)
          and db.saved_key(id, quiz.questions[i].id)?.right_choice == at + 1
      }
    }

    drafted = keys.get(question.id) else panic("every question has a key")
    right_choice = question.number_of(drafted.right_choice)
    prove right_position(old db, id, question) == right_choice - 1
    db.keys.put((id, question.id), Private(id, AnswerKey { ..drafted, right_choice }))
  }

  questions = quiz.questions.map(question => question.numbered())
  db.quizzes.put(id, Quiz { ..quiz, questions, stage: :open, since: tx.now })
}

spec fn reads_the_same(a: Question, b: Question) -> Bool {
  a.id == b.id
    and a.prompt == b.prompt
    and a.choices.map(it => it.text) == b.choices.map(it => it.text)
}

spec fn right_position(db: State, quiz_id: Str, question: Question) -> Int? {
  answer_key = try db.saved_key(quiz_id, question.id)
  question.choices.find_where(choice => choice.id == answer_key.right_choice)
}

export mutation close(user: User, edit db: State, edit tx: Tx, quiz_id: Text) {
  // Its teacher can always close a quiz that has opened, and it's then closed.
  claim succeeds
    == ((old db).quizzes.row(quiz_id) is some(saved)
      and saved.stage is not :draft
      and (old db).classes.row(saved.class_id)?.teacher_id == user.id
      and user.role >= Role.teacher.rank())
  claim if succeeds { db.quizzes.row(quiz_id)?.stage == :closed }

  // The gradebook goes by when it was first closed, and by its labels.
  claim if succeeds and (old db).quizzes.row(quiz_id) is some(was) {
    db.quizzes.row(quiz_id)?.since == (if was.stage is :open { tx.now } else { was.since })
      and db.quizzes.row(quiz_id)?.is_practice == was.is_practice
      and db.quizzes.row(quiz_id)?.is_never_dropped == was.is_never_dropped
  }

  quiz = access.taught_quiz(db, user, quiz_id)
  match quiz.stage {
    :draft => fail calls.invalid("This quiz hasn't been opened yet.")
    :open => db.quizzes.put(quiz_id, Quiz { ..quiz, stage: :closed, since: tx.now })
    :closed => {}
  }
}

export mutation delete(user: User, edit db: State, seen: Seen<Heading>) {
  id = seen.value.id
  _ = access.taught_quiz(db, user, id)
  if db.answers.count_under(id) > 0 {
    fail calls.forbidden("Someone has answered this quiz, so it can't be deleted.")
  }

  seen.check_unchanged(heading(db, user, id))
  _ = db.keys.remove_range(:under(id))
  _ = db.excuses.remove_range(:under(id))
  db.quizzes.remove(id)
}
