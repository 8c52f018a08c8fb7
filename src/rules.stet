// What each of the rules in `State.rules` means. Each compares the State before a change with the
// State after it.
import server/private_rows
import server/saved_state { Tx }
import ./content { Question }
import ./roles { Role }
import ./state { State }

pub fn own_names(before: State, after: State, tx: Tx) -> Bool {
  tx.role >= Role.admin.rank()
    or after.names.all_changes(before.names, (user_id, _, _) => user_id == tx.user_id)
}

pub fn own_classes(before: State, after: State, tx: Tx) -> Bool {
  after.classes.all_changes(before.classes, (_, old_class, new_class) => {
    tx.role >= Role.teacher.rank()
      and (old_class is none or old_class?.teacher_id == tx.user_id)
      and (new_class is none or new_class?.teacher_id == tx.user_id)
  })
}

// Without its class, nobody could reach a quiz's results, and a student's first screen would fail.
pub fn used_classes_stay(before: State, after: State) -> Bool {
  after.classes.all_changes(before.classes, (id, _, classroom) => {
    classroom is not none
      or (after.enrollments.count_under(id) == 0
        and after.quizzes.count_by(it => it.classroom, id) == 0)
  })
}

// A teacher knows the keys, so they can't be a student in their own class.
pub fn own_enrollments(before: State, after: State, tx: Tx) -> Bool {
  after.enrollments.all_changes(before.enrollments, ((class_id, student_id), _, enrollment) => {
    is_teacher = before.teacher_of(class_id) == tx.user_id
    if enrollment is none { is_teacher } else { student_id == tx.user_id and not is_teacher }
  })
}

// Otherwise a student who rejoined would be let off the quizzes that they had missed.
pub fn first_joins_stay(before: State, after: State, tx: Tx) -> Bool {
  after.enrollments.all_changes(
    before.enrollments,
    (ids, _, _) => keeps_first_join(before, after, tx, ids),
  )
    and after.first_enrollments.all_changes(
      before.first_enrollments,
      (ids, _, _) => keeps_first_join(before, after, tx, ids),
    )
}

fn keeps_first_join(before: State, after: State, tx: Tx, ids: (Text, Text)) -> Bool {
  (class_id, student_id) = ids
  not after.classes.has(class_id)
    or after.first_joined(class_id, student_id)
      == (before.first_joined(class_id, student_id) else tx.now)
}

pub fn own_quizzes(before: State, after: State, tx: Tx) -> Bool {
  after.quizzes.all_changes(
    before.quizzes,
    (quiz_id, _, _) => is_own_quiz(before, after, tx, quiz_id),
  )
}

pub fn own_keys(before: State, after: State, tx: Tx) -> Bool {
  after.keys.all_changes(
    before.keys,
    ((quiz_id, _), _, _) => is_own_quiz(before, after, tx, quiz_id),
  )
}

// A quiz that's being made or deleted is in only one of the two States.
fn is_own_quiz(before: State, after: State, tx: Tx, quiz_id: Str) -> Bool {
  match (before.quizzes.get(quiz_id)?.class_id, after.quizzes.get(quiz_id)?.class_id) {
    (some(was), some(class_id)) => was == class_id and before.teacher_of(class_id) == tx.user_id
    (some(class_id), none) | (none, some(class_id)) => before.teacher_of(class_id) == tx.user_id
    (none, none) => false
  }
}

// A quiz that was closed without being open, as a copy might be, would just give its key away.
pub fn stages_advance(before: State, after: State) -> Bool {
  after.quizzes.all_changes(before.quizzes, (_, old_quiz, new_quiz) => {
    match (old_quiz?.stage, new_quiz?.stage) {
      (none | some(:draft), some(:draft)) => true
      (some(:draft | :open), some(:open)) => true
      (some(:open | :closed), some(:closed)) => true
      else => new_quiz is none
    }
  })
}

pub fn questions_and_points_are_fixed(before: State, after: State) -> Bool {
  after.quizzes.all_changes(before.quizzes, (_, old_quiz, new_quiz) => {
    (some(was), some(quiz)) = (old_quiz, new_quiz) else return true
    was.stage is :draft or (quiz.questions == was.questions and quiz.points == was.points)
  })
}

// Any other ids could show students how a question was edited, and so hint at its key.
pub fn opens_numbered(before: State, after: State) -> Bool {
  after.quizzes.all_changes(before.quizzes, (_, old_quiz, new_quiz) => {
    quiz = new_quiz else return true
    if quiz.stage is :draft or old_quiz?.stage is some(:open | :closed) { return true }
    quiz.questions.all(is_numbered)
  })
}

fn is_numbered(question: Question) -> Bool {
  claim result == every i, choice in question.choices { choice.id == i + 1 }

  for i, choice in question.choices {
    if choice.id != i + 1 { return false }
  }

  true
}

// This covers the change that closes the quiz too. Its keys may only go if it's deleted.
pub fn keys_fixed_while_open(before: State, after: State) -> Bool {
  after.keys.all_changes(before.keys, ((quiz_id, _), _, _) => {
    before.quizzes.get(quiz_id)?.stage != :open or not after.quizzes.has(quiz_id)
  })
}

pub fn answered_while_open(before: State, after: State) -> Bool {
  after.answers.all_changes(before.answers, ((quiz_id, _, _), _, _) => {
    before.quizzes.get(quiz_id)?.stage == :open and after.quizzes.get(quiz_id)?.stage == :open
  })
}

pub fn own_answers(before: State, after: State, tx: Tx) -> Bool {
  after.answers.all_changes(before.answers, ((quiz_id, student_id, _), _, _) => {
    quiz = before.quizzes.get(quiz_id) else return false
    student_id == tx.user_id and before.enrollments.has((quiz.class_id, student_id))
  })
}

pub fn answered_quizzes_stay(before: State, after: State) -> Bool {
  after.quizzes.all_changes(
    before.quizzes,
    (id, _, quiz) => quiz is not none or before.answers.count_under(id) == 0,
  )
}

// Once a key says that it was corrected, it goes on saying so.
pub fn corrections_show(before: State, after: State) -> Bool {
  after.keys.all_changes(before.keys, ((quiz_id, _), old_row, new_row) => {
    if before.quizzes.get(quiz_id)?.stage != :closed or not after.quizzes.has(quiz_id) {
      return true
    }

    reader = private_rows.read_as(quiz_id)
    was = old_row?.read(reader) else return false
    now = new_row?.read(reader) else return false
    now.is_corrected or (now.right_choice == was.right_choice and not was.is_corrected)
  })
}

pub fn own_excuses(before: State, after: State, tx: Tx) -> Bool {
  after.excuses.all_changes(before.excuses, ((quiz_id, _), _, excuse) => {
    is_own_quiz(before, after, tx, quiz_id)
      and (excuse is none or before.quizzes.get(quiz_id)?.stage == :closed)
  })
}

// Keys and answers go by a question's id, so two with the same id would share them.
pub fn question_ids_differ(before: State, after: State) -> Bool {
  after.quizzes.all_changes(before.quizzes, (_, _, new_quiz) => {
    quiz = new_quiz else return true
    Set.of(quiz.questions.map(question => question.id)).size == quiz.questions.size
  })
}

// This can be broken from either side: by adding a question, or by removing a key.
pub fn questions_have_keys(before: State, after: State) -> Bool {
  after.quizzes.all_changes(before.quizzes, (quiz_id, _, _) => has_all_keys(after, quiz_id))
    and after.keys.all_changes(
      before.keys,
      ((quiz_id, _), _, row) => row is not none or has_all_keys(after, quiz_id),
    )
}

fn has_all_keys(db: State, quiz_id: Str) -> Bool {
  quiz = db.quizzes.get(quiz_id) else return true
  quiz.questions.all(question => db.keys.has((quiz_id, question.id)))
}
