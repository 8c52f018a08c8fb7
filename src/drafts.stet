// Writing a quiz's questions and setting its points, before it opens.
import calls { Edit, Seen }
import unicode
import server/backend { Tx, User }
import server/private_rows { Private }
import ../share/limits { max_choices, max_questions }
import ../share/scoring { Points }
import ./access
import ./content { AnswerKey, Choice, Explanation, Prompt, Question, as_seen }
import ./expected
import ./quizzes { Heading }
import ./results { Solved }
import ./state { State }

// A question with its key, as its teacher writes it. The two are saved apart.
pub data Wording {
  prompt: Prompt,
  choices: List<Choice>,
  right_choice: Int?,
  explanation: Explanation = "",
}

pub data WrittenQuestion { key id: Text, wording: Wording }

// A whole quiz with its keys, for its teacher.
pub data Script { heading: Heading, questions: List<WrittenQuestion> }

pub fn script(db: State, user: User, quiz_id: Str) -> Script {
  _ = access.taught_quiz(db, user, quiz_id)
  Script {
    heading: quizzes.heading(db, user, quiz_id),
    questions: results.solutions(db, user, quiz_id).map(as_written),
  }
}

fn as_written(solved: Solved) -> WrittenQuestion {
  Solved { question: Question { id, prompt, choices }, right_choice, explanation, .. } = solved
  WrittenQuestion { id, wording: Wording { prompt, choices, right_choice, explanation } }
}

// Checks what a teacher has written, and takes it apart. Blank choices are dropped.
fn split(id: Str, wording: Wording) -> (Question, AnswerKey) {
  // Exactly one of the choices that students will see is right, and it's the one that was picked.
  claim if succeeds {
    result.0.id == id
      and wording.right_choice == result.1.right_choice
      and result.0.choices.count(choice => choice.id == result.1.right_choice) == 1
  }

  claim if succeeds { result.0.choices == tidied(wording).choices }

  choices = wording.choices
    .map(choice => Choice { id: choice.id, text: unicode.trim(choice.text) })
    .filter(choice => not as_seen(choice.text).is_blank())
  check_choices(choices)

  question = Question { id, prompt: wording.prompt, choices }
  if wording.right_choice is some(right_choice) and question.offers(right_choice) {
    return (question, AnswerKey { right_choice, explanation: wording.explanation })
  }

  fail calls.invalid("Mark which choice is right.")
}

fn check_choices(choices: [Choice]) {
  claim if succeeds {
    2 <= choices.size <= 6 and every id: Int { choices.count(it => it.id == id) <= 1 }
  }

  if not (2 <= choices.size <= max_choices) {
    fail calls.invalid("Write from 2 to {max_choices} choices.")
  }

  seen = choices.map(choice => as_seen(choice.text))
  for i, choice in choices {
    if seen[..i].has(seen[i]) or choices[..i].any(earlier => earlier.id == choice.id) {
      fail calls.invalid("Two of the choices are the same.")
    }
  }
}

// Every part is named, so one that's added won't compile until this says how it's saved.
spec fn is_saved_as(wording: Wording, db: State, quiz_id: Str, question: Question) -> Bool {
  Wording { prompt, choices, right_choice, explanation } = wording
  answer_key = db.saved_key(quiz_id, question.id) else return false
  question.prompt == prompt
    and question.choices == choices
    and right_choice == answer_key.right_choice
    and answer_key.explanation == explanation
    and question.choices.count(choice => choice.id == answer_key.right_choice) == 1
}

// All that saving may do to what was typed is to trim its choices, and drop the blank ones.
spec fn tidied(typed: Wording) -> Wording {
  trimmed = typed.choices.map(it => Choice { ..it, text: unicode.trim(it.text) })
  Wording { ..typed, choices: trimmed.filter(it => not as_seen(it.text).is_blank()) }
}

export mutation set_points(
  user: User,
  edit db: State,
  quiz_id: Text,
  points: Edit<Points>,
) -> Points {
  claim if succeeds {
    db.quizzes.row(quiz_id)?.points == result and expected.is_typed(points, result)
  }

  var quiz = access.draft_quiz(db, user, quiz_id)
  quiz.points = points.over(quiz.points)
  db.quizzes.put(quiz_id, quiz)
  quiz.points
}

export mutation add_question(
  user: User,
  edit db: State,
  edit tx: Tx,
  quiz_id: Text,
  wording: Wording,
) {
  claim if succeeds {
    db.quizzes.row(quiz_id) is some(saved)
      and saved.questions.last() is some(added)
      and is_saved_as(tidied(wording), db, quiz_id, added)
  }

  var quiz = access.draft_quiz(db, user, quiz_id)
  if quiz.questions.size >= max_questions {
    fail calls.invalid("A quiz can have up to {max_questions} questions.")
  }

  (question, answer_key) = split(tx.new_id(), wording)
  db.keys.insert((quiz_id, question.id), Private(quiz_id, answer_key))
  quiz.questions.push(question)
  db.quizzes.put(quiz_id, quiz)
}

export mutation edit_question(
  user: User,
  edit db: State,
  quiz_id: Text,
  question_id: Text,
  wording: Edit<Wording>,
) -> Wording {
  // What was typed is saved, and the teacher is shown it.
  claim if succeeds {
    any typed: Wording {
      expected.is_typed(wording, typed) and result == tidied(typed)
    }
  }

  claim if succeeds {
    db.quizzes.row(quiz_id) is some(edited) and any question in edited.questions {
      question.id == question_id and is_saved_as(result, db, quiz_id, question)
    }
  }

  // The other questions and their keys are left as they were.
  claim if succeeds {
    (old db).quizzes.row(quiz_id) is some(before)
      and db.quizzes.row(quiz_id) is some(after)
      and after.questions.size == before.questions.size
      and every i, other in before.questions {
        other.id == question_id or after.questions[i] == other
      }
  }

  claim every other: (Text, Text) {
    other == (quiz_id, question_id) or identical(db.keys.row(other), (old db).keys.row(other))
  }

  var quiz = access.draft_quiz(db, user, quiz_id)
  at = position(quiz.questions, question_id)
  saved = script(db, user, quiz_id).questions[at]
  written = wording.over(saved.wording)
  prove expected.is_typed(wording, written)
  (question, answer_key) = split(question_id, written)
  quiz.questions[at] = question
  db.quizzes.put(quiz_id, quiz)
  db.keys.put((quiz_id, question_id), Private(quiz_id, answer_key))
  shown = script(db, user, quiz_id).questions[at].wording
  prove shown == tidied(written)
  shown
}

export mutation remove_question(
  user: User,
  edit db: State,
  quiz_id: Text,
  seen: Seen<WrittenQuestion>,
) {
  var quiz = access.draft_quiz(db, user, quiz_id)
  at = position(quiz.questions, seen.value.id)
  seen.check_unchanged(script(db, user, quiz_id).questions[at])
  question = quiz.questions.remove(at)
  db.quizzes.put(quiz_id, quiz)
  db.keys.remove((quiz_id, question.id))
}

// Puts a question ahead of another, or last if `before_id` is none.
export mutation move_question(
  user: User,
  edit db: State,
  quiz_id: Text,
  question_id: Text,
  before_id: Text?,
) {
  var quiz = access.draft_quiz(db, user, quiz_id)
  question = quiz.questions.remove(position(quiz.questions, question_id))
  to = if before_id is some(id) { position(quiz.questions, id) } else { quiz.questions.size }
  quiz.questions.insert(to, question)
  db.quizzes.put(quiz_id, quiz)
}

fn position(questions: [Question], id: Str) -> Int {
  questions.find_where(question => question.id == id)
    else fail calls.not_found("That question has been removed.")
}
