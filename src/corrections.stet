// When most of a class is certain and wrong, it may be the key that's mistaken.
import calls { Edit }
import server/backend { User }
import server/private_rows { Private }
import ./access
import ./content { AnswerKey, Explanation }
import ./expected
import ./state { State }

pub data Correction { right_choice: Int, explanation: Explanation }

export mutation correct_key(
  user: User,
  edit db: State,
  quiz_id: Text,
  question_id: Text,
  change: Edit<Correction>,
) -> Correction {
  // All that was typed is saved, whether or not the right choice has changed.
  claim if succeeds {
    expected.is_typed(change, result)
      and db.saved_key(quiz_id, question_id) is some(now)
      and result == (Correction { right_choice: now.right_choice, explanation: now.explanation })
  }

  // The teacher is shown the key that was saved, and it's one of the question's choices.
  claim if succeeds {
    db.saved_key(quiz_id, question_id)?.right_choice == result.right_choice
      and db.quizzes.row(quiz_id) is some(closed)
      and closed.questions.any(
        it => it.id == question_id and it.choices.any(choice => choice.id == result.right_choice)
      )
  }

  // Students are only told of a correction if there has been one, and no other key changes.
  claim if succeeds and (old db).saved_key(quiz_id, question_id) is some(was) {
    db.saved_key(quiz_id, question_id)?.is_corrected
      == (was.is_corrected or result.right_choice != was.right_choice)
  }

  claim every other: (Text, Text) {
    other == (quiz_id, question_id) or identical(db.keys.row(other), (old db).keys.row(other))
  }

  quiz = access.taught_quiz(db, user, quiz_id)
  if quiz.stage is not :closed {
    fail calls.invalid("You can correct a key once the quiz has closed.")
  }

  question = quiz.question(question_id)
  keys = access.keys(db, user, quiz_id)
  saved = keys.get(question_id) else panic("every question has a key")
  correction =
    change.over(Correction { right_choice: saved.right_choice, explanation: saved.explanation })
  question.check_offers(correction.right_choice)

  corrected = AnswerKey {
    right_choice: correction.right_choice,
    explanation: correction.explanation,
    is_corrected: saved.is_corrected or correction.right_choice != saved.right_choice,
  }

  db.keys.put((quiz_id, question_id), Private(quiz_id, corrected))
  correction
}
