// A student's paper while a quiz is open. Nothing here reads a key, so no reply or refusal can
// hint at one.
import calls
import server/backend { User }
import server/private_rows { Private }
import ../share/scoring { Answer }
import ./access
import ./content { Question }
import ./quizzes { Heading }
import ./state { AnswerRow, State }

pub data PaperQuestion { question: Question, answer: Answer? }
pub data Paper { heading: Heading, questions: List<PaperQuestion> }

pub fn paper(db: State, user: User, quiz_id: Str) -> Paper {
  quiz = access.answerable_quiz(db, user, quiz_id)
  answers = access.answers(db, user, quiz_id, user.id)
  Paper {
    heading: quizzes.heading(db, user, quiz_id),
    questions: quiz.questions.map(question => PaperQuestion {
      question,
      answer: answers.get(question.id),
    }),
  }
}

// Replaces the user's answer to a question. An `answer` of none leaves it blank.
export mutation save_answer(
  user: User,
  edit db: State,
  quiz_id: Text,
  question_id: Text,
  answer: Answer?,
) {
  // It's accepted just when a student of the class gives an offered choice to an open quiz.
  claim succeeds
    == ((old db).quizzes.row(quiz_id) is some(quiz)
      and quiz.stage is :open
      and (old db).enrollments.row((quiz.class_id, user.id)) is not none
      and quiz.questions.first_where(it => it.id == question_id) is some(asked)
      and (answer is none or any choice in asked.choices { answer?.choice == choice.id }))

  // It's saved as it was given, and no other answer changes.
  claim if succeeds { db.saved_answer(quiz_id, user.id, question_id) == answer }
  claim every other: (Text, Text, Text) {
    other == (quiz_id, user.id, question_id)
      or identical(db.answers.row(other), (old db).answers.row(other))
  }

  question = access.answerable_quiz(db, user, quiz_id).question(question_id)
  ids = (quiz_id, user.id, question_id)
  if answer is some(given) {
    question.check_offers(given.choice)
    db.answers.put(ids, Private(user.id, AnswerRow { answer: given }))
  } else {
    db.answers.remove(ids)
  }
}
