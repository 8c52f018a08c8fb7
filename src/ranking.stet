// How a class did on each question, with its most firmly held mistakes first.
import ../share/scoring { Answer, Confidence, Attempt }
import ./content { Question }
import ./expected
import ./results { Solved }

// One student's answers, by question.
pub data Sheet { student_id: Text, name: Text, answers: Map<Text, Answer> }

// How many students gave exactly this answer.
pub data Votes { answer: Answer, count: Int }

pub data QuestionReport {
  key number: Int,  // its place in the quiz, from 1
  solved: Solved,
  certain_and_wrong: List<Text>,  // the students' names
  fairly_sure_and_wrong: Size,
  right: Size,
  wrong: Size,
  blank: Size,
  votes: List<Votes>,
}

pub fn summarize(number: Int, solved: Solved, sheets: [Sheet]) -> QuestionReport {
  claim result.number == number and identical(result.solved, solved)
  claim expected.has_counts(result, sheets.map(it => (it.name, solved.attempt(it.answers))))

  proof same_names(solved, sheets)
  attempts = sheets.map(sheet => solved.attempt(sheet.answers))
  QuestionReport {
    number,
    solved,
    certain_and_wrong: sheets
      .filter(sheet => solved.attempt(sheet.answers).is_certain_and_wrong())
      .map(sheet => sheet.name),
    fairly_sure_and_wrong: scoring.tally(attempts, :fairly_sure).wrong,
    right: attempts.count(attempt => attempt.is_right()),
    wrong: attempts.count(attempt => attempt.answer is not none and not attempt.is_right()),
    blank: attempts.count(attempt => attempt.answer is none),
    votes: count_votes(solved.question, attempts),
  }
}

// It makes no difference whether the sheets meet the key before or after they're picked out.
proof fn same_names(solved: Solved, sheets: [Sheet]) {
  spec named = sheets.map(it => (it.name, solved.attempt(it.answers)))
  claim named.filter(it => scoring.is_wrong_at(it.1, :certain)).map(it => it.0)
    == sheets.filter(it => solved.attempt(it.answers).is_certain_and_wrong()).map(it => it.name)

  if sheets.size > 0 { same_names(solved, sheets[..sheets.size - 1]) }
}

fn count_votes(question: Question, attempts: [Attempt]) -> List<Votes> {
  claim expected.are_votes(result, question, attempts)

  var votes = List<Votes>()
  for done, choice in question.choices {
    invariant every i in 0..done {
      expected.has_votes_for(question.choices[i].id, votes, attempts)
    }

    for at, confidence in reverse Confidence.all {
      invariant every group in votes {
        group.count == attempts.count(it => it.answer == group.answer)
      }

      invariant every given: Answer {
        if given.choice == choice.id
            and Int(given.confidence) >= at
            and attempts.count(it => it.answer == given) > 0 {
          votes.any(it => it.answer == given)
        }
      }

      answer = Answer { choice: choice.id, confidence }
      count = attempts.count(attempt => attempt.answer == answer)
      if count > 0 { votes.push(Votes { answer, count }) }
    }
  }

  votes
}

// The sort is stable, so questions that tie on both counts stay in the quiz's order.
pub fn worst_first(questions: [QuestionReport]) -> List<QuestionReport> {
  claim is_permutation(result, questions)

  // This is the brief's own promise. Unlike the claim below, it holds however they're numbered.
  claim every i in 1..result.size {
    result[i - 1].certain_and_wrong.size >= result[i].certain_and_wrong.size
  }

  claim if every i, entry in questions { entry.number == i + 1 } { expected.is_worst_first(result) }

  questions.sorted_by(it => (-it.certain_and_wrong.size, -it.fairly_sure_and_wrong))
}
