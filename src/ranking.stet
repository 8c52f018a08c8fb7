// How a class did on each question, with its most firmly held mistakes first.
import ../share/scoring { Answer, Confidence, Mark }
import ./content { Question }
import ./results { Solved }

// One student's answers, by question.
pub data Sheet { student_id: Text, name: Text, answers: Map<Text, Answer> }

// How many students gave exactly this answer.
pub data Votes { answer: Answer, count: Int }

pub data QuestionReport {
  key number: Int,  // its place in the quiz, from 1
  solved: Solved,
  certain_and_wrong: List<Text>,  // the students' names
  fairly_sure_and_wrong: Size,
  right: Size,
  blank: Size,
  votes: List<Votes>,
}

pub fn summarize(number: Int, solved: Solved, sheets: [Sheet]) -> QuestionReport {
  claim result.certain_and_wrong.size == sheets.count(sheet => {
    sheet.answers.get(solved.question.id) is some(answer)
      and answer.confidence is :certain
      and answer.choice != solved.right_choice
  })

  marks = sheets.map(sheet => solved.mark(sheet.answers))
  QuestionReport {
    number,
    solved,
    certain_and_wrong: sheets
      .filter(sheet => solved.mark(sheet.answers).is_certain_and_wrong())
      .map(sheet => sheet.name),
    fairly_sure_and_wrong: scoring.tally(marks, :fairly_sure).wrong,
    right: marks.count(mark => mark.is_right()),
    blank: marks.count(mark => mark.answer is none),
    votes: count_votes(solved.question, marks),
  }
}

fn count_votes(question: Question, marks: [Mark]) -> List<Votes> {
  var votes = List<Votes>()
  for choice in question.choices {
    for confidence in reverse Confidence.all {
      answer = Answer { choice: choice.id, confidence }
      count = marks.count(mark => mark.answer == answer)
      if count > 0 { votes.push(Votes { answer, count }) }
    }
  }

  votes
}

// The sort is stable, so questions that tie on both counts stay in the quiz's order.
pub fn worst_first(questions: [QuestionReport]) -> List<QuestionReport> {
  claim is_permutation(result, questions)
  claim every i in 1..result.size {
    result[i - 1].certain_and_wrong.size >= result[i].certain_and_wrong.size
  }

  questions.sorted_by(it => (-it.certain_and_wrong.size, -it.fairly_sure_and_wrong))
}
