// What a teacher sees once a quiz has closed.
part proofs/reports

import calls
import server/backend { User }
import ../share/scoring { Attempt, Points, Tally }
import ./access
import ./account
import ./expected
import ./quizzes { Heading }
import ./ranking { QuestionReport, Sheet }
import ./results { Results, Solved }
import ./state { State }

pub data StudentScore {
  key id: Text,
  name: Text,
  score: Int,
  right: Int,
  wrong: Int,
  certain_and_wrong: Int,
  blank: Int,
}

// Someone who answered nothing is among the `students`, but isn't counted in the `questions`.
pub data Report {
  heading: Heading,
  questions: List<QuestionReport>,
  students: List<StudentScore>,
  tallies: List<Tally>,
}

pub fn of_quiz(db: State, user: User, quiz_id: Str) -> Report {
  claim if succeeds { expected.is_report(result, db, quiz_id) }

  ids = access.reported_student_ids(db, user, quiz_id)
  sheets = ids.map(student_id => Sheet {
    student_id,
    name: account.name_of(db, student_id),
    answers: access.answers(db, user, quiz_id, student_id),
  })

  solutions = results.solutions(db, user, quiz_id)
  report = compile(quizzes.heading(db, user, quiz_id), solutions, sheets)
  proof matches_saved_rows(report, solutions, sheets, db, quiz_id)
  report
}

fn compile(heading: Heading, solutions: [Solved], sheets: [Sheet]) -> Report {
  claim is_compiled(result, solutions, sheets) and result.heading.points == heading.points

  answered = sheets.filter(sheet => sheet.answers.size > 0)
  questions = List.filled_by(solutions.size, i => ranking.summarize(i + 1, solutions[i], answered))
  ranked = ranking.worst_first(questions)
  prove questions.map(it => it.number - 1) == range_list(0, solutions.size)
  proof permutation_map(ranked, questions, it => it.number - 1)
  Report {
    heading,
    questions: ranked,
    students: sheets.map(sheet => score_of(sheet, heading.points, attempts_of(sheet, solutions))),
    tallies: scoring.tallies(sheets.flat_map(sheet => attempts_of(sheet, solutions))),
  }
}

fn attempts_of(sheet: Sheet, solutions: [Solved]) -> List<Attempt> {
  claim identical(result, sheet_attempts(sheet, solutions))

  solutions.map(solved => solved.attempt(sheet.answers))
}

fn score_of(sheet: Sheet, points: Points, attempts: [Attempt]) -> StudentScore {
  claim result.id == sheet.student_id and result.name == sheet.name
  claim expected.adds_up(result, points, attempts)

  tallies = scoring.tallies(attempts)
  StudentScore {
    id: sheet.student_id,
    name: sheet.name,
    score: scoring.score(points, attempts),
    right: tallies.sum(it => it.right),
    wrong: tallies.sum(it => it.wrong),
    certain_and_wrong: attempts.count(attempt => attempt.is_certain_and_wrong()),
    blank: attempts.count(attempt => attempt.answer is none),
  }
}

// The scored paper of one of the students in a report.
export query paper(user: User, db: State, quiz_id: Text, student_id: Text) -> Results {
  claim if succeeds { expected.are_results(result, db, quiz_id, student_id) }

  if not access.reported_student_ids(db, user, quiz_id).has(student_id) {
    fail calls.not_found("That student isn't in this report.")
  }

  results.of_student(db, user, quiz_id, student_id)
}
