// Why a report matches the saved rows: `compile` matches the sheets and the solutions that it's
// given, and those match the rows.
part of reports

spec fn is_sheet(sheet: Sheet, db: State, quiz_id: Str) -> Bool {
  sheet.name == (db.names.row(sheet.student_id) else "")
    and (sheet.answers.size > 0) == expected.has_answered(db, quiz_id, sheet.student_id)
    and every question_id: Text {
      sheet.answers.get(question_id) == db.saved_answer(quiz_id, sheet.student_id, question_id)
    }
}

spec fn sheet_attempts(sheet: Sheet, solutions: [Solved]) -> List<Attempt> {
  solutions.map(solved => solved.attempt(sheet.answers))
}

spec fn is_summary(entry: QuestionReport, solutions: [Solved], sheets: [Sheet]) -> Bool {
  answered = sheets.filter(sheet => sheet.answers.size > 0)
  1 <= entry.number <= solutions.size
    and identical(entry.solved, solutions[entry.number - 1])
    and expected.has_counts(entry, answered.map(it => (it.name, entry.solved.attempt(it.answers))))
}

spec fn is_compiled(report: Report, solutions: [Solved], sheets: [Sheet]) -> Bool {
  report.students.size == sheets.size
    and (every i, row in report.students {
      row.id == sheets[i].student_id
        and row.name == sheets[i].name
        and expected.adds_up(row, report.heading.points, sheet_attempts(sheets[i], solutions))
    })
    and is_permutation(report.questions.map(it => it.number - 1), range_list(0, solutions.size))
    and (every entry in report.questions { is_summary(entry, solutions, sheets) })
    and expected.is_worst_first(report.questions)
    and scoring.are_tallies_of(report.tallies, sheets.flat_map(it => sheet_attempts(it, solutions)))
}

proof fn matches_saved_rows(
  report: Report,
  solutions: [Solved],
  sheets: [Sheet],
  db: State,
  quiz_id: Str,
) {
  require is_compiled(report, solutions, sheets)
  require db.quizzes.row(quiz_id)?.points == report.heading.points
  require expected.are_solutions(solutions, db, quiz_id)
  require expected.are_reported(sheets.map(it => it.student_id), db, quiz_id)
  require every sheet in sheets { is_sheet(sheet, db, quiz_id) }
  claim expected.is_report(report, db, quiz_id)

  // Each sheet has its student's saved attempts, so the scores and the chart agree.
  prove every sheet in sheets {
    identical(sheet_attempts(sheet, solutions), expected.attempts(db, quiz_id, sheet.student_id))
  }

  prove expected.has_each_question_once(report.questions, db, quiz_id)
  prove every entry in report.questions {
    expected.counts_everyone(entry, report.students, db, quiz_id)
  } by {
    same_students(entry.solved, sheets, report.students, db, quiz_id)
  }

  proof flat_map_same(
    sheets,
    it => sheet_attempts(it, solutions),
    report.students,
    it => expected.attempts(db, quiz_id, it.id),
  )
}

// The sheets that aren't empty are those of the students who answered.
proof fn same_students(
  solved: Solved,
  sheets: [Sheet],
  rows: [StudentScore],
  db: State,
  quiz_id: Str,
) {
  require db.saved_key(quiz_id, solved.question.id)?.right_choice == solved.right_choice
  require rows.size == sheets.size
  require every i, sheet in sheets {
    is_sheet(sheet, db, quiz_id) and rows[i].id == sheet.student_id and rows[i].name == sheet.name
  }

  spec answered = sheets.filter(sheet => sheet.answers.size > 0)
  spec took_part = rows.filter(it => expected.has_answered(db, quiz_id, it.id))
  claim identical(
    answered.map(it => (it.name, solved.attempt(it.answers))),
    took_part.map(it => (it.name, expected.attempt(db, quiz_id, it.id, solved.question))),
  )

  if sheets.size > 0 {
    last = sheets.size - 1
    same_students(solved, sheets[..last], rows[..last], db, quiz_id)
  }
}
