// Why a report matches the saved rows: `compile` matches the sheets and the solutions that it's
// given, and those match the rows.
part of reports

spec fn is_sheet(sheet: Sheet, db: State, quiz_id: Str) -> Bool {
  sheet.name == (db.names.row(sheet.student_id) else "") and every question_id: Text {
    sheet.answers.get(question_id) == db.saved_answer(quiz_id, sheet.student_id, question_id)
  }
}

spec fn sheet_marks(sheet: Sheet, solutions: [Solved]) -> List<Mark> {
  solutions.map(solved => solved.mark(sheet.answers))
}

spec fn is_compiled(report: Report, solutions: [Solved], sheets: [Sheet]) -> Bool {
  report.students.size == sheets.size
    and (every i, row in report.students {
      row.id == sheets[i].student_id
        and row.name == sheets[i].name
        and expected.adds_up(row, report.heading.points, sheet_marks(sheets[i], solutions))
    })
    and scoring.are_tallies_of(report.tallies, sheets.flat_map(it => sheet_marks(it, solutions)))
}

proof fn matches_saved_rows(
  report: Report,
  solutions: [Solved],
  sheets: [Sheet],
  db: State,
  quiz_id: Str,
) {
  require is_compiled(report, solutions, sheets)
  require db.quizzes.row(quiz_id)?.points == report.heading.points
  require expected.are_solutions(solutions, db, quiz_id)
  require expected.are_reported(sheets.map(it => it.student_id), db, quiz_id)
  require every sheet in sheets { is_sheet(sheet, db, quiz_id) }
  claim expected.is_report(report, db, quiz_id)

  prove every sheet in sheets {
    identical(sheet_marks(sheet, solutions), expected.marks(db, quiz_id, sheet.student_id))
  }

  prove report.students.map(it => it.id) == sheets.map(it => it.student_id)
  prove every row in report.students { expected.is_student_score(row, db, quiz_id) }
  proof flat_map_same(
    sheets,
    it => sheet_marks(it, solutions),
    report.students,
    it => expected.marks(db, quiz_id, it.id),
  )
}
