// A closed quiz, as its teacher sees it. Names stay out of sight until they're asked for, so the
// first tab can be shown to the class.
import browser
import icons { Icon }
import locale
import extra/data_table { DataTable }
import widgets/tabs
import /src/addresses
import /src/reports { Report, StudentScore }
import ../chart { ConfidenceChart }
import ../confidence { PointsList }
import ../format { with_minus }
import ../quiz_parts { QuizHeader }
import ./quiz_menu { QuizMenu }
import ./ranked_questions { RankedQuestions }
import ./score_sheet

pub table Tab | label: Str {
  questions   | "Questions"
  students    | "Students"
  confidence  | "Confidence"
}

pub view ClassReport(report: Report, edit selected: Tab) {
  fn download_scores() {
    emails = await Server.addresses.in_report(report.heading.id)
    sheet = score_sheet.as_csv(score_sheet.rows(report.students, emails))
    Files.download(File([sheet], "{report.heading.title}.csv"))
  }

  <QuizHeader heading={report.heading}>
    <QuizMenu heading={report.heading} may_delete={report.tallies.all(it => it.total() == 0)}/>
    <button on.click={await download_scores()}>
      <Icon name={icons.download}/>"Download scores"
    </button>
  </QuizHeader>
  <Totals students={report.students}/>
  <tabs.Tabs
    id="report"
    aria-label="Report"
    items={Tab.all}
    selected={@selected}
    on.select={@selected = value}
  >
    view label(item) { {item.label} }
  </tabs.Tabs>
  <tabs.Panel id="report" class="stack">
    match @selected {
      :questions => <RankedQuestions quiz_id={report.heading.id} questions={report.questions}/>
      :students => <ScoreTable quiz_id={report.heading.id} students={report.students}/>
      :confidence => <ClassConfidence report={report}/>
    }
  </tabs.Panel>
}

view Totals(students: List<StudentScore>) {
  live answered = students.filter(student => student.right + student.wrong > 0)
  live wrong = @answered.sum(student => student.wrong)

  <dl class="stats">
    <div><dt>"Took part"</dt><dd>"{@answered.size} of {students.size}"</dd></div>
    <div>
      <dt>"Their average"</dt><dd>{average(@answered.map(student => student.score))}</dd>
    </div>
    <div>
      <dt>"Mistakes that were certain"</dt>
      <dd>"{@answered.sum(student => student.certain_and_wrong)} of {@wrong}"</dd>
    </div>
  </dl>
}

fn average(scores: [Int]) -> Text {
  if scores.is_empty() { return "–" }
  with_minus(locale.number(F64(scores.sum()) / F64(scores.size), max_decimals: 2))
}

view ClassConfidence(report: Report) {
  <div class="with-aside">
    <ConfidenceChart
      title="How often the class was right, at each level"
      tallies={report.tallies}
      points={report.heading.points}
    />
    <aside class="card stack"><h2>"Points"</h2><PointsList points={report.heading.points}/></aside>
  </div>
}

view ScoreTable(quiz_id: Text, students: List<StudentScore>) {
  live emails = Server.addresses.in_report(quiz_id)
  live rows = score_sheet.rows(students, @emails else Map())
  live columns = [
    data_table.column("student.name", "Student"),
    data_table.column("email", "Email"),
    data_table.column("student.score", "Score"),
    data_table.column("student.right", "Right"),
    data_table.column("student.wrong", "Wrong"),
    data_table.column("student.certain_and_wrong", "Certain and wrong"),
    data_table.column("student.blank", "Blank"),
  ]
  live table =
    data_table.table(@rows, row => row.student.id, @columns, default_sort: "student.name")

  <DataTable table={@table} label="Scores" empty="Nobody has joined this class.">
    view cell(row, field) {
      student = row.student
      match field {
        "student.name" => <a class="row-link" href="/quizzes/{quiz_id}/papers/{student.id}">
          {student.name}
        </a>
        "student.score" => <b>{with_minus(student.score)}</b>
        "student.certain_and_wrong" if student.certain_and_wrong > 0 => <span class="badge danger">
          "{student.certain_and_wrong}"
        </span>
        else => "{@table.cell_text(row, field)}"
      }
    }
  </DataTable>
}
