// A report's scores as rows, for its table and for a spreadsheet that goes in a teacher's
// gradebook.
import csv
import fields
import /src/reports { StudentScore }
import ../format { by_name }

pub data ScoreRow { student: StudentScore, email: Text }

pub ScoreRow is fields.Fields

// They're in order of name, and then of address. The addresses come by a call of their own, so one
// is blank until that has caught up with the report.
pub fn rows(students: [StudentScore], addresses: Map<Text, Text>) -> List<ScoreRow> {
  joined = students.map(student => ScoreRow { student, email: addresses.get(student.id) else "" })
  by_name(joined.sorted_by(row => row.email[..]), row => row.student.name)
}

pub fn as_csv(scores: [ScoreRow]) -> Text {
  var sheet = csv.Writer.for_people(',', [:words, :words])
  sheet.write_row(["Student", "Email", "Score", "Right", "Wrong", "Certain and wrong", "Blank"])
  for row in scores {
    StudentScore { name, score, right, wrong, certain_and_wrong, blank, .. } = row.student
    sheet.write_row([
      name,
      row.email,
      "{score}",
      "{right}",
      "{wrong}",
      "{certain_and_wrong}",
      "{blank}",
    ])
  }

  // Without this mark, Excel garbles any name that has an accent.
  "\u{feff}{sheet.take_text()}"
}

test "a student can't get a formula run by making it their name or their address" {
  student = StudentScore {
    id: "1",
    name: "=1+1",
    score: -6,
    right: 0,
    wrong: 1,
    certain_and_wrong: 1,
    blank: 0,
  }

  sheet = as_csv([ScoreRow { student, email: "=2+2@example.com" }])
  expect sheet.contains("'=1+1") and sheet.contains("'=2+2")
}
