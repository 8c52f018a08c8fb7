// A report's scores as rows, for its table and for a spreadsheet that goes in a teacher's
// gradebook.
import csv
import fields
import /src/reports { StudentScore }
import ./student_rows { for_excel, with_addresses }

pub data ScoreRow { student: StudentScore, email: Text }

pub ScoreRow is fields.Fields

pub fn rows(students: [StudentScore], addresses: Map<Text, Text>) -> List<ScoreRow> {
  listed = with_addresses(students, addresses, it => it.id, it => it.name)
  listed.map(((student, email)) => ScoreRow { student, email })
}

pub fn as_csv(scores: [ScoreRow]) -> Text {
  var sheet = csv.Writer.for_people(',', [:words, :words])
  sheet.write_row(["Student", "Email", "Score", "Right", "Wrong", "Certain and wrong", "Blank"])
  for row in scores {
    StudentScore { name, score, right, wrong, certain_and_wrong, blank, .. } = row.student
    sheet.write_row([
      name,
      row.email,
      "{score}",
      "{right}",
      "{wrong}",
      "{certain_and_wrong}",
      "{blank}",
    ])
  }

  for_excel(sheet)
}

test "a student can't get a formula run by making it their name or their address" {
  student = StudentScore {
    id: "1",
    name: "=1+1",
    score: -6,
    right: 0,
    wrong: 1,
    certain_and_wrong: 1,
    blank: 0,
  }

  sheet = as_csv([ScoreRow { student, email: "=2+2@example.com" }])
  expect sheet.contains("'=1+1") and sheet.contains("'=2+2")
}
