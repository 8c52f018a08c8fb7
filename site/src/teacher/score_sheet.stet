// A report's scores as a spreadsheet, for a teacher's gradebook.
import csv
import /src/reports { StudentScore }

pub fn as_csv(students: [StudentScore]) -> Text {
  var sheet = csv.Writer.for_people(',', [:words])
  sheet.write_row(["Student", "Score", "Right", "Wrong", "Certain and wrong", "Blank"])
  for student in students {
    StudentScore { name, score, right, wrong, certain_and_wrong, blank, .. } = student
    sheet.write_row([name, "{score}", "{right}", "{wrong}", "{certain_and_wrong}", "{blank}"])
  }

  // Without this mark, Excel garbles any name that has an accent.
  "\u{feff}{sheet.take_text()}"
}

test "a student can't get a formula run by making it their name" {
  student = StudentScore {
    id: "1",
    name: "=1+1",
    score: -6,
    right: 0,
    wrong: 1,
    certain_and_wrong: 1,
    blank: 0,
  }

  expect as_csv([student]).contains("'=1+1")
}
