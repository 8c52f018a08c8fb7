// A gradebook's rows, with the addresses, for its table and for its spreadsheet.
import csv { ColumnFormat }
import fields
import /share/scoring
import /src/cells { Cell }
import /src/gradebook { Row }
import /src/quizzes { Heading }
import /src/term_marks { Percent }
import ../format { entry_text }
import ../quiz_parts { label_of }
import ./student_rows { for_excel, with_addresses }

pub data Line {
  id: Text,
  name: Text,
  email: Text,
  cells: List<Cell>,
  points: Int,
  out_of: Int,
  percent: Percent?,
  certain: Int,
  certain_and_wrong: Int,
}

pub Line is fields.Fields

pub fn lines(rows: [Row], addresses: Map<Text, Text>) -> List<Line> {
  with_addresses(rows, addresses, it => it.id, it => it.name).map(((row, email)) => {
    certain = row.term.tallies.filter(tally => tally.confidence is :certain)
    Line {
      id: row.id,
      name: row.name,
      email,
      cells: row.term.cells,
      points: row.term.mark.points,
      out_of: row.term.mark.out_of,
      percent: row.term.mark.percent,
      certain: certain.sum(tally => tally.total()),
      certain_and_wrong: certain.sum(tally => tally.wrong),
    }
  })
}

pub fn as_csv(quizzes: [Heading], students: [Line]) -> Text {
  before: List<Text> = ["Student", "Email"]
  figures: List<Text> = ["Points", "Out of", "Term mark", "Certain", "Certain and wrong"]
  numbers = List.filled(quizzes.size + figures.size, ColumnFormat.general)
  var sheet = csv.Writer.for_people(',', [:words, :words] + numbers + [:words])
  sheet.write_row(before + quizzes.map(column_title) + figures + ["Dropped"])
  for line in students {
    var row: List<Text> = [line.name, line.email], dropped = List<Text>()
    for i, cell in line.cells {
      row.push(entry_text(cell.entry))
      if cell.status is :dropped { dropped.push(quizzes[i].title) }
    }

    row.append([
      "{line.points}",
      "{line.out_of}",
      if line.percent is some(mark) { "{mark}" } else { "" },
      "{line.certain}",
      "{line.certain_and_wrong}",
      dropped.join("; "),
    ])
    sheet.write_row(row)
  }

  for_excel(sheet)
}

fn column_title(quiz: Heading) -> Text {
  top_score = scoring.top_score(quiz.points, quiz.question_count)
  if label_of(quiz) is some(label) {
    "{quiz.title} ({top_score}, {label.in_passing})"
  } else {
    "{quiz.title} ({top_score})"
  }
}
