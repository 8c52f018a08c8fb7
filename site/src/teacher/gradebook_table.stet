// The gradebook's table, which both the screen and the printout draw.
import extra/data_table { Column }
import /share/scoring
import /src/cells { Cell }
import /src/gradebook { Gradebook }
import /src/quizzes { Heading }
import ../format { entry_text, with_minus }
import ../quiz_parts { label_of }
import ./gradebook_lines { Line }

// Nearly any class fits on one. The table's endless list would cut names and addresses short.
pub const rows_to_a_page = 200

// The totals come first, so that nobody has to scroll past a term of quizzes to find them.
pub fn columns(quizzes: [Heading]) -> List<Column> {
  totals: List<Column> = [
    data_table.column("name", "Student", also_shows: ["email"]),
    data_table.column("percent", "Term mark", searchable: false),
    data_table.column("points", "Points", searchable: false),
    data_table.column("certain", "Certain", searchable: false),
    data_table.column("certain_and_wrong", "Certain and wrong", searchable: false),
  ]

  totals
    + quizzes.map(quiz => data_table.column(quiz.id, quiz.title, numeric: true, has_data: false))
}

// A quiz's column goes by its id.
fn position_of(book: Gradebook, field: Str) -> Int? {
  book.quizzes.find_where(it => it.id == field)
}

pub view GradebookTable(class_id: Text, book: Gradebook, table: data_table.table<Line>, ...div) {
  <data_table.Table
    table={table}
    label="Gradebook"
    empty="Nobody has joined this class."
    cards={false}
    ...
  >
    view header(index, column) {
      if position_of(book, column.field) is some(at) {
        <QuizHeading quiz={book.quizzes[at]}/>
      } else {
        <data_table.Header table={table} index={index} column={column}/>
      }
    }
    view cell(line, field) {
      if position_of(book, field) is some(at) {
        <QuizCell quiz={book.quizzes[at]} student_id={line.id} cell={line.cells[at]}/>
      } else {
        match field {
          "name" => <div class="student">
            <a href="/classes/{class_id}/gradebook/{line.id}">{line.name}</a>" "
            <small>{line.email}</small>
          </div>
          "percent" => <b>{format.percent(line.percent)}</b>
          "points" => "{with_minus(line.points)} of {line.out_of}"
          else => "{table.cell_text(line, field)}"
        }
      }
    }
  </data_table.Table>
}

view QuizHeading(quiz: Heading) {
  <th scope="col" class="quiz-heading">
    <a href="/quizzes/{quiz.id}" title={quiz.title}>{quiz.title}</a>
    <small>
      "out of {scoring.top_score(quiz.points, quiz.question_count)}"
      if label_of(quiz) is some(label) { ", {label.in_passing}" }
    </small>
  </th>
}

view QuizCell(quiz: Heading, student_id: Str, cell: Cell) {
  <a
    class="entry"
    class.left-out={cell.status is not :counts}
    class.missed={cell.entry is :missed}
    href="/quizzes/{quiz.id}/papers/{student_id}"
  >
    {with_minus(entry_text(cell.entry))}
    if cell.status is :dropped { " " <small>"dropped"</small> }
  </a>
}
