// The gradebook on paper. That doesn't scroll, so the columns go in several tables, one below
// another, each with the names.
import browser
import extra/data_table { Column, Query }
import /src/gradebook { Gradebook }
import /src/quizzes { Heading }
import ./gradebook_lines { Line }
import ./gradebook_table { GradebookTable, rows_to_a_page }

// How many columns fit beside the names on a portrait sheet.
const narrow_columns_to_a_table = 8
const wide_columns_to_a_table = 5

// What a narrow column has room for, in characters. A longer word would be broken, and a longer
// title would make the heading too tall to repeat on each sheet.
const longest_narrow_word = 9
const longest_narrow_title = 40

// This has the rows that `table` lists. On paper, it takes the place of the element before it.
pub view Printout(class_id: Text, book: Gradebook, table: data_table.table<Line>) {
  var is_printing = false

  // It has every cell again, so it's only drawn while it's needed. A browser's tools can turn on
  // the print styles with no beforeprint.
  task watch_printing {
    window.on_beforeprint(_ => @is_printing = true)
    window.match_media("print").on_change(event => if event.matches { @is_printing = true })
    window.on_afterprint(_ => @is_printing = false)
  }

  if @is_printing {
    lines = table.rows_at(table.positions)
    <div class="printout">
      for i, shown in columns_by_table(book.quizzes) key i {
        <PrintedTable class_id={class_id} book={book} lines={lines} shown={shown}/>
      }
    </div>
  }
}

view PrintedTable(class_id: Text, book: Gradebook, lines: List<Line>, shown: List<Column>) {
  live table = data_table.table(lines, line => line.id, shown, Query { page_size: rows_to_a_page })

  <GradebookTable class_id={class_id} book={book} table={@table}/>
}

fn columns_by_table(quizzes: [Heading]) -> List<List<Column>> {
  all = gradebook_table.columns(quizzes).map(column => Column { ..column, sortable: false })
  is_wide = quizzes.any(quiz => needs_wide_column(quiz.title))
  across = if is_wide { wide_columns_to_a_table } else { narrow_columns_to_a_table }
  all[1..].chunks(across).map(part => [all[0]] + part)
}

fn needs_wide_column(title: Str) -> Bool {
  title.char_count() > longest_narrow_title
    or title.words().list().any(word => word.char_count() > longest_narrow_word)
}
