// A class's term. It has an address of its own, since the class's screen is shown to the class.
import browser
import icons { Icon }
import extra/data_table { Column, Query }
import /share/limits { max_drops }
import /share/scoring
import /src/addresses
import /src/gradebook { Gradebook }
import /src/quizzes { Heading }
import /src/term_marks { Drops }
import /src/terms { Cell }
import ../format { entry_text, with_minus }
import ../layout { Shell }
import ../quiz_parts { label_of }
import ./gradebook_lines { Line }

// Nearly any class fits on one. The table's endless list would cut names and addresses short.
const rows_to_a_page = 200

// The order and the search are kept in the address, so that Back from a paper returns to them.
view GradebookScreen(
  id: Text,
  edit sort: Text = "",
  edit search: Text = "",
  edit page: Int = 1,
) at "/classes/{id}/gradebook" in Shell {
  live book = await Server.gradebook.show(id)
  live emails = await Server.addresses.in_class(id)
  live lines = gradebook_lines.lines(@book.rows, @emails)
  live table = data_table.table(
    @lines,
    line => line.id,
    columns(@book.quizzes),
    Query { search: @search, sort: @sort, page: @page, page_size: rows_to_a_page },
    default_sort: "name",
    on.query: (@search, @sort, @page) = (value.search, value.sort, value.page),
  )

  var has_more_to_right = false
  var is_printing = false

  // The table's width changes with its quizzes, and its box's with the window.
  fn watch_right_edge(box: HTMLElement) {
    observer = ResizeObserver(_ => @has_more_to_right = can_scroll_right(box))
    observer.observe(box)
    observer.observe(box.query_selector("table") else panic("a data table has one"))
    box.on_scroll(_ => @has_more_to_right = can_scroll_right(box))
  }

  // The printout has every cell again, so it's only drawn while it's needed. A browser's tools can
  // turn on the print styles with no beforeprint.
  fn watch_printing() {
    window.on_beforeprint(_ => @is_printing = true)
    window.match_media("print").on_change(event => if event.matches { @is_printing = true })
    window.on_afterprint(_ => @is_printing = false)
  }

  fn download() {
    latest_emails = await Server.addresses.in_class(id)
    sheet = gradebook_lines.as_csv(@book.quizzes, gradebook_lines.lines(@book.rows, latest_emails))
    Files.download(File([sheet], "{@book.class_name} gradebook.csv"))
  }

  <title>"{@book.class_name}: gradebook"</title>
  <header>
    <hgroup>
      <a class="back" href="/classes/{id}"><Icon name={icons.arrow_left}/>{@book.class_name}</a>
      <h1>"Gradebook"</h1>
    </hgroup>

    // Until the drops are saved, the sheet wouldn't have the ones that the picker shows.
    <button
      disabled={not Server.gradebook.set_drops.pending.is_empty()}
      on.click={await download()}
    >
      <Icon name={icons.download}/>"Download"
    </button>
  </header>
  if @book.quizzes.is_empty() {
    <p class="muted">"Each quiz will get a column here when you close it."</p>
  }
  <div class="row toolbar">
    <data_table.Search table={@table}/>
    <DropPicker class_id={id} drops={@book.drops}/>
  </div>
  <div class="table-frame" on.mount={watch_printing()}>
    <MarksTable
      class_id={id}
      book={@book}
      table={@table}
      class="gradebook pin-first"
      on.mount={watch_right_edge(element)}
    />
    if @has_more_to_right {
      <div class="more-to-right">
        <small>"Scroll for more"<Icon name={icons.arrow_right}/></small>
      </div>
    }
  </div>
  if @is_printing {
    <Printout class_id={id} book={@book} lines={@table.rows_at(@table.positions)}/>
  }
  if @lines.size > rows_to_a_page { <data_table.Footer table={@table}/> }
  <p class="muted rules">
    "The term mark is the sum of the scores that count, as a percentage of those quizzes' top scores. A missed quiz counts as 0, and what's in italics doesn't count. The certain answers are from every closed quiz. To excuse a student from a quiz, open their cell."
  </p>
}

view MarksTable(class_id: Text, book: Gradebook, table: data_table.table<Line>, ...div) {
  <data_table.Table
    table={table}
    label="Gradebook"
    empty="Nobody has joined this class."
    cards={false}
    ...
  >
    view header(index, column) {
      if position_of(book, column.field) is some(at) {
        <QuizHeading quiz={book.quizzes[at]}/>
      } else {
        <data_table.Header table={table} index={index} column={column}/>
      }
    }
    view cell(line, field) {
      if position_of(book, field) is some(at) {
        <QuizCell quiz={book.quizzes[at]} student_id={line.id} cell={line.cells[at]}/>
      } else {
        match field {
          "name" => <div class="student">
            <a href="/classes/{class_id}/gradebook/{line.id}">{line.name}</a>" "
            <small>{line.email}</small>
          </div>
          "percent" => <b>{format.percent(line.percent)}</b>
          "points" => "{with_minus(line.points)} of {line.out_of}"
          else => "{table.cell_text(line, field)}"
        }
      }
    }
  </data_table.Table>
}

// Paper doesn't scroll, so the columns go in tables that fit a portrait sheet, each with the names.
view Printout(class_id: Text, book: Gradebook, lines: List<Line>) {
  live all = columns(book.quizzes).map(column => Column { ..column, sortable: false })
  live across = if book.quizzes.any(quiz => needs_wide_column(quiz.title)) { 5 } else { 8 }

  <div class="printout">
    for i, part in @all[1..].chunks(@across) key i {
      <PrintedPart class_id={class_id} book={book} lines={lines} shown={[@all[0]] + part}/>
    }
  </div>
}

// A narrow one would break a long word, or make the heading too tall to repeat on each sheet.
fn needs_wide_column(title: Str) -> Bool {
  title.char_count() > 40 or title.words().list().any(word => word.char_count() > 9)
}

view PrintedPart(class_id: Text, book: Gradebook, lines: List<Line>, shown: List<Column>) {
  live table = data_table.table(lines, line => line.id, shown, Query { page_size: rows_to_a_page })

  <MarksTable class_id={class_id} book={book} table={@table}/>
}

// The widths are rounded, so the end can be up to a pixel short.
fn can_scroll_right(box: HTMLElement) -> Bool {
  F64(box.scroll_width - box.client_width) - box.scroll_left > 1.0
}

// The totals come first, so that nobody has to scroll past a term of quizzes to find them.
fn columns(quizzes: [Heading]) -> List<Column> {
  totals: List<Column> = [
    data_table.column("name", "Student", also_shows: ["email"]),
    data_table.column("percent", "Term mark", searchable: false),
    data_table.column("points", "Points", searchable: false),
    data_table.column("certain", "Certain", searchable: false),
    data_table.column("certain_and_wrong", "Certain and wrong", searchable: false),
  ]

  totals
    + quizzes.map(quiz => data_table.column(quiz.id, quiz.title, numeric: true, has_data: false))
}

// A quiz's column goes by its id.
fn position_of(book: Gradebook, field: Str) -> Int? {
  book.quizzes.find_where(it => it.id == field)
}

view DropPicker(class_id: Text, drops: Drops) {
  live shown = Server.gradebook.set_drops.pending_for(class_id)?.drops else drops

  <label class="drops">
    "Quizzes to drop"
    <select value={@shown} on.change={Server.gradebook.set_drops(class_id, value)}>
      for count in 0..=max_drops { <option value="{count}">"{count}"</option> }
    </select>
  </label>
  <small class="muted drop-rule">
    "Each student loses the ones that leave them the highest mark, which needn't be their lowest scores, and always keeps one. In a tie, the older goes. A quiz that's “Never dropped” stays, and the others then go only if that doesn't lower the mark."
  </small>
}

view QuizHeading(quiz: Heading) {
  <th scope="col" class="quiz-heading">
    <a href="/quizzes/{quiz.id}" title={quiz.title}>{quiz.title}</a>
    <small>
      "out of {scoring.top_score(quiz.points, quiz.question_count)}"
      if label_of(quiz) is some(label) { ", {label.in_passing}" }
    </small>
  </th>
}

view QuizCell(quiz: Heading, student_id: Str, cell: Cell) {
  <a
    class="entry"
    class.left-out={cell.status is not :counts}
    class.missed={cell.entry is :missed}
    href="/quizzes/{quiz.id}/papers/{student_id}"
  >
    {entry_text(cell.entry).replace("-", "−")}
    if cell.status is :dropped { " " <small>"dropped"</small> }
  </a>
}
