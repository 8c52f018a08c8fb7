// A class's term. It has an address of its own, since the class's screen is shown to the class.
import browser
import icons { Icon }
import extra/data_table { Query }
import /src/addresses
import /src/gradebook
import ../layout { Shell }
import ./drop_picker { DropPicker }
import ./gradebook_lines
import ./gradebook_printout { Printout }
import ./gradebook_table { GradebookTable, rows_to_a_page }
import ./scroll_sign { ScrollSign, right_edge }

// The order and the search are kept in the address, so that Back from a paper returns to them.
view GradebookScreen(
  id: Text,
  edit sort: Text = "",
  edit search: Text = "",
  edit page: Int = 1,
) at "/classes/{id}/gradebook" in Shell {
  live book = await Server.gradebook.show(id)
  live emails = await Server.addresses.in_class(id)
  live lines = gradebook_lines.lines(@book.rows, @emails)
  live table = data_table.table(
    @lines,
    line => line.id,
    gradebook_table.columns(@book.quizzes),
    Query { search: @search, sort: @sort, page: @page, page_size: rows_to_a_page },
    default_sort: "name",
    on.query: (@search, @sort, @page) = (value.search, value.sort, value.page),
  )
  live edge = right_edge()

  fn download() {
    latest_emails = await Server.addresses.in_class(id)
    sheet = gradebook_lines.as_csv(@book.quizzes, gradebook_lines.lines(@book.rows, latest_emails))
    Files.download(File([sheet], "{@book.class_name} gradebook.csv"))
  }

  <title>"{@book.class_name}: gradebook"</title>
  <header>
    <hgroup>
      <a class="back" href="/classes/{id}"><Icon name={icons.arrow_left}/>{@book.class_name}</a>
      <h1>"Gradebook"</h1>
    </hgroup>

    // Until the drops are saved, the sheet wouldn't have the ones that the picker shows.
    <button
      disabled={not Server.gradebook.set_drops.pending.is_empty()}
      on.click={await download()}
    >
      <Icon name={icons.download}/>"Download"
    </button>
  </header>
  if @book.quizzes.is_empty() {
    <p class="muted">"Each quiz will get a column here when you close it."</p>
  }
  <div class="row toolbar">
    <data_table.Search table={@table}/>
    <DropPicker class_id={id} drops={@book.drops}/>
  </div>
  <div class="table-frame">
    <GradebookTable
      class_id={id}
      book={@book}
      table={@table}
      class="gradebook pin-first"
      on.mount={@edge.watch(element)}
    />
    if @edge.has_more { <ScrollSign/> }
  </div>
  <Printout class_id={id} book={@book} table={@table}/>
  if @lines.size > rows_to_a_page { <data_table.Footer table={@table}/> }
  <p class="muted rules">
    "The term mark is the sum of the scores that count, as a percentage of those quizzes' top scores. A missed quiz counts as 0, and what's in italics doesn't count. The certain answers are from every closed quiz. To excuse a student from a quiz, open their cell."
  </p>
}
