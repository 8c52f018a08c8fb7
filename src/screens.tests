// How scenes read back what the page shows.
import test_tabs { BrowserTab, css }
import ./school { School }

pub fn open_gradebook(school: School) -> BrowserTab {
  school.teacher.open_tab("/classes/{school.class_id}/gradebook")
}

// The rows of the screen's one table, with `between` between their cells.
pub fn table_rows(tab: BrowserTab, between: Str = " | ") -> List<Text> {
  width = tab.count(css("thead th"))
  tab.texts(css("tbody :is(th, td)")).chunks(width).map(row => row.join(between))
}

// The button that downloads each of the spreadsheets, and its file's name in the usual scene.
pub table Spreadsheet | button: Str       | file_name: Str {
  scores              | "Download scores" | "Myths.csv"
  gradebook           | "Download"        | "Science gradebook.csv"
}

// Downloads a spreadsheet, and returns its lines as they're written.
pub fn sheet_lines(tab: BrowserTab, sheet: Spreadsheet) -> List<Text> {
  tab.click(sheet.button)
  file = tab.downloads().last() else panic("there's a download")
  expect file.name == sheet.file_name and file.body.starts_with("\u{feff}")
  file.body.utf8_lossy().lines().map(line => Text(line))
}

// The same, without the quotes.
pub fn sheet_rows(tab: BrowserTab, sheet: Spreadsheet) -> List<Text> {
  sheet_lines(tab, sheet).map(line => line.replace("\"", ""))
}

pub fn notice_above_score(tab: BrowserTab) -> Text {
  tab.texts(css(".alert:has(~ .summary)")).join(" ")
}
