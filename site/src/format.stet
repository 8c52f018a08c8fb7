// How points are written, and how names are ordered.
import locale
import /src/cells { Entry }
import /src/term_marks { Percent }

// Writes +3, −6 or 0.
pub fn signed(points: Int) -> Text {
  if points > 0 { "+{points}" } else { with_minus(points) }
}

// Writes a figure for the screen, where −6 has a true minus sign in place of a hyphen.
pub fn with_minus<T: Shown>(figure: T) -> Text { "{figure}".replace("-", "−") }

// Writes 40.0%, −17.8% or No mark.
pub fn percent(mark: Percent?) -> Text {
  if mark is some(given) { "{with_minus(given)}%" } else { "No mark" }
}

pub fn entry_text(entry: Entry) -> Text {
  match entry {
    :scored(points) => "{points}"
    :missed => "Missed"
    :joined_later => "Joined later"
    :excused => "Excused"
  }
}

pub fn by_name<T: Copy + Owned>(take people: List<T>, name_of: fn(T) -> Text) -> List<T> {
  locale.sort_by(edit people, name_of)
  people
}
