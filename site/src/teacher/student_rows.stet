// What a report's rows and the gradebook's have in common, on screen and as spreadsheets.
import csv
import ../format { by_name }

// Puts each student beside their address, in order of name and then of address. The addresses come
// by a call of their own, so one is blank until that has caught up with the students.
pub fn with_addresses<T: Copy + Owned>(
  students: [T],
  addresses: Map<Text, Text>,
  id_of: fn(T) -> Text,
  name_of: fn(T) -> Text,
) -> List<(T, Text)> {
  joined = students.map(student => (student, Text(addresses.get(id_of(student)) else "")))
  by_name(joined.sorted_by(it => it.1[..]), it => name_of(it.0))
}

// Without a byte order mark, Excel garbles any name that has an accent.
pub fn for_excel(take sheet: csv.Writer) -> Text { "\u{feff}{sheet.take_text()}" }
