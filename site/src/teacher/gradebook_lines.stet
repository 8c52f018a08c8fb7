// A gradebook's rows, with the addresses, for its table.
import fields
import /src/gradebook { Row }
import /src/term_marks { Percent }
import /src/terms { Cell, Entry }
import ../format { by_name }

pub data Line {
  id: Text,
  name: Text,
  email: Text,
  cells: List<Cell>,
  points: Int,
  out_of: Int,
  percent: Percent?,
  certain: Int,
  certain_and_wrong: Int,
}

pub Line is fields.Fields

// They're in the order of a report's rows. The addresses come by a call of their own, so one is
// blank until that has caught up with the gradebook.
pub fn lines(rows: [Row], addresses: Map<Text, Text>) -> List<Line> {
  joined = rows.map(row => {
    certain = row.term.tallies.filter(tally => tally.confidence is :certain)
    Line {
      id: row.id,
      name: row.name,
      email: addresses.get(row.id) else "",
      cells: row.term.cells,
      points: row.term.mark.points,
      out_of: row.term.mark.out_of,
      percent: row.term.mark.percent,
      certain: certain.sum(tally => tally.total()),
      certain_and_wrong: certain.sum(tally => tally.wrong),
    }
  })

  by_name(joined.sorted_by(line => line.email[..]), line => line.name)
}

pub fn entry_text(entry: Entry) -> Text {
  match entry {
    :scored(points) => "{points}"
    :missed => "Missed"
    :joined_later => "Joined later"
    :excused => "Excused"
  }
}
