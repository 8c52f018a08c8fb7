// One student's term in a class: how each closed quiz went, and the mark that those add up to.
// None of it is saved, so it follows a corrected key.
import server/backend { User }
import ../share/scoring { Mark, Tally }
import ./access
import ./quizzes { Heading }
import ./results
import ./state { State }
import ./term_marks { Drops, Score, TermMark }

// What a cell of the gradebook says.
pub type Entry = scored(Int) | missed | joined_later | excused

// Whether a quiz is in a student's mark, or else why not.
pub type Status = counts | dropped | excused | practice | nothing_to_win | joined_later

pub data Cell { entry: Entry, status: Status }

// There's a cell for each closed quiz, and `tallies` cover them all, whether they count or not.
pub data Term { cells: List<Cell>, mark: TermMark, tallies: List<Tally> }

// One student's term, with what's needed to explain it. It has a cell for each of the `quizzes`.
pub data Transcript { drops: Drops, quizzes: List<Heading>, term: Term }

// A closed quiz with each question's id and right choice, which are read once for the whole class.
pub data Column { heading: Heading, keys: List<(Text, Int)> }

// A class's closed quizzes, in order of closing.
pub fn columns(db: State, user: User, class_id: Str) -> List<Column> {
  quizzes.in_class(db, user, class_id)
    .filter(it => it.stage is :closed)
    .sorted_by(it => (it.since, it.id[..]))
    .map(heading => Column {
      heading,
      keys: results.solutions(db, user, heading.id).map(it => (it.question.id, it.right_choice)),
    })
}

pub fn of_student(db: State, user: User, class_id: Str, closed: [Column], student_id: Str) -> Term {
  joined_at = access.first_joined(db, user, class_id, student_id)
  papers = closed.map(column => marks_in(db, user, column, student_id))
  entries: List<Entry> = List.filled_by(closed.size, i => {
    if access.is_excused(db, user, closed[i].heading.id, student_id) { return :excused }
    entry_for(closed[i].heading, papers[i], joined_at)
  })

  var cells = List.filled_by(closed.size, i => Cell {
    entry: entries[i],
    status: status_of(closed[i].heading, entries[i]),
  })

  scores = List.filled_by(closed.size, i => counting_score(closed[i].heading, cells[i]))
  is_dropped = term_marks.choose_drops(scores, access.visible_class(db, user, class_id).drops)
  for i, edit cell in cells {
    if is_dropped[i] { cell.status = :dropped }
  }

  Term {
    cells,
    mark: term_marks.add_up(scores, is_dropped),
    tallies: scoring.tallies(papers.flat_map(marks => marks)),
  }
}

pub fn transcript(
  db: State,
  user: User,
  class_id: Str,
  closed: [Column],
  student_id: Str,
) -> Transcript {
  Transcript {
    drops: access.visible_class(db, user, class_id).drops,
    quizzes: closed.map(column => column.heading),
    term: of_student(db, user, class_id, closed, student_id),
  }
}

pub fn marks_in(db: State, user: User, column: Column, student_id: Str) -> List<Mark> {
  answers = access.answers(db, user, column.heading.id, student_id)
  column.keys.map(((question_id, right_choice)) => Mark {
    answer: answers.get(question_id),
    right_choice,
  })
}

// An answer shows that they were in the class, even if the join on record is a later one.
fn entry_for(quiz: Heading, marks: [Mark], joined_at: Moment) -> Entry {
  if marks.any(mark => mark.answer is not none) {
    return :scored(scoring.score(quiz.points, marks))
  }

  if quiz.since < joined_at { :joined_later } else { :missed }
}

fn status_of(quiz: Heading, entry: Entry) -> Status {
  if entry is :excused { return :excused }
  if quiz.is_practice { return :practice }
  if scoring.top_score(quiz.points, quiz.question_count) == 0 { return :nothing_to_win }
  if entry is :joined_later { :joined_later } else { :counts }
}

fn counting_score(quiz: Heading, cell: Cell) -> Score? {
  if cell.status is not :counts { return none }
  Score {
    points: if cell.entry is :scored(points) { points } else { 0 },
    out_of: scoring.top_score(quiz.points, quiz.question_count),
  }
}
