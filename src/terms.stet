// One student's term in a class: how each closed quiz went, and the mark that those add up to.
// None of it is saved, so it follows a corrected key.
import server/backend { User }
import ../share/scoring { Attempt, Tally }
import ./access
import ./cells { Cell }
import ./expected
import ./quizzes { Heading }
import ./results
import ./state { State }
import ./term_marks { Drops, Score, TermMark }

// There's a cell for each closed quiz, and `tallies` cover them all, whether they count or not.
pub data Term { cells: List<Cell>, mark: TermMark, tallies: List<Tally> }

// One student's term, with what's needed to explain it. It has a cell for each of the `quizzes`.
pub data Transcript { drops: Drops, quizzes: List<Heading>, term: Term }

// A closed quiz with each question's id and right choice, which are read once for the whole class.
pub data Column { heading: Heading, keys: List<(Text, Int)> }

pub spec fn are_columns(closed: [Column], db: State, class_id: Str) -> Bool {
  expected.are_closed_quizzes(closed.map(it => it.heading), db, class_id)
    and every column in closed { has_saved_keys(column, db) }
}

spec fn has_saved_keys(column: Column, db: State) -> Bool {
  quiz = db.quizzes.row(column.heading.id) else return false
  column.keys.size == quiz.questions.size and every i, (question_id, right_choice) in column.keys {
    question_id == quiz.questions[i].id
      and db.saved_key(column.heading.id, question_id)?.right_choice == right_choice
  }
}

// A class's closed quizzes, in order of closing.
pub fn columns(db: State, user: User, class_id: Str) -> List<Column> {
  proved require access.teaches(db, user, class_id) or db.attends(user.id, class_id)
  claim if succeeds { are_columns(result, db, class_id) }

  headings = closed_quizzes(db, user, class_id)
  closed = headings.map(heading => with_keys(db, user, heading))
  prove identical(closed.map(it => it.heading), headings)
  closed
}

fn closed_quizzes(db: State, user: User, class_id: Str) -> List<Heading> {
  proved require access.teaches(db, user, class_id) or db.attends(user.id, class_id)
  claim if succeeds { expected.are_closed_quizzes(result, db, class_id) }

  listed = quizzes.in_class(db, user, class_id)
  closed = listed.filter(it => it.stage is :closed)
  prove closed.all_distinct(it => it.id)
  spec unsorted = closed
  ordered = closed.sorted_by(it => (it.since, it.id[..]))
  proof permutation_distinct(ordered, unsorted, it => it.id)
  ordered
}

fn with_keys(db: State, user: User, heading: Heading) -> Column {
  claim if succeeds {
    identical(result.heading, heading) and has_saved_keys(result, db)
  }

  solutions = results.solutions(db, user, heading.id)
  Column { heading, keys: solutions.map(it => (it.question.id, it.right_choice)) }
}

pub fn of_student(db: State, user: User, class_id: Str, closed: [Column], student_id: Str) -> Term {
  proved require are_columns(closed, db, class_id)
  claim if succeeds {
    expected.is_term(result, closed.map(it => it.heading), db, class_id, student_id)
  }

  // Only that student and the class's teacher get it.
  claim if succeeds {
    student_id == user.id or db.classes.row(class_id)?.teacher_id == user.id
  }

  joined_at = access.first_joined(db, user, class_id, student_id)
  papers = closed.map(column => attempts_in(db, user, column, student_id))
  before_drops = List.filled_by(closed.size, i => {
    quiz = closed[i].heading
    is_excused = access.is_excused(db, user, quiz.id, student_id)
    entry = cells.entry_for(quiz, papers[i], joined_at, is_excused)
    Cell { entry, status: cells.status_for(quiz, entry) }
  })

  drops = access.visible_class(db, user, class_id).drops
  scores = List.filled_by(closed.size, i => counting_score(closed[i].heading, before_drops[i]))
  is_dropped = term_marks.choose_drops(scores, drops)
  term = Term {
    cells: List.filled_by(closed.size, i => {
      if is_dropped[i] { Cell { ..before_drops[i], status: :dropped } } else { before_drops[i] }
    }),
    mark: term_marks.add_up(scores, is_dropped),
    tallies: scoring.tallies(papers.flat_map(attempts => attempts)),
  }

  spec headings = closed.map(it => it.heading)
  prove every i, cell in before_drops {
    expected.is_entry(cell.entry, db, class_id, headings[i].id, student_id)
  }

  prove term.cells.map(it => it.status is :dropped) == is_dropped
  prove every i, cell in before_drops { expected.has_status(cell, headings[i]) }
  prove every i, cell in before_drops { cell.status is :counts or not is_dropped[i] }
  prove every i, cell in term.cells { expected.has_status(cell, headings[i]) }
  prove expected.is_mark_of(term, scores, headings, drops)
  proof flat_map_same(
    papers,
    attempts => attempts,
    headings,
    it => expected.attempts(db, it.id, student_id),
  )
  term
}

pub fn transcript(
  db: State,
  user: User,
  class_id: Str,
  closed: [Column],
  student_id: Str,
) -> Transcript {
  proved require are_columns(closed, db, class_id)
  claim if succeeds { expected.is_transcript(result, db, class_id, student_id) }

  Transcript {
    drops: access.visible_class(db, user, class_id).drops,
    quizzes: closed.map(column => column.heading),
    term: of_student(db, user, class_id, closed, student_id),
  }
}

fn attempts_in(db: State, user: User, column: Column, student_id: Str) -> List<Attempt> {
  proved require has_saved_keys(column, db)
  claim if succeeds {
    identical(result, expected.attempts(db, column.heading.id, student_id))
  }

  answers = access.answers(db, user, column.heading.id, student_id)
  column.keys.map(((question_id, right_choice)) => Attempt {
    answer: answers.get(question_id),
    right_choice,
  })
}

fn counting_score(quiz: Heading, cell: Cell) -> Score? {
  if cell.status is not :counts { return none }
  Score {
    points: if cell.entry is :scored(points) { points } else { 0 },
    out_of: scoring.top_score(quiz.points, quiz.question_count),
    is_never_dropped: quiz.is_never_dropped,
  }
}
