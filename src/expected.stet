// What a reply should hold, going by the saved rows. Only claims use this. Apart from `as_seen`, it
// shares no helper with the code that builds the replies, so that one slip can't change both.
import calls { Edit }
import server/members { Members }
import ../share/scoring { Answer, Attempt, Points, are_tallies_of, is_wrong_at, promised }
import ./cells { Cell, Entry }
import ./content { Question, Quiz, as_seen }
import ./gradebook { Gradebook }
import ./overlaps { Overlap }
import ./overview { StudentOverview, StudentQuiz }
import ./papers { Paper }
import ./quizzes { Heading }
import ./ranking { QuestionReport, Votes }
import ./reports { Report, StudentScore }
import ./results { Results, Solved }
import ./state { State }
import ./term_marks { Drops, Score }
import ./terms { Term, Transcript }

// ## A student's paper and results

// The page works out the top score from these points and this count.
pub spec fn is_heading(heading: Heading, db: State, quiz_id: Str) -> Bool {
  quiz = db.quizzes.row(quiz_id) else return false
  heading.id == quiz_id
    and heading.title == quiz.title
    and heading.since == quiz.since
    and heading.points == quiz.points
    and heading.question_count == quiz.questions.size
    and heading.is_practice == quiz.is_practice
    and heading.is_never_dropped == quiz.is_never_dropped
}

// It has the quiz's questions in order, each with the student's saved answer.
pub spec fn is_paper(paper: Paper, db: State, quiz_id: Str, student_id: Str) -> Bool {
  quiz = db.quizzes.row(quiz_id) else return false
  is_heading(paper.heading, db, quiz_id)
    and paper.questions.size == quiz.questions.size
    and every i, question in quiz.questions {
      identical(paper.questions[i].question, question)
        and paper.questions[i].answer == db.saved_answer(quiz_id, student_id, question.id)
    }
}

// It's this question, with its saved key.
pub spec fn is_solution(solved: Solved, db: State, quiz_id: Str, question: Question) -> Bool {
  answer_key = db.saved_key(quiz_id, question.id) else return false
  identical(solved.question, question)
    and solved.right_choice == answer_key.right_choice
    and solved.explanation == answer_key.explanation
    and solved.is_corrected == answer_key.is_corrected
}

pub spec fn are_solutions(solutions: [Solved], db: State, quiz_id: Str) -> Bool {
  quiz = db.quizzes.row(quiz_id) else return false
  solutions.size == quiz.questions.size
    and every i, solved in solutions { is_solution(solved, db, quiz_id, quiz.questions[i]) }
}

// A student's saved answer, beside the saved key. `is_solution` says that there is one.
pub spec fn attempt(db: State, quiz_id: Str, student_id: Str, question: Question) -> Attempt {
  Attempt {
    answer: db.saved_answer(quiz_id, student_id, question.id),
    right_choice: db.saved_key(quiz_id, question.id)?.right_choice else 0,
  }
}

pub spec fn attempts(db: State, quiz_id: Str, student_id: Str) -> List<Attempt> {
  quiz = db.quizzes.row(quiz_id) else return []
  quiz.questions.map(question => attempt(db, quiz_id, student_id, question))
}

pub spec fn score(db: State, quiz_id: Str, student_id: Str) -> Int {
  quiz = db.quizzes.row(quiz_id) else return 0
  attempts(db, quiz_id, student_id).sum(it => promised(quiz.points, it))
}

pub spec fn are_results(sent: Results, db: State, quiz_id: Str, student_id: Str) -> Bool {
  quiz = db.quizzes.row(quiz_id) else return false
  saved = attempts(db, quiz_id, student_id)
  is_heading(sent.heading, db, quiz_id)
    and sent.student == (db.names.row(student_id) else "")
    and sent.questions.map(it => it.mark) == saved
    and sent.score == score(db, quiz_id, student_id)
    and (if sent.entry is some(entry) {
      is_entry(entry, db, quiz.class_id, quiz_id, student_id)
    } else {
      db.enrollments.row((quiz.class_id, student_id)) is none
    })
    and are_tallies_of(sent.tallies, saved)
    and every i, scored in sent.questions {
      is_solution(scored.solved, db, quiz_id, quiz.questions[i])
        and scored.earned == promised(quiz.points, scored.mark)
    }
}

// ## A student's class

// It lists just the class's quizzes that have opened, and their term is over the closed ones.
pub spec fn is_overview(shown: StudentOverview, db: State, class_id: Str, student_id: Str) -> Bool {
  (every id: Text {
    shown.quizzes.any(it => it.heading.id == id) == has_opened_in(db, class_id, id)
  })
    and (every listed in shown.quizzes { has_standing(listed, db, class_id, student_id) })
    and is_transcript(shown.transcript, db, class_id, student_id)
}

spec fn has_opened_in(db: State, class_id: Str, quiz_id: Str) -> Bool {
  db.quizzes.row(quiz_id) is some(quiz) and quiz.class_id == class_id and quiz.stage is not :draft
}

// A score would give the key away, so only a closed quiz has one.
pub spec fn has_standing(listed: StudentQuiz, db: State, class_id: Str, student_id: Str) -> Bool {
  stage = db.quizzes.row(listed.heading.id)?.stage
  is_heading(listed.heading, db, listed.heading.id) and match listed.standing {
    :answered(count) =>
      stage == :open and count == db.answers.count_in(:under((listed.heading.id, student_id)))
    :closed(entry) =>
      stage == :closed and is_entry(entry, db, class_id, listed.heading.id, student_id)
  }
}

// ## The term

// It has a row for each student in the class, and for nobody else.
pub spec fn is_gradebook(book: Gradebook, db: State, class_id: Str) -> Bool {
  db.classes.row(class_id)?.drops == book.drops
    and are_closed_quizzes(book.quizzes, db, class_id)
    and (every id: Text {
      book.rows.map(it => it.id).has(id) == (db.enrollments.row((class_id, id)) is not none)
    })
    and every row in book.rows {
      row.name == (db.names.row(row.id) else "")
        and is_term(row.term, book.quizzes, db, class_id, row.id)
    }
}

pub spec fn is_transcript(sent: Transcript, db: State, class_id: Str, student_id: Str) -> Bool {
  db.classes.row(class_id)?.drops == sent.drops
    and are_closed_quizzes(sent.quizzes, db, class_id)
    and is_term(sent.term, sent.quizzes, db, class_id, student_id)
}

// These are the class's closed quizzes, once each, in order of closing.
pub spec fn are_closed_quizzes(headings: [Heading], db: State, class_id: Str) -> Bool {
  (every id: Text {
    headings.any(it => it.id == id)
      == (db.quizzes.row(id) is some(quiz) and quiz.class_id == class_id and quiz.stage is :closed)
  })
    and (every heading in headings { is_heading(heading, db, heading.id) })
    and headings.all_distinct(it => it.id)
    and every i in 1..headings.size { headings[i - 1].since <= headings[i].since }
}

// Its chart is over all of these quizzes, and its mark is over those that count.
pub spec fn is_term(
  term: Term,
  closed: [Heading],
  db: State,
  class_id: Str,
  student_id: Str,
) -> Bool {
  term.cells.size == closed.size
    and (every i, cell in term.cells {
      is_entry(cell.entry, db, class_id, closed[i].id, student_id) and has_status(cell, closed[i])
    })
    and are_tallies_of(term.tallies, closed.flat_map(it => attempts(db, it.id, student_id)))
    and db.classes.row(class_id) is some(classroom)
    and any scores: List<Score?> { is_mark_of(term, scores, closed, classroom.drops) }
}

pub spec fn is_entry(
  entry: Entry,
  db: State,
  class_id: Str,
  quiz_id: Str,
  student_id: Str,
) -> Bool {
  quiz = db.quizzes.row(quiz_id) else return false
  ids = (class_id, student_id)
  latest = db.enrollments.row(ids) else return false
  first = db.first_enrollments.row(ids) else latest
  if db.excuses.row((quiz_id, student_id)) is not none { return entry is :excused }
  if any given in attempts(db, quiz_id, student_id) { given.answer is not none } {
    return entry is :scored(points) and points == score(db, quiz_id, student_id)
  }

  if quiz.since < first.joined_at { entry is :joined_later } else { entry is :missed }
}

// A reason for not counting has to be true, and there has to be one if any is.
pub spec fn has_status(cell: Cell, quiz: Heading) -> Bool {
  match cell.status {
    :excused => cell.entry is :excused
    :joined_later => cell.entry is :joined_later
    :practice => quiz.is_practice
    :nothing_to_win => top_score(quiz) == 0
    :counts => could_count(cell, quiz)
    :dropped => could_count(cell, quiz) and not quiz.is_never_dropped
  }
}

spec fn could_count(cell: Cell, quiz: Heading) -> Bool {
  cell.entry is :scored(_) | :missed and not quiz.is_practice and top_score(quiz) > 0
}

pub spec fn top_score(quiz: Heading) -> Int {
  Points { guessing, fairly_sure, certain } = quiz.points
  quiz.question_count * max(max(guessing.gain, fairly_sure.gain), certain.gain)
}

// `scores` are those of the cells that count, before any are dropped.
pub spec fn is_mark_of(term: Term, scores: [Score?], closed: [Heading], drops: Drops) -> Bool {
  scores.size == closed.size
    and (every i, cell in term.cells { is_counted_as(scores[i], cell, closed[i]) })
    and term_marks.is_term_mark(
      term.mark,
      scores,
      drops,
      term.cells.map(it => it.status is :dropped),
    )
}

pub spec fn is_counted_as(counted: Score?, cell: Cell, quiz: Heading) -> Bool {
  if cell.status is not (:counts | :dropped) { return counted is none }
  counted?.out_of == top_score(quiz)
    and counted?.is_never_dropped == quiz.is_never_dropped
    and counted?.points == (if cell.entry is :scored(points) { points } else { 0 })
}

// ## The teacher's report

pub spec fn is_report(report: Report, db: State, quiz_id: Str) -> Bool {
  are_reported(report.students.map(it => it.id), db, quiz_id)
    and (every row in report.students { is_student_score(row, db, quiz_id) })
    and has_each_question_once(report.questions, db, quiz_id)
    and (every entry in report.questions { counts_everyone(entry, report.students, db, quiz_id) })
    and is_worst_first(report.questions)
    and are_tallies_of(report.tallies, report.students.flat_map(it => attempts(db, quiz_id, it.id)))
}

pub spec fn has_answered(db: State, quiz_id: Str, student_id: Str) -> Bool {
  any question_id: Text {
    db.answers.row((quiz_id, student_id, question_id)) is not none
  }
}

// These are everyone who is in the class or has answered, once each.
pub spec fn are_reported(ids: [Text], db: State, quiz_id: Str) -> Bool {
  db.quizzes.row(quiz_id) is not none
    and (every i, id in ids {
      every j in 0..i { ids[j] != id }
    })
    and every id: Text { ids.has(id) == is_reported(db, quiz_id, id) }
}

pub spec fn is_reported(db: State, quiz_id: Str, student_id: Str) -> Bool {
  quiz = db.quizzes.row(quiz_id) else return false
  db.enrollments.row((quiz.class_id, student_id)) is not none
    or has_answered(db, quiz_id, student_id)
}

// Each student is given with their own address.
pub spec fn are_addresses(sent: Map<Text, Text>, accounts: Members) -> Bool {
  every id, address in sent { accounts.get(id)?.name == address }
}

pub spec fn is_right(attempt: Attempt) -> Bool {
  attempt.answer is some(answer) and answer.choice == attempt.right_choice
}

pub spec fn is_student_score(row: StudentScore, db: State, quiz_id: Str) -> Bool {
  quiz = db.quizzes.row(quiz_id) else return false
  row.name == (db.names.row(row.id) else "")
    and adds_up(row, quiz.points, attempts(db, quiz_id, row.id))
}

pub spec fn adds_up(row: StudentScore, points: Points, saved: [Attempt]) -> Bool {
  row.score == saved.sum(it => promised(points, it))
    and row.right == saved.count(is_right)
    and row.certain_and_wrong == saved.count(it => is_wrong_at(it, :certain))
    and row.blank == saved.count(it => it.answer is none)
    and row.right + row.wrong + row.blank == saved.size
}

pub spec fn has_each_question_once(entries: [QuestionReport], db: State, quiz_id: Str) -> Bool {
  quiz = db.quizzes.row(quiz_id) else return false
  is_permutation(entries.map(it => it.number - 1), range_list(0, quiz.questions.size))
    and every entry in entries {
      1 <= entry.number <= quiz.questions.size
        and is_solution(entry.solved, db, quiz_id, quiz.questions[entry.number - 1])
    }
}

// A question's counts are over all of these students who answered any of the quiz.
pub spec fn counts_everyone(
  entry: QuestionReport,
  students: [StudentScore],
  db: State,
  quiz_id: Str,
) -> Bool {
  took_part = students.filter(it => has_answered(db, quiz_id, it.id))
  has_counts(
    entry,
    took_part.map(it => (it.name, attempt(db, quiz_id, it.id, entry.solved.question))),
  )
}

// `named` has each student's name, and their attempt at this question.
pub spec fn has_counts(entry: QuestionReport, named: [(Text, Attempt)]) -> Bool {
  saved = named.map(it => it.1)
  entry.certain_and_wrong == named.filter(it => is_wrong_at(it.1, :certain)).map(it => it.0)
    and entry.fairly_sure_and_wrong == saved.count(it => is_wrong_at(it, :fairly_sure))
    and entry.right == saved.count(is_right)
    and entry.blank == saved.count(it => it.answer is none)
    and entry.right + entry.wrong + entry.blank == saved.size
    and are_votes(entry.votes, entry.solved.question, saved)
}

// Each count is right, and there's one for every offered answer that someone gave.
pub spec fn are_votes(votes: [Votes], question: Question, saved: [Attempt]) -> Bool {
  (every group in votes { group.count == saved.count(it => it.answer == group.answer) })
    and every choice in question.choices { has_votes_for(choice.id, votes, saved) }
}

pub spec fn has_votes_for(choice: Int, votes: [Votes], saved: [Attempt]) -> Bool {
  every answer: Answer {
    if answer.choice == choice and saved.count(it => it.answer == answer) > 0 {
      votes.any(it => it.answer == answer)
    }
  }
}

pub spec fn is_worst_first(entries: [QuestionReport]) -> Bool {
  every i in 1..entries.size { comes_before(entries[i - 1], entries[i]) }
}

spec fn comes_before(a: QuestionReport, b: QuestionReport) -> Bool {
  if a.certain_and_wrong.size != b.certain_and_wrong.size {
    a.certain_and_wrong.size > b.certain_and_wrong.size
  } else if a.fairly_sure_and_wrong != b.fairly_sure_and_wrong {
    a.fairly_sure_and_wrong > b.fairly_sure_and_wrong
  } else {
    a.number < b.number
  }
}

// ## The warning before a quiz opens or closes

pub spec fn is_teacher_of(db: State, user_id: Str, quiz_id: Str) -> Bool {
  db.quizzes.row(quiz_id) is some(quiz) and db.classes.row(quiz.class_id)?.teacher_id == user_id
}

// It names just the quizzes whose key is at stake, each with its title, its class and its count.
pub spec fn are_overlaps(named: [Overlap], db: State, user_id: Str, quiz_id: Str) -> Bool {
  quiz = db.quizzes.row(quiz_id) else return false
  (every id: Text {
    named.any(it => it.quiz_id == id)
      == (id != quiz_id and is_teacher_of(db, user_id, id) and is_at_stake(db, quiz, id))
  }) and every overlap in named { is_overlap(overlap, db, quiz) }
}

pub spec fn is_overlap(overlap: Overlap, db: State, quiz: Quiz) -> Bool {
  other = db.quizzes.row(overlap.quiz_id) else return false
  overlap.title == other.title
    and db.classes.row(other.class_id)?.name == overlap.class_name
    and overlap.shared_count == shared_count(quiz.questions, other.questions)
}

pub spec fn is_at_stake(db: State, quiz: Quiz, other_id: Str) -> Bool {
  other = db.quizzes.row(other_id) else return false
  (quiz.stage, other.stage) is (:draft, :closed) | (:open, :open)
    and shared_count(quiz.questions, other.questions) > 0
}

pub spec fn shared_count(asked: [Question], others: [Question]) -> Int {
  asked.count(question => others.any(other => is_shared(question, other)))
}

// This goes by the rule for two choices, so a slip in `as_seen` is left to the tests.
pub spec fn is_shared(a: Question, b: Question) -> Bool {
  as_seen(a.prompt) == as_seen(b.prompt)
    and is_permutation(a.choices.map(it => as_seen(it.text)), b.choices.map(it => as_seen(it.text)))
}

// ## An edit

// An Edit only gives up what was typed when it's shown the value that its form began from.
pub spec fn is_typed<T: Owned + Copy + Equal>(change: Edit<T>, value: T) -> Bool {
  any began: T { change.over(began) returns typed and typed == value }
}
