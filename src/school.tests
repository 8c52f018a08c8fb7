// The class that scenes begin with, and the steps that they take in it. A method whose name ends in
// "ing" only returns its call, so that a test can choose who sends it.
import calls { Edit, ExportCall, Seen }
import server/scenarios { TestClient }
import ../share/scoring { Answer, Confidence, Points, Stake }
import ./cells { Cell }
import ./classes
import ./content { Choice }
import ./corrections { Correction }
import ./drafts { Script, Wording }
import ./excuses
import ./gradebook { Gradebook, Row }
import ./overview { TeacherOverview }
import ./papers
import ./quiz_view
import ./quizzes
import ./reports { Report }
import ./term_marks { Drops }
import ./users { invited, joined }

pub data School { teacher: TestClient, class_id: Text }

// Tess teaches one class, which has no students yet.
pub fn School.new() -> School { School.start(invited("tess", :teacher).0, "Science") }

pub fn School.start(teacher: TestClient, name: Str) -> School {
  School { class_id: teacher.send(Server.classes.start(name)), teacher }
}

pub fn School.overview(self) -> TeacherOverview {
  :teaching(shown) = @teacher.send(Server.overview.show(@class_id)) else panic("they teach it")
  shown
}

pub fn School.joining(self) -> ExportCall<Text> { Server.classes.join(@overview().code) }

// Has someone who already has an account join the class, or rejoin it, by its code.
pub fn School.admit(self, person: TestClient) { _ = person.send(@joining()) }

// Returns a new student who has joined the class.
pub fn School.enroll(self, name: Str) -> TestClient {
  student = joined(name)
  @admit(student)
  student
}

pub fn School.remove(self, student_id: Str) {
  @teacher.send(Server.classes.remove_student(@class_id, student_id))
}

pub fn School.id_of(self, name: Str) -> Text {
  @overview().students.first_where(it => it.name == name)?.id else panic("they've joined")
}

pub fn is_refused<T: Owned>(person: TestClient, call: ExportCall<T>, reason: Str) -> Bool {
  person.send(call) fails e and e.message.contains(reason)
}

// ## Quizzes

// In a draft, each choice's id is its letter. That differs from its position, and from the id that
// it gets when the quiz opens, so mixing them up shows.
pub fn question(prompt: Str, choices: [Str], right: u8, explanation: Str = "") -> Wording {
  Wording {
    prompt,
    choices: List.filled_by(choices.size, i => Choice { id: Int(u8('A')) + i, text: choices[i] }),
    right_choice: Int(right),
    explanation,
  }
}

// A choice's id in a quiz that has opened.
pub fn choice_id(letter: u8) -> Int { Int(letter - 'A') + 1 }

// All six numbers differ, so that using the wrong one shows.
pub const uneven_points = Points {
  guessing: Stake { gain: 2, loss: 1 },
  fairly_sure: Stake { gain: 5, loss: 4 },
  certain: Stake { gain: 7, loss: 12 },
}

pub data TestQuiz { teacher: TestClient, id: Text, question_ids: List<Text> = [] }

pub fn School.empty_draft(self, title: Str = "Myths") -> TestQuiz {
  TestQuiz { teacher: @teacher, id: @teacher.send(Server.quizzes.create(@class_id, title)) }
}

// This has `uneven_points`, and four questions whose keys are B, A, C and B.
pub fn School.draft(self, title: Str = "Myths") -> TestQuiz {
  var quiz = @empty_draft(title: title)
  quiz.set_points(uneven_points)
  quiz.add(
    question("Seasons?", ["Distance", "Tilt", "Clouds"], 'B', explanation: "The axis leans.")
  )
  quiz.add(question("Veins?", ["Red", "Blue"], 'A'))
  quiz.add(question("Wood?", ["Soil", "Water", "Air"], 'C'))
  quiz.add(question("Bats?", ["Blind", "Sighted"], 'B'))
  quiz
}

pub fn TestQuiz.add(edit self, wording: Wording) {
  @teacher.send(Server.drafts.add_question(@id, wording))
  @question_ids = @script().questions.map(written => written.id)
}

pub fn TestQuiz.set_points(self, points: Points, from: Points = scoring.usual_points) {
  _ = @teacher.send(Server.drafts.set_points(@id, Edit.of(from, points)))
}

pub fn TestQuiz.script(self) -> Script {
  :script(script) = @teacher.send(Server.quiz_view.show(@id)) else panic("it's a draft")
  script
}

pub fn TestQuiz.report(self) -> Report {
  :report(report) = @teacher.send(Server.quiz_view.show(@id)) else panic("it has closed")
  report
}

pub fn TestQuiz.open(self) { @teacher.send(Server.quizzes.open(Seen.of(@script()))) }
pub fn TestQuiz.close(self) { @teacher.send(Server.quizzes.close(@id)) }

pub fn TestQuiz.set_practice(self, is_practice: Bool) {
  @teacher.send(Server.quizzes.set_practice(@id, is_practice))
}

pub fn TestQuiz.set_never_dropped(self, is_never_dropped: Bool) {
  @teacher.send(Server.quizzes.set_never_dropped(@id, is_never_dropped))
}

// Changes a key that has no explanation yet, from one letter to another.
pub fn TestQuiz.correcting(
  self,
  position: Int,
  from: u8,
  to: u8,
  explanation: Str = "",
) -> ExportCall<Correction> {
  change = Edit.of(
    Correction { right_choice: choice_id(from), explanation: "" },
    Correction { right_choice: choice_id(to), explanation },
  )
  Server.corrections.correct_key(@id, @question_ids[position], change)
}

// Copies this quiz to a new draft in one of its teacher's classes.
pub fn TestQuiz.copy_to(self, school: School, title: Str) -> TestQuiz {
  TestQuiz { ..self, id: @teacher.send(Server.quizzes.duplicate(@id, school.class_id, title)) }
}

pub fn School.open_quiz(self, title: Str = "Myths") -> TestQuiz {
  quiz = @draft(title: title)
  quiz.open()
  quiz
}

// An open quiz whose keys are all A.
pub fn School.plain_quiz(
  self,
  title: Str,
  question_count: Int,
  points: Points = scoring.usual_points,
) -> TestQuiz {
  var quiz = @empty_draft(title: title)
  if points != scoring.usual_points { quiz.set_points(points) }
  for _ in 0..question_count { quiz.add(question("Why?", ["Yes", "No"], 'A')) }
  quiz.open()
  quiz
}

// ## Answers
// Scenes write an answer as its letter and its confidence, from 1 for guessing to 3 for certain.
// So "B3" is certain of B, and "--" is a blank.

fn parse_answer(text: Str) -> Answer? {
  if text == "--" { return none }
  Answer { choice: choice_id(text[0]), confidence: Confidence.all[text[1] - '1'] }
}

fn write_answer(answer: Answer?) -> Text {
  given = answer else return "--"
  "{Char('A' + u8(given.choice - 1))}{Int(given.confidence) + 1}"
}

pub fn TestQuiz.answering(self, position: Int, answer: Str) -> ExportCall<()> {
  Server.papers.save_answer(@id, @question_ids[position], parse_answer(answer))
}

// Sends answers to the questions in order, as in "B3 -- C1".
pub fn TestQuiz.sit(self, student: TestClient, answers: Str) {
  for position, answer in answers.split(' ').list() { student.send(@answering(position, answer)) }
}

// Has each of these students sit the quiz, and closes it.
pub fn TestQuiz.finish(self, papers: [(TestClient, Str)]) {
  for (student, answers) in papers { @sit(student, answers) }
  @close()
}

pub fn TestQuiz.answers_of(self, student: TestClient) -> Text {
  answers = match student.send(Server.quiz_view.show(@id)) {
    :paper(paper) => paper.questions.map(it => it.answer)
    :results(results) => results.questions.map(it => it.mark.answer)
    else => panic("they're a student")
  }

  answers.map(write_answer).join(" ")
}

// ## The gradebook

pub fn School.gradebook(self) -> Gradebook { @teacher.send(Server.gradebook.show(@class_id)) }

pub fn School.row_of(self, name: Str) -> Row {
  @gradebook().rows.first_where(row => row.name == name) else panic("they're in the class")
}

pub fn School.set_drops(self, drops: Drops) {
  @teacher.send(Server.gradebook.set_drops(@class_id, drops))
}

pub fn TestQuiz.excusing(self, student_id: Str, is_excused: Bool) -> ExportCall<()> {
  Server.excuses.set_excused(@id, student_id, is_excused)
}

pub fn School.excuse(self, name: Str, quiz: TestQuiz) {
  @teacher.send(quiz.excusing(@id_of(name), true))
}

// Writes a student's row, as in "(-6), -2, missed = -2 of 42, -4.8", where the first was dropped.
pub fn School.term_of(self, name: Str) -> Text {
  term = @row_of(name).term
  percent = if term.mark.percent is some(mark) { "{mark}" } else { "no mark" }
  "{term.cells.map(write_cell).join(", ")} = {term.mark.points} of {term.mark.out_of}, {percent}"
}

fn write_cell(cell: Cell) -> Text {
  words: Text = match cell.entry {
    :scored(points) => "{points}"
    :missed => "missed"
    :joined_later => "later"
    :excused => "excused"
  }

  if cell.status is :dropped { "({words})" } else { words }
}
