// Plays generated lessons on the server and on a plain model, and compares what everyone is shown.
// The proofs are about one call at a time, so this covers how they fit together.
import server/scenarios { TestClient, kill, start }
import ./main { play }
import ./school { School, TestQuiz, question }

type Student = ann | bo

// The quiz has two questions with two choices each, so that steps often meet.
type Position = Int where 0 <= it <= 1
type Letter = u8 where 'A' <= it <= 'B'
type Level = Int where 1 <= it <= 3

type Step =
  | answer(Student, Position, Letter, Level)
  | clear(Student, Position)
  | remove(Student)
  | rejoin(Student)
  | correct(Position, Letter)
  | excuse(Student, Bool)
  | practice(Bool)
  | never_drop(Bool)
  | drop_one
  | crash

type Steps = List<Step> where it.size <= 10

// An answer is written as in school.tests.
data Model {
  keys: List<u8> = ['B', 'A'],
  answers: List<List<Text>> = [["--", "--"], ["--", "--"]],
  is_enrolled: List<Bool> = [true, true],
  is_open: Bool = true,
}

// This is the usual scale.
fn Model.score(self, student: Student) -> Int {
  var total = 0
  for i, answer in @answers[Int(student)] {
    if answer == "--" { continue }
    points = if answer[0] == @keys[i] { [1, 2, 3] } else { [0, -2, -6] }
    total += points[answer[1] - '1']
  }

  total
}

data Lesson { school: School, quiz: TestQuiz, clients: List<TestClient>, model: Model = Model {} }

fn Lesson.new() -> Lesson {
  school = School()
  var quiz = school.empty_draft()
  for right in Model {}.keys { quiz.add(question("Why?", ["Yes", "No"], right)) }
  quiz.open()
  Lesson { clients: Student.all.map(student => school.enroll(student.name)), school, quiz }
}

fn Lesson.answer(edit self, student: Student, position: Position, answer: Str) {
  is_refused = @clients[Int(student)].send(@quiz.answering(position, answer)) fails _
  expect is_refused == not (@model.is_open and @model.is_enrolled[Int(student)])
  if not is_refused { @model.answers[Int(student)][position] = answer }
}

fn Lesson.correct(edit self, position: Position, letter: Letter) {
  is_refused =
    @school.teacher.send(@quiz.correcting(position, @model.keys[position], letter)) fails _
  expect is_refused == @model.is_open
  if not is_refused { @model.keys[position] = letter }
}

fn Lesson.play(edit self, step: Step) {
  match step {
    :answer(student, position, letter, level) => @answer(student, position, "{Char(letter)}{level}")
    :clear(student, position) => @answer(student, position, "--")
    :remove(student) => if @model.is_enrolled[Int(student)] {
      id = @school.id_of(student.name)
      @school.remove(id)
      @model.is_enrolled[Int(student)] = false
    }
    :rejoin(student) => {
      @school.admit(@clients[Int(student)])
      @model.is_enrolled[Int(student)] = true
    }
    :correct(position, letter) => @correct(position, letter)
    // These four leave the model alone, since they change no answer, score or count.
    :excuse(student, is_excused) => if @model.is_enrolled[Int(student)] {
      excusing = @quiz.excusing(@school.id_of(student.name), is_excused)
      expect (@school.teacher.send(excusing) fails _) == @model.is_open
    }
    :practice(is_practice) => @quiz.set_practice(is_practice)
    :never_drop(is_never_dropped) => @quiz.set_never_dropped(is_never_dropped)
    :drop_one => @school.set_drops(1)
    :crash => {
      kill()
      start([])
    }
  }
}

fn Lesson.compare(self) {
  for student in Student.all {
    if @model.is_enrolled[Int(student)] {
      expect @quiz.answers_of(@clients[Int(student)]) == @model.answers[Int(student)].join(" ")
    }
  }

  if @model.is_open { return }
  report = @quiz.report()
  listed =
    Student.all.filter(it => @model.is_enrolled[Int(it)] or @model.answers[Int(it)] != ["--", "--"])
  expect report.students.map(it => "{it.name} {it.score}").sorted()
    == listed.map(it => "{it.name} {@model.score(it)}")

  took_part = @model.answers.filter(sheet => sheet != ["--", "--"])
  for entry in report.questions {
    (given, key) = (took_part.map(sheet => sheet[entry.number - 1]), @model.keys[entry.number - 1])
    expect entry.certain_and_wrong.size == given.count(it => it[0] != key and it[1] == '3')
    expect entry.votes.sum(it => it.count) + entry.blank == took_part.size
  }
}

test "a lesson agrees with a plain model" (while_open: Steps, afterward: Steps) with scenarios {
  set_time_limit(5m)
  play(() => {
    var lesson = Lesson()
    for step in while_open {
      lesson.play(step)
      lesson.compare()
    }

    lesson.quiz.close()
    lesson.model.is_open = false
    lesson.compare()
    for step in afterward {
      lesson.play(step)
      lesson.compare()
    }
  })
}
