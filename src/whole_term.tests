// Plays generated terms on the server and on a plain model, which is written from the rules in
// NOTES.md, and compares each row of the gradebook and what each student is shown.
import calls
import test_tabs
import server/scenarios { TestClient, kill, start }
import ./main { play }
import ./overview
import ./school { School, TestQuiz }
import ./screens { notice_above_score }
import ./users { invited }

type Student = ann | bo
type Position = Int where 0 <= it <= 3
type QuestionCount = Int where 1 <= it <= 3
type DropCount = Int where 0 <= it <= 3

// A student gives the same answer to every question of a quiz. On the usual points, each earns
// `if_a` while the key is A, and `if_b` once it has been corrected.
table Work | answer: Str | if_a: Int | if_b: Int {
  blank    | "--"        | 0         | 0
  guess    | "B1"        | 0         | 1
  fair     | "A2"        | 2         | -2
  sure     | "A3"        | 3         | -6
  mistaken | "B3"        | -6        | 3
}

type Step =
  | join(Student)
  | remove(Student)
  | hold_quiz(QuestionCount, Work, Work)
  | excuse(Student, Position, Bool)
  | practice(Position, Bool)
  | never_drop(Position, Bool)
  | set_drops(DropCount)
  | correct(Position)
  | crash

type Steps = List<Step> where it.size <= 12

// The lists have one item for each student.
data Held {
  quiz: TestQuiz,
  work: List<Work>,
  had_joined: List<Bool>,
  is_excused: List<Bool> = [false, false],
  is_practice: Bool = false,
  is_never_dropped: Bool = false,
  is_corrected: Bool = false,
}

// A correction changes only the first question's key.
fn Held.score(self, who: Int) -> Int {
  work = @work[who]
  (@quiz.question_ids.size - 1) * work.if_a + (if @is_corrected { work.if_b } else { work.if_a })
}

fn Held.words(self, who: Int) -> Text {
  if @is_excused[who] { return "excused" }
  if @work[who] is not :blank { return "{@score(who)}" }
  if @had_joined[who] { "missed" } else { "later" }
}

data Model {
  school: School,
  people: List<(TestClient, Text)>,
  held: List<Held> = [],
  is_enrolled: List<Bool> = [false, false],
  has_joined: List<Bool> = [false, false],
  drops: Int = 0,
}

// Every way to pick `count` of these, with those that pick older ones first.
fn picks(positions: [Int], count: Int) -> List<List<Int>> {
  if count <= 0 { return [[]] }
  first = positions.first() else return []
  picks(positions[1..], count - 1).map(rest => [first] + rest) + picks(positions[1..], count)
}

// It's written as `School.term_of` writes it.
fn Model.row(self, who: Int) -> Text {
  positions = List.filled_by(@held.size, i => i)
  counting = positions.filter(
    i => not @held[i].is_practice and not ["excused", "later"].has(@held[i].words(who))
  )

  // The most drops are tried first, so fewer are taken only if they leave a higher mark.
  others = counting.filter(i => not @held[i].is_never_dropped)
  var choices = List<List<Int>>(), dropped = List<Int>(), points = 0, top = 0
  for count in reverse 0..=min(@drops, counting.size - 1) { choices.append(picks(others, count)) }
  for pick in choices {
    kept = counting.filter(i => not pick.has(i))
    (sum, most) =
      (kept.sum(i => @held[i].score(who)), kept.sum(i => 3 * @held[i].quiz.question_ids.size))
    if top == 0 or sum * top > points * most { (dropped, points, top) = (pick, sum, most) }
  }

  cells =
    positions.map(i => if dropped.has(i) { "({@held[i].words(who)})" } else { @held[i].words(who) })
  mark = if top == 0 {
    "no mark"
  } else {
    ((F64(points * 1000) / F64(top)).round() / 10.0).to_fixed(1)
  }

  "{cells.join(", ")} = {points} of {top}, {mark}"
}

fn Model.hold_quiz(edit self, question_count: Int, work: [Work]) {
  quiz = @school.plain_quiz("Quiz", question_count)
  done = List.filled_by(2, who => if @is_enrolled[who] { work[who] } else { Work.blank })
  for who, given in done {
    if given is not :blank {
      quiz.sit(@people[who].0, "{given.answer} ".repeat(question_count).trim())
    }
  }

  quiz.close()
  @held.push(Held { quiz, work: done, had_joined: @has_joined })
}

fn Model.play(edit self, step: Step) {
  teacher = copy @school.teacher
  match step {
    :join(student) => {
      @school.admit(@people[Int(student)].0)
      (@is_enrolled[Int(student)], @has_joined[Int(student)]) = (true, true)
    }
    :remove(student) => {
      @school.remove(@people[Int(student)].1)
      @is_enrolled[Int(student)] = false
    }
    :hold_quiz(question_count, anns, bos) => @hold_quiz(question_count, [anns, bos])
    :excuse(student, at, is_excused) => {
      edit held = @held[at % @held.size]
      is_refused = teacher.send(held.quiz.excusing(@people[Int(student)].1, is_excused)) fails _
      expect is_refused == not @is_enrolled[Int(student)]
      if not is_refused { held.is_excused[Int(student)] = is_excused }
    }
    :practice(at, is_practice) => {
      edit held = @held[at % @held.size]
      held.quiz.set_practice(is_practice)
      held.is_practice = is_practice
    }
    :never_drop(at, is_never_dropped) => {
      edit held = @held[at % @held.size]
      held.quiz.set_never_dropped(is_never_dropped)
      held.is_never_dropped = is_never_dropped
    }
    :set_drops(drops) => {
      @school.set_drops(drops)
      @drops = drops
    }
    :correct(at) => {
      edit held = @held[at % @held.size]
      (from, to): (u8, u8) = if held.is_corrected { ('B', 'A') } else { ('A', 'B') }
      _ = teacher.send(held.quiz.correcting(0, from, to))
      held.is_corrected = not held.is_corrected
    }
    :crash => {
      kill()
      start([])
    }
  }
}

fn Model.compare(self) {
  enrolled = Student.all.filter(student => @is_enrolled[Int(student)])
  expect @school.gradebook().rows.map(row => row.name).sorted() == enrolled.map(it => Text(it.name))
  for student in enrolled {
    expect @school.term_of(student.name) == @row(Int(student))
    shown = @people[Int(student)].0.send(Server.overview.show(@school.class_id))
    expect shown is :attending(own) and own.transcript.term == @school.row_of(student.name).term
  }
}

// A quiz's own page has the words that the student's list has, and says if they mean it's left out.
fn Model.compare_pages(self) {
  for who, (student, _) in @people {
    if not @is_enrolled[who] { continue }
    for held in @held {
      (words, is_left_out) = match held.words(who) {
        "missed" => ("Missed", false)
        "later" => ("Joined later", true)
        "excused" => ("Excused", true)
        else => ("", false)
      }

      tab = student.open_tab("/quizzes/{held.quiz.id}")
      notice = notice_above_score(tab)
      expect notice.cut('.').0 == words
        and notice.contains("isn't in your term mark") == is_left_out
      tab.close()
    }
  }
}

test "a term agrees with a plain model" (first: (Work, Work), drops: DropCount, steps: Steps)
    with scenarios, test_tabs {
  set_time_limit(5m)
  play(() => {
    var model = Model { school: School(), people: Student.all.map(it => invited(it.name)) }

    // Ann has two quizzes and Bo has one, so that most steps have something to change.
    opening: List<Step> = [
      :join(:ann),
      :hold_quiz(1, first.0, :blank),
      :join(:bo),
      :hold_quiz(2, first.1, first.0),
      :set_drops(drops),
    ]

    for step in opening { model.play(step) }
    model.compare()
    for step in steps {
      model.play(step)
      model.compare()
    }

    model.compare_pages()
  })
}
