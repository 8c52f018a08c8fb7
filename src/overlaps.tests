import calls { Edit }
import test_tabs { BrowserTab, css }
import server/scenarios { becomes_true, wait }
import ./content { Choice, Stage }
import ./drafts
import ./main { play }
import ./pasted_text { Disguise, Look, pasted_as }
import ./school { School, TestQuiz, question }
import ./users { invited }

with scenarios, test_tabs

// Presses "Open quiz" or "Close quiz", and leaves the confirmation showing.
fn asking(quiz: TestQuiz, button: Str) -> BrowserTab {
  tab = quiz.teacher.open_tab("/quizzes/{quiz.id}")
  tab.click(button)
  expect tab.count(css("dialog")) == 1
  tab
}

fn warnings(tab: BrowserTab) -> List<Text> {
  named = tab.texts(css("dialog li"))
  expect tab.count(css("dialog .warning")) == min(named.size, 1)
  named
}

test "closing a quiz warns of its open copy, and holds back no results" {
  play(() => {
    (tess, _) = invited("tess", :teacher)
    (morning, evening) = (School.start(tess, "Morning"), School.start(tess, "Evening"))
    (myths, ann) = (morning.draft(), morning.enroll("ann"))
    second = myths.copy_to(evening, "Myths 2")
    changes = [
      question("Summer?", ["Distance", "Tilt", "Clouds"], 'B'),
      question("Veins?", ["Blue", "Red"], 'B'),
    ]
    for i, wording in changes {
      copied = copy second.script().questions[i]
      change = Edit.of(copied.wording, wording)
      _ = tess.send(Server.drafts.edit_question(second.id, copied.id, change))
    }

    for quiz in [myths, second] {
      opening = asking(quiz, "Open quiz")
      expect warnings(opening).is_empty()
      opening.click("Open it")
    }

    tab = asking(myths, "Close quiz")
    expect warnings(tab) == ["“Myths 2” in Evening: 3 shared questions"]
    tab.click("Cancel")
    myths.sit(ann, "B3")
    wait(1s)
    tab.click("Close quiz")
    tab.click("Close it")
    expect ann.open_tab("/quizzes/{myths.id}").is_visible("7 out of 28")
    expect warnings(asking(second, "Close quiz")).is_empty()
  })
}

test "opening a quiz warns of a question that was typed again, but only its own teacher's" {
  play(() => {
    ((tess, _), (tom, _)) = (invited("tess", :teacher), invited("tom", :teacher))
    morning = School.start(tess, "Morning")
    morning.admit(tom)
    morning.open_quiz().close()
    toms = School.start(tom, "Art").draft(title: "Tom's")
    opening = asking(toms, "Open quiz")
    expect warnings(opening).is_empty()
    opening.click("Open it")
    if each(true, false) { toms.close() }

    var retake = morning.empty_draft(title: "Retake")
    retake.add(question("Veins?", ["Red", "Blue"], 'A'))
    retake.add(question("Wood?", ["Soil", "Sun", "Air"], 'C'))
    tab = asking(retake, "Open quiz")
    expect warnings(tab) == ["“Myths” in Morning: 1 shared question"]
    tab.click("Open it")
    expect warnings(asking(retake, "Close quiz")).is_empty()
  })
}

// Neither confirmation has anything to warn of when it's first shown.
test "a confirmation that's left showing warns of a key that comes out meanwhile" {
  play(() => {
    school = School()
    (myths, retake) = (school.open_quiz(), school.draft(title: "Retake"))
    tab = asking(retake, "Open quiz")
    expect warnings(tab).is_empty()
    myths.close()
    expect becomes_true(5s, () => warnings(tab) == ["“Myths” in Science: 4 shared questions"])
  })
}

test "a quiz isn't opened or closed before the warning can be shown" {
  play(() => {
    school = School()
    (myths, _) = (school.open_quiz(), school.open_quiz(title: "Retake"))
    tab = school.teacher.open_tab("/quizzes/{myths.id}")
    tab.set_network(:offline)
    tab.click("Close quiz")
    wait(each(1s, 2m))
    expect tab.is_disabled("Close it")
    tab.set_network(:ok)
    expect becomes_true(1m, () => tab.is_enabled("Close it"))
    expect warnings(tab) == ["“Retake” in Science: 4 shared questions"]
  })
}

test "a draft that changes behind its confirmation isn't opened" {
  play(() => {
    var quiz = School().draft()
    tab = asking(quiz, "Open quiz")
    quiz.add(question("Why?", ["Yes", "No"], 'A'))
    wait(2s)
    tab.click("Open it")
    expect tab.count(css("dialog")) == 0 and tab.has_text(css("body"), "changed")
    expect quiz.script().questions.size == 5
  })
}

// Each is the question in "Myths", with one difference.
table Rewrite     | prompt: Str              | choice: Str   | is_shared: Bool {
  end_space       | "Why is café 0? "        | "no one"      | true
  end_line_break  | "Why is café 0?\n"       | "no one"      | true
  start_space     | " Why is café 0?"        | "no one"      | true
  no_break        | "Why is café\u{a0}0?"    | "no one"      | true
  zero_width      | "Why is ca\u{200b}fé 0?" | "no one"      | true
  split_accent    | "Why is cafe\u{301} 0?"  | "no one"      | true
  no_break_choice | "Why is café 0?"         | "no\u{a0}one" | true
  small_letter    | "why is café 0?"         | "no one"      | false
  two_spaces      | "Why  is café 0?"        | "no one"      | false
  line_break      | "Why is\ncafé 0?"        | "no one"      | false
  one_word        | "Why is café 0?"         | "noone"       | false
  two_line_choice | "Why is café 0?"         | "no\none"     | false
}

test "a difference that nobody can see doesn't silence a warning, and any other does" {
  set_time_limit(5m)
  play(() => {
    (rewrite, school) = (each(Rewrite.all), School())
    art = School.start(invited("tom", :teacher).0, "Art")
    var myths = school.empty_draft(), again = school.empty_draft(title: "Again")
    var toms = art.empty_draft(), retake = school.empty_draft(title: "Retake")
    myths.add(question("Why is café 0?", ["no one", "b"], 'A'))
    wording = question(rewrite.prompt, [rewrite.choice, "b"], 'A')
    again.add(wording)
    toms.add(wording)
    retake.add(wording)

    for quiz in [myths, again] { quiz.open() }
    for (quiz, other) in [(myths, "Again"), (again, "Myths")] {
      expect warnings(asking(quiz, "Close quiz")) == warning_of(other, rewrite.is_shared)
    }

    myths.close()
    expect warnings(asking(retake, "Open quiz")) == warning_of("Myths", rewrite.is_shared)
    expect warnings(asking(toms, "Open quiz")).is_empty()
    expect retake.script().questions[0].wording == wording
  })
}

fn warning_of(title: Str, is_shared: Bool) -> List<Text> {
  if is_shared { ["“{title}” in Science: 1 shared question"] } else { [] }
}

// ## Against a plain model

type Visible = Look where it is not :nothing
type Disguises = List<Disguise> where it.size <= 6

// Its text and its first choice look like these, and each is pasted with the disguises.
fn pasted_question(looks: (Visible, Visible), disguises: [Disguise]) -> Question {
  Question {
    id: "id",
    prompt: pasted_as(looks.0, disguises),
    choices: [Choice { id: 1, text: pasted_as(looks.1, disguises) }, Choice { id: 2, text: "b" }],
  }
}

test "two questions are shared just when a student would see the same in both" (
  looks: (Visible, Visible),
  changed: Visible,
  disguises: (Disguises, Disguises),
) {
  mine = pasted_question(looks, disguises.0)
  for other_looks in [looks, (changed, looks.1), (looks.0, changed)] {
    other = pasted_question(other_looks, disguises.1)
    expect count_shared([mine], [other]) == Int(other_looks == looks)
  }
}

// Those with the same `family` are the same question. The rest only just differ.
table Sample    | family: Int | prompt: Str | choices: Str {
  plain         | 1           | "Why?"      | "Yes,No,Maybe"
  reordered     | 1           | "Why?"      | "Maybe,Yes,No"
  fewer_choices | 2           | "Why?"      | "Yes,No"
  swapped       | 2           | "Why?"      | "No,Yes"
  run_together  | 3           | "Why?"      | "MaybeNo,Yes"
  other_choice  | 4           | "Why?"      | "Yes,no"
  other_prompt  | 5           | "why?"      | "Yes,No"
}

type Place = morning | evening | toms_class
type Samples = List<Sample> where 1 <= it.size <= 4
data Drawn { place: Place, stage: Stage, samples: Samples }
type DrawnQuizzes = List<Drawn> where it.size <= 5

fn written(school: School, title: Str, samples: [Sample], right: u8) -> TestQuiz {
  var quiz = school.empty_draft(title: title)
  for sample in samples {
    quiz.add(question(sample.prompt, sample.choices.split(',').list(), right))
  }

  quiz
}

fn expected_warnings(samples: [Sample], others: [Drawn], stage: Stage) -> List<Text> {
  var lines = List<Text>()
  for i, other in others {
    count = samples.count(mine => other.samples.any(it => it.family == mine.family))
    if count > 0 and other.stage == stage and other.place is not :toms_class {
      lines.push(
        "“{i}” in {other.place.name}: {count.with_noun("shared question", "shared questions")}"
      )
    }
  }

  lines
}

test "each confirmation names just the teacher's quizzes whose key is at stake" (
  samples: Samples,
  others: DrawnQuizzes,
) {
  set_time_limit(5m)
  play(() => {
    ((tess, _), (tom, _)) = (invited("tess", :teacher), invited("tom", :teacher))
    classes = Place.all.map(
      place => School.start(if place is :toms_class { tom } else { tess }, place.name)
    )
    classes[2].admit(tess)
    for i, drawn in others {
      other = written(classes[Int(drawn.place)], "{i}", drawn.samples, 'B')
      if drawn.stage is not :draft { other.open() }
      if drawn.stage is :closed { other.close() }
    }

    quiz = written(classes[0], "Mine", samples, 'A')
    opening = asking(quiz, "Open quiz")
    expect warnings(opening).sorted() == expected_warnings(samples, others, :closed)
    opening.click("Open it")
    expect warnings(asking(quiz, "Close quiz")).sorted()
      == expected_warnings(samples, others, :open)
  })
}
