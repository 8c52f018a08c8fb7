import test_tabs { BrowserTab, css }
import server/scenarios
import ./main { play }
import ./school { School, TestQuiz, question }

// `showing` finds text as it's laid out, where `texts` and `has_text` run spaces together.
fn expect_shown(tab: BrowserTab, within: Str, texts: [Text]) {
  expect not tab.overflows_horizontally(css(within))
  for text in texts { expect tab.count(css(within, showing: text)) == 1 }
}

test "every screen keeps the spacing of a question, its choices and its explanation"
    with scenarios, test_tabs {
  play(() => {
    (prompt, choice, why) = ("if False:\n  pass\n  print(1)", "1   2", "It's inside:\n  print(1)")
    school = School()
    var quiz = school.empty_draft()
    quiz.add(question(prompt, ["Nothing", choice], 'A', explanation: why))
    desk = school.teacher.open_tab("/quizzes/{quiz.id}")
    expect_shown(desk, "main", [prompt, choice, why])

    quiz.open()
    tab = school.enroll("ann").open_tab("/quizzes/{quiz.id}")
    desk.reload()
    for screen in [desk, tab] { expect_shown(screen, "main", [prompt, choice]) }

    quiz.close()
    for screen in [desk, tab] {
      screen.reload()
      expect_shown(screen, "main", [prompt, choice, why])
    }

    desk.click("Correct the key to question 1")
    expect_shown(desk, "dialog", [prompt, choice])
  })
}

test "a choice keeps the lines that were pasted or typed in it" with scenarios, test_tabs {
  set_time_limit(5m)
  play(() => {
    choices: List<Text> = ["if a:\n    b", "if a:\nb"]
    school = School()
    (quiz, ann) = (school.empty_draft(), school.enroll("ann"))
    desk = school.teacher.open_tab("/quizzes/{quiz.id}")
    desk.click("Add a question")
    desk.type("Question", "Which runs?")
    desk.paste("Choice A", choices[0])
    desk.click("A is right")
    desk.type("Choice B", "if a:")
    for key in ["enter", "b"] { desk.press(key) }
    desk.click("Save question")
    expect choices_of(quiz) == choices
    expect_shown(desk, "main", choices)

    desk.click("Edit Which runs?")
    expect desk.value("Choice A") == choices[0] and desk.value("Choice B") == choices[1]
    desk.type("Explanation", "It's indented.")
    desk.click("Save question")
    again = quiz.copy_to(school, "Again")
    expect choices_of(quiz) == choices and choices_of(again) == choices

    quiz.open()
    tab = ann.open_tab("/quizzes/{quiz.id}")
    expect_shown(tab, "main", choices)
    quiz.close()
    for screen in [desk, tab] {
      screen.reload()
      expect_shown(screen, "main", choices)
    }

    desk.click("Correct the key to question 1")
    expect_shown(desk, "dialog", choices)
  })
}

test "a message about a choice keeps its lines, and leaves the field its width"
    with scenarios, test_tabs {
  set_time_limit(5m)
  play(() => {
    quiz = School().draft()
    (laptop, phone) = (
      quiz.teacher.open_tab("/quizzes/{quiz.id}"),
      quiz.teacher.open_tab("/quizzes/{quiz.id}", browser: "phone"),
    )
    phone.resize(390, 800)
    for tab in [laptop, phone] { tab.click("Edit Seasons?") }
    laptop.type("Choice A", "if a:\n    b")
    phone.type("Choice A", "Nearness")
    for tab in [laptop, phone] { tab.click("Save question") }
    expect_shown(phone, "dialog", ["“if a:\n    b”"])
    expect phone.bounding_box("Choice A").width == phone.bounding_box("Choice B").width
  })
}

fn choices_of(quiz: TestQuiz) -> List<Text> {
  quiz.script().questions[0].wording.choices.map(it => Text(it.text))
}

table Line | text: Str {
  word     | "pass"
  indented | "    print(1)"
  spaced   | "x  =  1 "
  empty    | ""
}

type Lines = List<Line> where it.size <= 4

test "each of a question's fields saves the lines that it's given, and has them again" (
  lines: Lines,
  is_pasted: Bool,
) with scenarios, test_tabs {
  set_time_limit(5m)
  play(() => {
    fields = ["Question", "Choice A", "Choice B", "Explanation"]
    texts = fields.map(field => "{field}\n{lines.map(it => "{it.text}\n").join("")}end")
    quiz = School().empty_draft()
    desk = quiz.teacher.open_tab("/quizzes/{quiz.id}")
    desk.click("Add a question")
    for i, field in fields {
      if is_pasted { desk.paste(field, texts[i]) } else { desk.type(field, texts[i]) }
    }

    desk.click("A is right")
    desk.click("Save question")
    saved = copy quiz.script().questions[0].wording
    expect [Text(saved.prompt)] + choices_of(quiz) + [Text(saved.explanation)] == texts
    desk.click(css("button[aria-label^=Edit]"))
    expect fields.map(field => desk.value(field)) == texts
  })
}
