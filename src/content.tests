import test_tabs { BrowserTab, css }
import server/scenarios
import ./main { play }
import ./school { School, question }

// `showing` finds text as it's laid out, where `texts` and `has_text` run spaces together.
fn expect_shown(tab: BrowserTab, within: Str, texts: [Str]) {
  expect not tab.overflows_horizontally(css(within))
  for text in texts { expect tab.count(css(within, showing: text)) == 1 }
}

test "every screen keeps the spacing of a question, its choices and its explanation"
    with scenarios, test_tabs {
  play(() => {
    (prompt, choice, why) = ("if False:\n  pass\n  print(1)", "1   2", "It's inside:\n  print(1)")
    school = School()
    var quiz = school.empty_draft()
    quiz.add(question(prompt, ["Nothing", choice], 'A', explanation: why))
    desk = school.teacher.open_tab("/quizzes/{quiz.id}")
    expect_shown(desk, "main", [prompt, choice, why])

    quiz.open()
    tab = school.enroll("ann").open_tab("/quizzes/{quiz.id}")
    desk.reload()
    for screen in [desk, tab] { expect_shown(screen, "main", [prompt, choice]) }

    quiz.close()
    for screen in [desk, tab] {
      screen.reload()
      expect_shown(screen, "main", [prompt, choice, why])
    }

    desk.click("Correct the key to question 1")
    expect_shown(desk, "dialog", [prompt, choice])
  })
}
