import test_tabs { BrowserTab, css }
import server/scenarios
import ./main { play }
import ./school { School, question }

fn height(tab: BrowserTab, text: Str, within: Str = "main") -> F64 {
  innermost = tab.bounding_boxes(css("{within} *", text: text)).last() else panic("it's shown")
  innermost.height
}

// A test can't read spaces back, but enough of them push the next word onto another line. So each
// part of a question is written twice: as "PART near", and with a wide gap as "PART far".
fn expect_spaced(tab: BrowserTab, parts: [Str]) {
  tab.resize(390, 800)
  for part in parts {
    expect height(tab, "{part} far") > height(tab, "{part} near")
  }
}

test "every screen keeps the spaces in a question, its choices and its explanation"
    with scenarios, test_tabs {
  set_time_limit(2m)
  play(() => {
    school = School()
    var quiz = school.empty_draft()
    for rest in [" near", "{" ".repeat(140)}far"] {
      quiz.add(question("prompt{rest}", ["right", "choice{rest}"], 'A', explanation: "why{rest}"))
    }

    address = "/quizzes/{quiz.id}"
    desk = school.teacher.open_tab(address)
    expect_spaced(desk, ["prompt", "choice", "why"])

    quiz.open()
    tab = school.enroll("ann").open_tab(address)
    desk.reload()
    for screen in [desk, tab] { expect_spaced(screen, ["prompt", "choice"]) }

    quiz.close()
    for screen in [desk, tab] {
      screen.reload()
      expect_spaced(screen, ["prompt", "choice", "why"])
    }

    for part in ["prompt", "choice"] {
      desk.click("Correct the key to question 1")
      near = height(desk, "{part} near", within: "dialog")
      desk.click("Cancel")
      desk.click("Correct the key to question 2")
      expect height(desk, "{part} far", within: "dialog") > near
      desk.click("Cancel")
    }
  })
}
