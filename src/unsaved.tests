// What becomes of a teacher's changes when they leave a question's form, or a key's, unsaved.
import test_tabs { BrowserTab, css }
import server/scenarios { wait }
import ./main { play }
import ./school { School }

with scenarios, test_tabs

const asking = "Discard your changes?"

fn click_outside(tab: BrowserTab) {
  tab.point_at(css("dialog"), -20.0, 20.0)
  tab.pointer_down()
  tab.pointer_up()
}

test "Escape asks before it discards a new question, but not an empty one" {
  play(() => {
    quiz = School().empty_draft()
    tab = quiz.teacher.open_tab("/quizzes/{quiz.id}")
    tab.click("Add a question")
    tab.type("Question", "Why is the sky blue?")
    tab.type("Choice A", "Scattering")
    tab.press("escape")
    expect tab.is_visible(asking)
    tab.click("Keep writing")
    expect tab.value("Question") == "Why is the sky blue?" and tab.value("Choice A") == "Scattering"

    tab.press("escape")
    tab.click("Discard")
    expect tab.count(css("dialog")) == 0
    wait(1s)
    tab.click("Add a question")
    expect tab.value("Question") == "" and tab.value("Choice A") == ""
    tab.press("escape")
    expect tab.count(css("dialog")) == 0 and quiz.script().questions.is_empty()
  })
}

test "a stray click, or Escape again and again, doesn't discard a correction" {
  play(() => {
    quiz = School().open_quiz()
    quiz.close()
    tab = quiz.teacher.open_tab("/quizzes/{quiz.id}")
    tab.click("Correct the key to question 2")
    tab.type("Explanation", "Iron.")
    click_outside(tab)
    expect tab.is_visible(asking)
    for presses in 1..=5 {
      tab.press("escape")
      expect tab.is_visible(asking) == (presses % 2 == 0)
    }

    tab.click("Save key")
    expect quiz.report().questions[1].solved.explanation == "Iron."
  })
}
