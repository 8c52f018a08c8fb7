// Follows the example in README.md, press by press.
import test_tabs { css, open_tab }
import server/scenarios { becomes_true }
import ./main { play }
import ./users { join_by_form, sign_in_by_form }

test "a first quiz goes from a new server to one student's score" with scenarios, test_tabs {
  play(() => {
    desk = open_tab("/")
    sign_in_by_form(desk, "admin", "a-password")
    desk.click("New class")
    desk.type("Class name", "Science")
    desk.click("Start class")
    code = copy desk.texts(css(".class-code"))[0]
    desk.click("New quiz")
    desk.type("Title", "Planets")
    desk.click("Start writing")
    desk.click("Add a question")
    desk.type("Question", "Which planet is hottest?")
    desk.type("Choice A", "Mercury")
    desk.type("Choice B", "Venus")
    for button in ["B is right", "Save question", "Open quiz", "Open it"] { desk.click(button) }

    ann = open_tab("/", browser: "private")
    join_by_form(ann, "Ann")
    ann.type("Class code", code)
    ann.click("Join class")
    ann.click(css(".quiz-row"))
    ann.click("Mercury")
    ann.click(css(".levels label:last-of-type input"))

    for button in ["Close quiz", "Close it"] { desk.click(button) }
    expect becomes_true(5s, () => ann.is_visible("−6 out of 3"))
    expect desk.texts(css(".outcome :is(b, p)")) == ["1", "certain and wrong"]
  })
}
