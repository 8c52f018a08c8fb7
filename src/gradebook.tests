import test_tabs { BrowserTab, css }
import server/scenarios
import ./main { play }
import ./sample_term { SampleTerm }
import ./school { School }

with scenarios, test_tabs

fn open_gradebook(school: School) -> BrowserTab {
  school.teacher.open_tab("/classes/{school.class_id}/gradebook")
}

fn table_rows(tab: BrowserTab) -> List<Text> {
  width = tab.count(css("thead th"))
  tab.texts(css("tbody :is(th, td)")).chunks(width).map(row => row.join(" | "))
}

fn names(tab: BrowserTab) -> List<Text> { table_rows(tab).map(row => Text(row.cut(' ').0)) }

test "the gradebook has each student's scores and mark, on a screen apart from the code" {
  play(() => {
    SampleTerm { school, .. } = SampleTerm()
    tab = school.teacher.open_tab("/classes/{school.class_id}")
    expect not tab.screen().contains("40.0")
    tab.click("Gradebook")
    expect not tab.screen().contains(school.overview().code)
    expect tab.texts(css(".quiz-heading a")) == ["Warm-up", "Myths", "Forces"]
    expect tab.texts(css(".quiz-heading small")) == ["out of 3", "out of 12", "out of 30"]
    expect table_rows(tab) == [
      "ann ann@example.com | 40.0% | 18 of 45 | 9 | 1 | 0 | 12 | 6",
      "bo bo@example.com | −17.8% | −8 of 45 | 1 | 1 | −6 | −2 | Missed",
      "cy cy@example.com | 70.0% | 21 of 30 | 7 | 0 | Joined later | Joined later | 21",
      "di di@example.com | No mark | 0 of 0 | 0 | 0 | Joined later | Joined later | Joined later",
      "ed ed@example.com | 24.4% | 11 of 45 | 1 | 0 | 3 | 8 | Missed",
    ]
  })
}

test "a teacher sorts by the mark or by confidence, and comes back to that from a paper" {
  play(() => {
    tab = open_gradebook(SampleTerm().school)
    tab.click("Certain")
    expect names(tab) == ["di", "bo", "ed", "cy", "ann"]
    tab.click("Certain and wrong")
    expect names(tab) == ["cy", "di", "ed", "ann", "bo"]
    tab.click("Term mark")
    expect names(tab) == ["bo", "ed", "ann", "cy", "di"]
    tab.click("Term mark")
    expect names(tab) == ["cy", "ann", "ed", "bo", "di"]

    tab.click(css(".entry", text: "−2"))
    expect tab.title() == "Myths" and tab.is_visible("bo's score")
    tab.back()
    expect names(tab) == ["cy", "ann", "ed", "bo", "di"]
  })
}

test "the names and the headings stay in sight as the table scrolls on a phone" {
  play(() => {
    tab = open_gradebook(SampleTerm().school)
    tab.resize(390, 600)
    (name, heading) = (css("tbody tr:last-child .student"), css("thead th:last-child"))
    (name_was, heading_was) = (tab.bounding_box(name), tab.bounding_box(heading))
    tab.scroll_by(css(".gradebook"), 2000.0, 2000.0)
    expect tab.bounding_box(name).x == name_was.x and tab.bounding_box(heading).y == heading_was.y
    expect heading_was.x > 390.0 and tab.bounding_box(heading).x < 390.0
    expect not tab.overflows_horizontally(css("html"))
  })
}

test "a gradebook with no students or no closed quizzes says so" {
  play(() => {
    school = School()
    tab = open_gradebook(school)
    expect tab.is_visible("Nobody has joined this class.")
    expect tab.is_visible("Each quiz will get a column here when you close it.")
    _ = school.enroll("ann")
    tab.reload()
    expect table_rows(tab) == ["ann ann@example.com | No mark | 0 of 0 | 0 | 0"]
  })
}
