import test_tabs { BrowserTab, css }
import server/scenarios
import ./main { play }
import ./sample_term { SampleTerm }
import ./school { School }

with scenarios, test_tabs

fn open_gradebook(school: School) -> BrowserTab {
  school.teacher.open_tab("/classes/{school.class_id}/gradebook")
}

fn table_rows(tab: BrowserTab) -> List<Text> {
  width = tab.count(css("thead th"))
  tab.texts(css("tbody :is(th, td)")).chunks(width).map(row => row.join(" | "))
}

fn names(tab: BrowserTab) -> List<Text> { table_rows(tab).map(row => Text(row.cut(' ').0)) }

test "the gradebook has each student's scores and mark, on a screen apart from the code" {
  play(() => {
    SampleTerm { school, .. } = SampleTerm()
    tab = school.teacher.open_tab("/classes/{school.class_id}")
    expect not tab.screen().contains("40.0")
    tab.click("Gradebook")
    expect not tab.screen().contains(school.overview().code)
    expect tab.texts(css(".quiz-heading a")) == ["Warm-up", "Myths", "Forces"]
    expect tab.texts(css(".quiz-heading small")) == ["out of 3", "out of 12", "out of 30"]
    expect table_rows(tab) == [
      "ann ann@example.com | 40.0% | 18 of 45 | 9 | 1 | 0 | 12 | 6",
      "bo bo@example.com | −17.8% | −8 of 45 | 1 | 1 | −6 | −2 | Missed",
      "cy cy@example.com | 70.0% | 21 of 30 | 7 | 0 | Joined later | Joined later | 21",
      "di di@example.com | No mark | 0 of 0 | 0 | 0 | Joined later | Joined later | Joined later",
      "ed ed@example.com | 24.4% | 11 of 45 | 1 | 0 | 3 | 8 | Missed",
    ]
  })
}

test "a teacher sorts by the mark or by confidence, and comes back to that from a paper" {
  play(() => {
    tab = open_gradebook(SampleTerm().school)
    tab.click("Certain")
    expect names(tab) == ["di", "bo", "ed", "cy", "ann"]
    tab.click("Certain and wrong")
    expect names(tab) == ["cy", "di", "ed", "ann", "bo"]
    tab.click("Term mark")
    expect names(tab) == ["bo", "ed", "ann", "cy", "di"]
    tab.click("Term mark")
    expect names(tab) == ["cy", "ann", "ed", "bo", "di"]

    tab.click(css(".entry", text: "−2"))
    expect tab.title() == "Myths" and tab.is_visible("bo's score")
    tab.back()
    expect names(tab) == ["cy", "ann", "ed", "bo", "di"]
  })
}

test "the names and the headings stay in sight as the table scrolls on a phone" {
  play(() => {
    SampleTerm { school, .. } = SampleTerm()
    for n in 0..8 { _ = school.enroll("pupil{n}") }
    tab = open_gradebook(school)
    tab.resize(390, 600)
    tab.scroll_by(css(".gradebook"), 2000.0, 2000.0)
    box = tab.bounding_box(css(".gradebook"))
    expect tab.bounding_box(css("tbody tr:last-child .student")).overlaps(box)
    expect tab.bounding_box(css("thead th:last-child")).overlaps(box)
    expect not tab.bounding_box(css("tbody tr:first-child")).overlaps(box)
    expect not tab.bounding_box(css("thead th:nth-child(2)")).overlaps(box)
    expect not tab.overflows_horizontally(css("html"))
  })
}

test "a gradebook with no students or no closed quizzes says so" {
  play(() => {
    school = School()
    tab = open_gradebook(school)
    expect tab.is_visible("Nobody has joined this class.")
    expect tab.is_visible("Each quiz will get a column here when you close it.")
    _ = school.enroll("ann")
    tab.reload()
    expect table_rows(tab) == ["ann ann@example.com | No mark | 0 of 0 | 0 | 0"]
  })
}

test "a teacher sets the drops, and is shown the rule and which were dropped" {
  play(() => {
    tab = open_gradebook(SampleTerm().school)
    expect tab.value("Quizzes to drop") == "0" and tab.texts(css("option")) == ["0", "1", "2", "3"]
    expect tab.has_text(css(".drop-rule"), "leave them the highest mark")
    tab.type("Quizzes to drop", "1")
    expect table_rows(tab)[..2] == [
      "ann ann@example.com | 80.0% | 12 of 15 | 9 | 1 | 0 | 12 | 6 dropped",
      "bo bo@example.com | −4.8% | −2 of 42 | 1 | 1 | −6 dropped | −2 | Missed",
    ]

    tab.reload()
    expect tab.value("Quizzes to drop") == "1"
  })
}

test "four drops are refused, and so is a negative number" {
  play(() => {
    school = School()
    for (drops, is_saved) in [(3, true), (4, false), (-1, false)] {
      body = `{"class_id": "` + school.class_id + `", "drops": ` + "{drops}}"
      reply = school.teacher.post("/_calls/gradebook/set_drops", body)
      expect (reply.status() < 300) == is_saved and school.gradebook().drops == 3
    }
  })
}

test "a name leads to the chart and the mark that the student sees for themselves" {
  play(() => {
    SampleTerm { school, forces, ann, .. } = SampleTerm()
    forces.set_practice(true)
    (tab, own) = (open_gradebook(school), ann.open_tab("/classes/{school.class_id}"))
    tab.click("ann")
    expect tab.is_visible("ann@example.com")
    for screen in [tab, own] {
      expect screen.texts(css(".chart .count")) == ["0 of 1 right", "Not used", "8 of 9 right"]
      expect screen.texts(css(".term p")) == ["80.0% 12 out of 15", "Practice, so not counted:"]
    }

    tab.click("Gradebook")
    expect tab.texts(css(".quiz-heading small"))[2] == "out of 30, practice"
    tab.click("di")
    expect tab.is_visible("There's no chart yet, since they haven't answered a closed quiz.")
  })
}
