import calls { Edit, Seen }
import test_tabs { BrowserTab, css }
import server/scenarios { becomes_true, wait }
import ./classes
import ./main { play }
import ./quizzes
import ./sample_term { TermWithFinal, SampleTerm, TwoWeeks }
import ./school { School, TestQuiz }
import ./screens { notice_above_score, open_gradebook, sheet_lines, sheet_rows, table_rows }
import ./users { invited, joined, signed_in }

with scenarios, test_tabs

fn names(tab: BrowserTab) -> List<Text> { table_rows(tab).map(row => Text(row.cut(' ').0)) }

test "the gradebook has each student's scores and mark, on a screen apart from the code" {
  play(() => {
    SampleTerm { school, .. } = SampleTerm()
    tab = school.teacher.open_tab("/classes/{school.class_id}")
    expect not tab.screen().contains("40.0")
    tab.click("Gradebook")
    expect not tab.screen().contains(school.overview().code)
    expect tab.texts(css(".quiz-heading a")) == ["Warm-up", "Myths", "Forces"]
    expect tab.texts(css(".quiz-heading small")) == ["out of 3", "out of 12", "out of 30"]
    expect table_rows(tab) == [
      "ann ann@example.com | 40.0% | 18 of 45 | 9 | 1 | 0 | 12 | 6",
      "bo bo@example.com | −17.8% | −8 of 45 | 1 | 1 | −6 | −2 | Missed",
      "cy cy@example.com | 70.0% | 21 of 30 | 7 | 0 | Joined later | Joined later | 21",
      "di di@example.com | No mark | 0 of 0 | 0 | 0 | Joined later | Joined later | Joined later",
      "ed ed@example.com | 24.4% | 11 of 45 | 1 | 0 | 3 | 8 | Missed",
    ]
  })
}

test "a teacher sorts by the mark or by confidence, and comes back to that from a paper" {
  play(() => {
    tab = open_gradebook(SampleTerm().school)
    tab.click("Certain")
    expect names(tab) == ["di", "bo", "ed", "cy", "ann"]
    tab.click("Certain and wrong")
    expect names(tab) == ["cy", "di", "ed", "ann", "bo"]
    tab.click("Term mark")
    expect names(tab) == ["bo", "ed", "ann", "cy", "di"]
    tab.click("Term mark")
    expect names(tab) == ["cy", "ann", "ed", "bo", "di"]

    tab.click(css(".entry", text: "−2"))
    expect tab.title() == "Myths" and tab.is_visible("bo's score")
    tab.back()
    expect names(tab) == ["cy", "ann", "ed", "bo", "di"]
  })
}

test "the names and the headings stay in sight as the table scrolls on a phone" {
  play(() => {
    SampleTerm { school, .. } = SampleTerm()
    for n in 0..8 { _ = school.enroll("pupil{n}") }
    tab = open_gradebook(school)
    tab.resize(390, 600)
    tab.scroll_by(css(".gradebook"), 2000.0, 2000.0)
    box = tab.bounding_box(css(".gradebook"))
    expect tab.bounding_box(css("tbody tr:last-child .student")).overlaps(box)
    expect tab.bounding_box(css("thead th:last-child")).overlaps(box)
    expect not tab.bounding_box(css("tbody tr:first-child")).overlaps(box)
    expect not tab.bounding_box(css("thead th:nth-child(2)")).overlaps(box)
    expect not tab.overflows_horizontally(css("html"))
  })
}

test "a gradebook shows that there's more to the right just while there is" {
  play(() => {
    TermWithFinal { school, .. } = TermWithFinal()
    (tab, sign) = (open_gradebook(school), "Scroll for more")
    for (width, has_more) in [(390, true), (1280, false)] {
      tab.resize(width, 720)
      expect becomes_true(1s, () => tab.is_visible(sign) == has_more)
    }

    for _ in 3..40 { school.plain_quiz("Weekly", 1).close() }
    expect becomes_true(5s, () => tab.is_visible(sign))
    tab.reload()
    expect becomes_true(1s, () => tab.is_visible(sign))
    expect tab.bounding_box(css(".more-to-right")).overlaps(tab.bounding_box(css("thead")))
    expect not tab.overflows_horizontally(css("html"))

    for (distance, has_more) in [(10_000.0, false), (-50.0, true)] {
      tab.scroll_by(css(".gradebook"), distance, 0.0)
      expect becomes_true(1s, () => tab.is_visible(sign) == has_more)
    }
  })
}

test "a gradebook with no students or no closed quizzes says so" {
  play(() => {
    school = School()
    tab = open_gradebook(school)
    expect tab.is_visible("Nobody has joined this class.")
    expect tab.is_visible("Each quiz will get a column here when you close it.")
    _ = school.enroll("ann")
    tab.reload()
    expect table_rows(tab) == ["ann ann@example.com | No mark | 0 of 0 | 0 | 0"]
  })
}

test "an open gradebook follows a quiz that closes, and one that's deleted" {
  play(() => {
    SampleTerm { school, .. } = SampleTerm()
    (tab, quiz) = (open_gradebook(school), school.plain_quiz("Extra", 5))
    before = table_rows(tab)
    quiz.close()
    expect becomes_true(5s, () => {
      table_rows(tab)[0] == "ann ann@example.com | 30.0% | 18 of 60 | 9 | 1 | 0 | 12 | 6 | Missed"
    })

    school.teacher.send(Server.quizzes.delete(Seen.of(quiz.report().heading)))
    expect becomes_true(5s, () => table_rows(tab) == before)
  })
}

test "a class of over 200 is in pages, and all of it is in the spreadsheet" {
  set_time_limit(5m)
  play(() => {
    school = School()
    joining = school.joining()
    for n in 0..201 { _ = joined("s{n.zero_pad(3)}").send(joining) }

    tab = open_gradebook(school)
    expect names(tab).size == 200 and sheet_rows(tab, :gradebook).size == 202
    tab.click("Next page")
    expect names(tab) == ["s200"]
  })
}

test "a teacher sets the drops, and is shown the rule and which were dropped" {
  play(() => {
    tab = open_gradebook(SampleTerm().school)
    expect tab.value("Quizzes to drop") == "0" and tab.texts(css("option")) == ["0", "1", "2", "3"]
    expect tab.has_text(css(".drop-rule"), "leave them the highest mark")
    expect tab.has_text(css(".drop-rule"), "A quiz that's “Never dropped” stays")
    tab.type("Quizzes to drop", "1")
    expect table_rows(tab)[..2] == [
      "ann ann@example.com | 80.0% | 12 of 15 | 9 | 1 | 0 | 12 | 6 dropped",
      "bo bo@example.com | −4.8% | −2 of 42 | 1 | 1 | −6 dropped | −2 | Missed",
    ]

    tab.reload()
    expect tab.value("Quizzes to drop") == "1"
  })
}

test "a dropped quiz keeps its score or its words, which only the student's own page repeats" {
  play(() => {
    TwoWeeks { school, weeks, bo, .. } = TwoWeeks()
    tab = open_gradebook(school)
    expect table_rows(tab) == [
      "ann ann@example.com | 100.0% | 3 of 3 | 2 | 1 | −6 dropped | 3",
      "bo bo@example.com | 100.0% | 3 of 3 | 1 | 0 | Missed dropped | 3",
    ]

    own = bo.open_tab("/quizzes/{weeks[0].id}")
    expect notice_above_score(own).starts_with("Missed.") and own.is_visible("0 out of 3")
    tab.click("Missed dropped")
    expect tab.is_visible("0 out of 3") and tab.is_visible("Excuse")
    expect notice_above_score(tab) == ""
  })
}

fn rename(quiz: TestQuiz, from: Str, to: Str) {
  _ = quiz.teacher.send(Server.quizzes.rename(quiz.id, Edit.of(Text(from), Text(to))))
}

// Ann is certain and right in each of them.
fn four_weeks(school: School) -> List<TestQuiz> {
  ann = school.enroll("ann")
  weeks = List.filled_by(4, i => school.plain_quiz("Week {i + 1}", 1))
  for week in weeks { week.finish([(ann, "A3")]) }
  weeks
}

test "renaming a quiz and its class keeps the quiz's column, its label and the drops" {
  play(() => {
    school = School()
    first = copy four_weeks(school)[0]
    school.set_drops(1)
    first.set_never_dropped(true)
    rename(first, "Week 1", "Exam")
    _ = school.teacher.send(Server.classes.rename(school.class_id, Edit.of("Science", "Physics")))
    tab = open_gradebook(school)
    expect tab.texts(css(".quiz-heading"))[..2]
      == ["Exam out of 3, never dropped", "Week 2 out of 3"]
    expect table_rows(tab)
      == ["ann ann@example.com | 100.0% | 9 of 9 | 4 | 0 | 3 | 3 dropped | 3 | 3"]
  })
}

test "four drops are refused, and so is a negative number" {
  play(() => {
    school = School()
    for (drops, is_saved) in [(3, true), (4, false), (-1, false)] {
      body = `{"class_id": "` + school.class_id + `", "drops": ` + "{drops}}"
      reply = school.teacher.post("/_calls/gradebook/set_drops", body)
      expect (reply.status() < 300) == is_saved and school.gradebook().drops == 3
    }
  })
}

test "a name in the gradebook leads to the chart and the mark that the student sees for themselves" {
  play(() => {
    SampleTerm { school, forces, ann, .. } = SampleTerm()
    forces.set_practice(true)
    (tab, own) = (open_gradebook(school), ann.open_tab("/classes/{school.class_id}"))
    tab.click("ann")
    expect tab.is_visible("ann@example.com")
    for screen in [tab, own] {
      expect screen.texts(css(".chart .count")) == ["0 of 1 right", "Not used", "8 of 9 right"]
      expect screen.texts(css(".term p")) == ["80.0% 12 out of 15", "Practice, so not counted:"]
    }

    tab.click("Gradebook")
    expect tab.texts(css(".quiz-heading small"))[2] == "out of 30, practice"
    tab.click("di")
    expect tab.is_visible("There's no chart yet, since they haven't answered a closed quiz.")
  })
}

// ## On paper

// The narrower of A4 and Letter, inside a browser's usual margins.
table Paper | width: Int {
  portrait  | 718
  landscape | 980
}

fn start_printing(tab: BrowserTab, paper: Paper) {
  tab.resize(paper.width, 1000)
  tab.set_printing(true)
}

// Paper doesn't scroll, so whatever is past the edge of its box or its cell is lost.
fn expect_nothing_cut(tab: BrowserTab, paper: Paper) {
  expect not tab.overflows_horizontally(css("html, :has(> table), th, td, th a"))
  expect tab.bounding_boxes(css("th, td")).all(box => box.x + box.width <= F64(paper.width) + 1.0)
}

// What follows this student's name and address in each of their rows, from the first to the last.
fn printed_for(tab: BrowserTab, student: Str) -> Text {
  tab.texts(css("tbody tr")).filter_map(row => row.strip_prefix("{student} ")).join(" ")
}

test "a printed gradebook has all 32 quizzes, in either orientation" {
  set_time_limit(5m)
  play(() => {
    school = School()
    (ann, _) = (school.enroll("ann"), school.enroll("bo"))
    for week in 1..=32 { school.plain_quiz("Week {week}", 1).finish([(ann, "A3")]) }
    tab = open_gradebook(school)
    on_screen = table_rows(tab)
    for paper in Paper.all {
      start_printing(tab, paper)
      expect_nothing_cut(tab, paper)
      expect tab.texts(css(".quiz-heading")) == List.filled_by(32, i => "Week {i + 1} out of 3")
      expect printed_for(tab, "ann ann@example.com") == "100.0% 96 of 96 32 0{" 3".repeat(32)}"
      expect printed_for(tab, "bo bo@example.com") == "0.0% 0 of 96 0 0{" Missed".repeat(32)}"
      tab.set_printing(false)
      expect tab.count(css("table")) == 1 and table_rows(tab) == on_screen
    }
  })
}

test "the printout has what the screen lists, for any number of quizzes and in any order" {
  set_time_limit(5m)
  play(() => {
    SampleTerm { school, myths, .. } = SampleTerm()
    school.set_drops(1)
    school.excuse("ed", myths)
    tab = open_gradebook(school)
    tab.click("Term mark")
    for count in 4..=14 {
      school.plain_quiz("Quiz {count}", 1).close()
      expect becomes_true(5s, () => tab.count(css(".quiz-heading")) == count)
      if count == 14 {
        tab.type(css("input[type=search]"), "cy@")
        expect becomes_true(5s, () => names(tab) == ["cy"])
      }

      (students, headings) = (tab.texts(css(".student")), tab.texts(css(".quiz-heading")))
      rows = students.map(student => printed_for(tab, student))
      start_printing(tab, :portrait)
      expect_nothing_cut(tab, :portrait)
      expect tab.texts(css(".student")).chunks(students.size).all(listed => listed == students)
      expect tab.texts(css(".quiz-heading")) == headings
      expect students.map(student => printed_for(tab, student)) == rows
      tab.set_printing(false)
    }
  })
}

// Has a count for each printed table, whose headings begin with that of the names.
fn columns_beside_names(tab: BrowserTab) -> List<Int> {
  var counts = List<Int>()
  for heading in tab.texts(css("thead th")) {
    if heading == "Student" { counts.push(0) } else { counts[counts.size - 1] += 1 }
  }

  counts
}

test "a printout has 8 columns to a table, or 5 for a title of over 40 characters or a word of over 9" {
  set_time_limit(5m)
  play(() => {
    school = School()
    first = copy four_weeks(school)[0]
    forty = "{"Week ".repeat(7)}Forty"
    layouts: List<(Text, List<Int>)> = [
      ("Week 1", [8]),
      ("Magnetism", [8]),
      (forty, [8]),
      ("Atmosphere", [5, 3]),
      ("{forty}1", [5, 3]),
    ]
    tab = open_gradebook(school)
    var title: Text = "Week 1"
    for (next, widths) in layouts {
      rename(first, title, next)
      title = next
      tab.reload()
      start_printing(tab, :portrait)
      expect columns_beside_names(tab) == widths
      tab.set_printing(false)
    }
  })
}

test "no table loses a column on paper, however long its names, addresses and titles" {
  set_time_limit(5m)
  play(() => {
    school = School()
    (student, _) = invited("w".repeat(60), called: "W".repeat(100))
    school.admit(student)
    quizzes = List.filled_by(9, _ => school.plain_quiz("W".repeat(120), 1))
    for quiz in quizzes {
      quiz.set_never_dropped(true)
      quiz.finish([(student, "B3")])
    }

    (person, address) = each(
      (copy school.teacher, "/classes/{school.class_id}/gradebook"),
      (copy school.teacher, "/quizzes/{quizzes[0].id}?show=students"),
      (signed_in("admin"), "/people"),
    )
    tab = person.open_tab(address)
    for paper in Paper.all {
      start_printing(tab, paper)
      expect_nothing_cut(tab, paper)
      tab.set_printing(false)
    }
  })
}

// ## The spreadsheet

test "the spreadsheet has every student in order of name, however the screen is sorted or searched" {
  play(() => {
    SampleTerm { school, .. } = SampleTerm()
    school.set_drops(1)
    tab = open_gradebook(school)
    tab.click("Term mark")
    tab.type(css("input[type=search]"), "cy@")
    expect becomes_true(5s, () => names(tab) == ["cy"])
    expect sheet_rows(tab, :gradebook) == [
      "Student,Email,Warm-up (3),Myths (12),Forces (30),Points,Out of,Term mark,Certain,Certain and wrong,Dropped",
      "ann,ann@example.com,0,12,6,12,15,80.0,9,1,Forces",
      "bo,bo@example.com,-6,-2,Missed,-2,42,-4.8,1,1,Warm-up",
      "cy,cy@example.com,Joined later,Joined later,21,21,30,70.0,7,0,",
      "di,di@example.com,Joined later,Joined later,Joined later,0,0,,0,0,",
      "ed,ed@example.com,3,8,Missed,11,15,73.3,1,0,Forces",
    ]
  })
}

test "the spreadsheet shows excuses, practice and several drops, and leaves out a removed student" {
  play(() => {
    SampleTerm { school, myths, forces, .. } = SampleTerm()
    school.set_drops(3)
    school.excuse("bo", forces)
    school.remove(school.id_of("ed"))
    tab = open_gradebook(school)
    rows = sheet_rows(tab, :gradebook)
    expect rows.size == 5 and names(tab) == ["ann", "bo", "cy", "di"]
    expect rows[1] == "ann,ann@example.com,0,12,6,12,12,100.0,9,1,Warm-up; Forces"
    expect rows[2] == "bo,bo@example.com,-6,-2,Excused,-2,12,-16.7,1,1,Warm-up"

    myths.set_practice(true)
    tab.reload()
    expect sheet_rows(tab, :gradebook)[0].contains(",Warm-up (3),Myths (12, practice),Forces (30),")
  })
}

test "a column is headed as never dropped, unless it's practice too" {
  play(() => {
    TermWithFinal { school, final, .. } = TermWithFinal()
    for (is_practice, label, anns) in [
      (true, "practice", "12,12,100.0"), (false, "never dropped", "21,42,50.0"),
    ] {
      final.set_practice(is_practice)
      tab = open_gradebook(school)
      expect tab.texts(css(".quiz-heading small"))
        == ["out of 6", "out of 12", "out of 30, {label}"]
      rows = sheet_rows(tab, :gradebook)
      expect rows[0].contains(",Week 1 (6),Week 2 (12),Final (30, {label}),")
      expect rows[1] == "ann,ann@example.com,1,12,9,{anns},7,0,Week 1"
    }
  })
}

test "the spreadsheet waits for the drops that were just picked" {
  play(() => {
    tab = open_gradebook(SampleTerm().school)
    tab.set_network(:late_request(5s))
    tab.type("Quizzes to drop", "1")
    expect tab.is_disabled("Download")
    tab.set_network(:ok)
    wait(20s)
    expect sheet_rows(tab, :gradebook)[1] == "ann,ann@example.com,0,12,6,12,15,80.0,9,1,Forces"
  })
}

test "namesakes are in order of address, and neither a name nor a title runs as a formula" {
  play(() => {
    school = School()
    quizzes = ["=2+2", "Myths"].map(title => school.plain_quiz(title, 1))
    for (mailbox, answer) in [("sam2", "A3"), ("sam1", "A2")] {
      (sam, _) = invited(mailbox, called: "=1+1")
      school.admit(sam)
      quizzes[1].sit(sam, answer)
    }

    for quiz in quizzes { quiz.close() }
    school.set_drops(1)
    tab = open_gradebook(school)
    expect tab.texts(css(".student small")) == ["sam1@example.com", "sam2@example.com"]
    rows = sheet_rows(tab, :gradebook)
    expect rows[0].contains(",'=2+2 (3),")
    expect rows[1..] == [
      "'=1+1,sam1@example.com,Missed,2,2,3,66.7,0,0,'=2+2",
      "'=1+1,sam2@example.com,Missed,3,3,3,100.0,1,0,'=2+2",
    ]
  })
}

test "both spreadsheets order names as a reader would, and quote them" {
  play(() => {
    school = School()
    for i, name in ["Zoe", `Lee, "Sam"`, "Émile", "adam"] {
      school.admit(invited("s{i}", called: name).0)
    }

    quiz = school.plain_quiz("Myths", 1)
    quiz.close()
    report = school.teacher.open_tab("/quizzes/{quiz.id}")
    for lines in [sheet_lines(report, :scores), sheet_lines(open_gradebook(school), :gradebook)] {
      expect lines[1..].map(line => Text(line.cut_text(`,"s`).0))
        == [`"adam"`, `"Émile"`, `"Lee, ""Sam"""`, `"Zoe"`]
    }
  })
}
