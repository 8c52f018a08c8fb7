import test_tabs { BrowserTab, css }
import server/scenarios { becomes_true, wait }
import ../share/scoring { Points, Stake }
import ./main { play }
import ./sample_term { TermWithFinal, SampleTerm }
import ./school { School }

with scenarios, test_tabs

// The keys are B, A, C and B. Guessing is +2/−1, fairly sure +5/−4, and certain +7/−12.
test "a class lists its quizzes, and a student's chart adds up only the closed ones" {
  play(() => {
    school = School()
    (ann, bo) = (school.enroll("ann"), school.enroll("bo"))
    for (title, answers) in [("Running", "B3 A3 C3"), ("Older", "B3 B3 C1"), ("Newer", "B3 A2")] {
      quiz = school.open_quiz(title: title)
      quiz.sit(ann, answers)
      if title == "Older" { quiz.sit(bo, "A1") }
      if title != "Running" { quiz.close() }
      wait(1m)
    }

    _ = school.draft(title: "Unfinished")
    tab = ann.open_tab("/classes/{school.class_id}")
    expect tab.texts(css(".quiz-row h3")) == ["Running", "Newer", "Older"]
    expect tab.texts(css(".standing")) == ["3 of 4 answered", "12 out of 28", "−3 out of 28"]
    expect tab.texts(css(".chart .count")) == ["1 of 1 right", "1 of 1 right", "2 of 3 right"]

    desk = school.teacher.open_tab("/classes/{school.class_id}")
    expect desk.texts(css(".quiz-row h3")) == ["Running", "Unfinished", "Newer", "Older"]
    expect desk.texts(css(".quiz-row .badge")) == ["Open", "Draft", "Closed", "Closed"]
    expect desk.texts(css(".standing"))
      == ["1 started", "Hidden from students", "1 took part", "2 took part"]
  })
}

test "a quiz is on a student's first screen just while it's open" {
  play(() => {
    school = School()
    (quiz, tab) = (school.draft(), school.enroll("ann").open_tab("/"))
    expect not tab.is_visible("Myths")
    quiz.open()
    expect becomes_true(5s, () => tab.is_visible("Myths") and tab.is_visible("0 of 4 answered"))
    expect tab.is_visible("Open Science · 4 questions · Mar 1, 2027")
    quiz.close()
    expect becomes_true(5s, () => not tab.is_visible("Myths"))
  })
}

test "a student sees their own term mark, and which quizzes aren't in it and why" {
  play(() => {
    SampleTerm { school, warm_up, forces, ann, ed, .. } = SampleTerm()
    school.excuse("ed", forces)
    (anns, eds) =
      (ann.open_tab("/classes/{school.class_id}"), ed.open_tab("/classes/{school.class_id}"))
    expect anns.texts(css(".term p")) == ["40.0% 18 out of 45"]
    expect not ["73.3", "excused", school.id_of("ed")].any(it => anns.received_text().contains(it))
    expect eds.texts(css(".term :is(p, li)"))
      == ["73.3% 11 out of 15", "Excused, so not counted:", "Forces"]

    warm_up.set_practice(true)
    school.set_drops(1)
    expect becomes_true(
      5s,
      () => anns.texts(css(".term :is(p, li)")) == [
        "100.0% 12 out of 12",
        "Dropped to leave the highest mark, since this class drops 1 and keeps at least one:",
        "Forces",
        "Practice, so not counted:",
        "Warm-up",
      ],
    )
    expect anns.texts(css(".standing")) == ["6 out of 30", "12 out of 12", "0 out of 3"]
  })
}

test "a student's list has the gradebook's words for a quiz that has no score" {
  play(() => {
    TermWithFinal { school, weeks, final, cy, ed, .. } = TermWithFinal()
    (cys, eds) =
      (cy.open_tab("/classes/{school.class_id}"), ed.open_tab("/classes/{school.class_id}"))
    expect cys.texts(css(".standing")) == ["21 out of 30", "Joined later", "Joined later"]
    expect eds.texts(css(".standing")) == ["Missed", "9 out of 12", "0 out of 6"]

    for quiz in [final, weeks[1]] { school.excuse("ed", quiz) }
    expect becomes_true(
      5s,
      () => eds.texts(css(".standing")) == ["Excused", "Excused", "0 out of 6"],
    )
  })
}

test "a student who joined after every quiz has no mark, and is told why" {
  play(() => {
    SampleTerm { school, .. } = SampleTerm()
    tab = school.enroll("flo").open_tab("/classes/{school.class_id}")
    expect tab.texts(css(".term p"))
      == ["No mark since no quiz counts yet", "Joined later, so not counted:"]
    expect tab.texts(css(".term li")) == ["Warm-up", "Myths", "Forces"]
  })
}

test "a student and their teacher are told what's never dropped, and why a drop goes unused" {
  play(() => {
    TermWithFinal { school, final, ann, .. } = TermWithFinal()
    tabs = [
      ann.open_tab("/classes/{school.class_id}"),
      school.teacher.open_tab("/classes/{school.class_id}/gradebook/{school.id_of("ann")}"),
    ]

    expect_term(tabs, [
      "50.0% 21 out of 42",
      "Never dropped:",
      "Final",
      "Dropped to leave the highest mark, since this class drops up to 1 of its other quizzes:",
      "Week 1",
    ])

    school.set_drops(2)
    expect_term(tabs, [
      "50.0% 21 out of 42",
      "This class drops up to 2, but a further drop would lower the mark.",
      "Never dropped:",
      "Final",
      "Dropped to leave the highest mark, since this class drops up to 2 of its other quizzes:",
      "Week 1",
    ])

    final.set_practice(true)
    expect_term(tabs, [
      "100.0% 12 out of 12",
      "Dropped to leave the highest mark, since this class drops 2 and keeps at least one:",
      "Week 1",
      "Practice, so not counted:",
      "Final",
    ])
  })
}

fn expect_term(tabs: [BrowserTab], lines: List<Text>) {
  wait(5s)
  for tab in tabs { expect tab.texts(css(".term :is(p, li)")) == lines }
}

test "a drop isn't said to lower the mark if there's no quiz for it to take" {
  play(() => {
    TermWithFinal { school, weeks, ann, .. } = TermWithFinal()
    for week in weeks { week.set_never_dropped(true) }
    tab = ann.open_tab("/classes/{school.class_id}")
    expect_term([tab], ["45.8% 22 out of 48", "Never dropped:", "Week 1", "Week 2", "Final"])
  })
}

test "a student's term gives the first of excused, practice, no points to win and joined later" {
  play(() => {
    (school, nothing) = (School(), Stake { gain: 0, loss: 0 })
    points = Points { guessing: nothing, fairly_sure: nothing, certain: nothing }
    survey = school.plain_quiz("Survey", 1, points: points)
    survey.close()
    tab = school.enroll("cy").open_tab("/classes/{school.class_id}")
    no_mark = "No mark since no quiz counts yet"
    expect_term([tab], [no_mark, "No points to win, so not counted:", "Survey"])
    expect tab.texts(css(".standing")) == ["Joined later"]

    survey.set_practice(true)
    expect_term([tab], [no_mark, "Practice, so not counted:", "Survey"])
    expect tab.texts(css(".standing")) == ["Joined later"]

    school.excuse("cy", survey)
    expect_term([tab], [no_mark, "Excused, so not counted:", "Survey"])
    expect tab.texts(css(".standing")) == ["Excused"]
  })
}
