import calls
import tasks
import test_tabs { BrowserTab, css }
import server/scenarios { becomes_true, wait }
import ./main { play }
import ./quiz_view
import ./school { School, TestQuiz, uneven_points }
import ./screens { notice_above_score }

with scenarios, test_tabs

// The keys are B, A, C and B. Guessing is +2/−1, fairly sure +5/−4, and certain +7/−12.

test "at the close, a student's paper turns into their score and chart" {
  play(() => {
    school = School()
    (quiz, ann) = (school.open_quiz(), school.enroll("ann"))
    quiz.sit(ann, "A3 A3 C3 A1")
    quiz.sit(school.enroll("bo"), "B2 A2 C2 B2")
    tab = ann.open_tab("/quizzes/{quiz.id}")
    expect not tab.screen().contains("The axis leans.")
    quiz.close()
    expect becomes_true(5s, () => tab.is_visible("1 out of 28"))
    expect tab.texts(css(".earned")) == ["−12", "+7", "+7", "−1"]
    expect tab.texts(css(".outcome p"))
      == ["Certain and wrong", "Certain and right", "Certain and right", "Guessing and wrong"]
    expect tab.texts(css(".right .choice-text")) == ["Tilt", "Red", "Air", "Sighted"]
    expect tab.texts(css(".wrong .choice-text")) == ["Distance", "Blind"]
    expect tab.texts(css(".choice .badge"))[..3] == ["Chosen", "Right answer", "Chosen, and right"]
    expect tab.texts(css(".rethink a")) == ["Question 1"] and tab.is_visible("The axis leans.")

    expect tab.texts(css(".chart .level")) == ["Guessing", "Fairly sure", "Certain"]
    expect tab.texts(css(".chart .count")) == ["0 of 1 right", "Not used", "2 of 3 right"]
    expect tab.texts(css(".chart .bar")) == ["0%", "67%"]
    expect tab.attribute(css(".column:last-child .bar"), "style") == "height: 67%;"

    // Certain overtakes fairly sure at 8 in 10.
    expect tab.attribute(css(".column:last-child .band"), "style") == "bottom: 81%; top: 0%;"
    expect tab.texts(css(".chart .badge")) == ["Too sure"]
  })
}

test "a blank earns zero, and a score can be below zero" {
  play(() => {
    school = School()
    (quiz, ann) = (school.open_quiz(), school.enroll("ann"))
    quiz.sit(ann, "B1 -- A2 A2")
    quiz.close()
    tab = ann.open_tab("/quizzes/{quiz.id}")
    expect tab.texts(css(".earned")) == ["+2", "0", "−4", "−4"] and tab.is_visible("−6 out of 28")
    expect tab.texts(css(".score-card dd")) == ["1", "2", "1"]
    expect tab.count(css(".chart .badge")) == 0
    expect tab.count(css(".rethink")) == 0

    latecomer = school.enroll("bo").open_tab("/quizzes/{quiz.id}")
    expect latecomer.texts(css(".score, .score-card dd")) == ["0", "0", "0", "4"]
    expect latecomer.texts(css(".chart .count")) == ["Not used", "Not used", "Not used"]
  })
}

test "a level of confidence is judged against the band in which it pays best" {
  play(() => {
    school = School()
    (quiz, ann, bo) = (school.open_quiz(), school.enroll("ann"), school.enroll("bo"))

    // Guessing pays best up to exactly one in two.
    quiz.sit(ann, "B1 A1 A1 A1")
    quiz.sit(bo, "B1 A1 C1 A1")
    quiz.close()
    expect ann.open_tab("/quizzes/{quiz.id}").texts(css(".chart .badge")) == ["Well judged"]
    expect bo.open_tab("/quizzes/{quiz.id}").texts(css(".chart .badge")) == ["Too modest"]
  })
}

test "on the usual scale, two out of three is just enough for fairly sure" {
  play(() => {
    school = School()
    quiz = school.plain_quiz("Myths", 3)
    ann = school.enroll("ann")
    quiz.sit(ann, "A2 A2 B2")
    quiz.close()
    expect ann.open_tab("/quizzes/{quiz.id}").texts(css(".chart .badge")) == ["Well judged"]
  })
}

// Certain earns 51 here, where fairly sure would have earned 50. The guesses earn 2 either way.
test "a level that earned the most is well judged, however its percentage is rounded" {
  play(() => {
    (level, right, total) = each((3, 33, 41), (1, 2, 3))
    school = School()
    quiz = school.plain_quiz("Myths", total)
    ann = school.enroll("ann")
    for i in 0..total {
      ann.send(quiz.answering(i, if i < right { "A{level}" } else { "B{level}" }))
    }

    quiz.close()
    expect ann.open_tab("/quizzes/{quiz.id}").texts(css(".chart .badge")) == ["Well judged"]
  })
}

test "nobody is praised for being certain and wrong just because it cost nothing" {
  play(() => {
    school = School()
    (quiz, ann) = (school.draft(), school.enroll("ann"))
    var lenient = uneven_points
    lenient.certain.loss = 0
    quiz.set_points(lenient, from: uneven_points)
    quiz.open()
    quiz.sit(ann, "A3 B3 A3 {each("A3", "B3")}")
    quiz.close()
    expect ann.open_tab("/quizzes/{quiz.id}").count(css(".chart .badge")) == 0
  })
}

// Returns a draft's screen, where this scale has been typed but not saved.
fn typing_points(quiz: TestQuiz, scale: [(Int, Int)]) -> BrowserTab {
  desk = quiz.teacher.open_tab("/quizzes/{quiz.id}")
  desk.click("Change points")
  for i, level in ["Guessing", "Fairly sure", "Certain"] {
    desk.type("{level}: won if right", "{scale[i].0}")
    desk.type("{level}: lost if wrong", "{scale[i].1}")
  }

  desk
}

const out_of_order = "These points are out of order"

test "points that are out of order get a warning, and are scored but not judged" {
  play(() => {
    (scale, scores) =
      each(([(3, 6), (2, 2), (1, 0)], ["−24", "4"]), ([(1, 0), (3, 6), (2, 2)], ["0", "8"]))
    school = School()
    (quiz, ann, bo) = (school.draft(), school.enroll("ann"), school.enroll("bo"))
    desk = typing_points(quiz, scale)
    expect desk.has_text(css("dialog"), out_of_order)
    desk.click("Save points")
    desk.reload()
    expect desk.has_text(css("aside"), out_of_order)

    quiz.open()
    quiz.sit(ann, "A1 B1 A1 A1")
    quiz.sit(bo, "B3 A3 C3 B3")
    quiz.close()
    tabs = [ann, bo].map(student => student.open_tab("/quizzes/{quiz.id}"))
    expect tabs.map(tab => tab.texts(css(".score"))[0]) == scores.map(it => Text(it))
    desk.visit("/quizzes/{quiz.id}?show=confidence")
    for (tab, figures) in [
      (tabs[0], "0%, 0 of 4 right, Not used, Not used"),
      (tabs[1], "Not used, Not used, 100%, 4 of 4 right"),
      (desk, "0%, 0 of 4 right, Not used, 100%, 4 of 4 right"),
    ] {
      expect tab.texts(css(".chart :is(.bar, .count)")).join(", ") == figures
      expect tab.count(css(".chart :is(.badge, .band, .legend)")) == 0
    }
  })
}

test "a level that never pays doesn't put the points out of order" {
  play(() => {
    school = School()
    (quiz, ann) = (school.draft(), school.enroll("ann"))
    desk = typing_points(quiz, [(1, 0), (2, 2), (3, 2)])
    expect not desk.screen().contains(out_of_order)
    desk.click("Save points")
    expect desk.texts(css(".warning:not(.badge)"))
      == ["Another level or a blank always pays as well or better"]

    quiz.open()
    quiz.sit(ann, "B3 B3 A3 A3")
    quiz.close()
    tab = ann.open_tab("/quizzes/{quiz.id}")
    expect tab.texts(css(".chart .badge")) == ["Too sure"]
    expect tab.count(css(".track .band")) == 2 and tab.count(css(".legend")) == 1
  })
}

test "a change from a screen that hasn't heard of the close is refused, and the student is told" {
  play(() => {
    school = School()
    (quiz, ann) = (school.open_quiz(), school.enroll("ann"))
    quiz.sit(ann, "A3")
    tab = ann.open_tab("/quizzes/{quiz.id}")
    tab.set_network(:offline)
    quiz.close()
    tab.click("Tilt")
    tab.set_network(:ok)
    wait(20s)
    expect tab.has_text(css("body"), "This quiz has closed, so that change wasn't saved.")
    expect tab.is_visible("−12 out of 28") and quiz.answers_of(ann) == "A3 -- -- --"
  })
}

test "when answers race the close, just those that were accepted count" {
  play(() => {
    school = School()
    quiz = school.open_quiz()
    students = ["ann", "bo", "cy"].map(name => school.enroll(name))
    statuses = simulate(only: [], () => tasks.map_index(4, i => {
      if i == 0 {
        quiz.close()
        return 200
      }

      students[i - 1].post_call(quiz.answering(0, "B3")).status()
    }))

    for i, student in students {
      expect (statuses[i + 1], quiz.answers_of(student)) is (200, "B3 -- -- --")
        | (403, "-- -- -- --")
    }
  })
}

test "a quiz's page says that it was missed, excused or before the student joined" {
  play(() => {
    school = School()
    (ann, ed) = (school.enroll("ann"), school.enroll("ed"))
    quiz = school.plain_quiz("Week 1", 2)
    quiz.sit(ann, "A3 A2")
    quiz.close()
    cy = school.enroll("cy")
    tabs = [ann, ed, cy].map(student => student.open_tab("/quizzes/{quiz.id}"))
    expect tabs.map(notice_above_score) == [
      "",
      "Missed. You didn't answer any of this quiz.",
      "Joined later. This quiz closed before you joined, so it isn't in your term mark.",
    ]
    expect tabs[1].is_visible("0 out of 6") and tabs[2].is_visible("0 out of 6")

    others = [ed, cy].map(student => student.send(Server.quiz_view.show(quiz.id)))
    for (is_excused, notice) in [
      (true, "Excused. Your teacher has let you off this quiz, so it isn't in your term mark."),
      (false, ""),
    ] {
      school.teacher.send(quiz.excusing(school.id_of("ann"), is_excused))
      expect becomes_true(5s, () => notice_above_score(tabs[0]) == notice)
      expect tabs[0].is_visible("5 out of 6") and tabs[0].count(css(".chart, .scored")) == 3
      expect [ed, cy].map(student => student.send(Server.quiz_view.show(quiz.id))) == others
    }
  })
}
