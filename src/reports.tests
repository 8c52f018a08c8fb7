import test_tabs { css }
import server/scenarios
import ./main { play }
import ./school { School, TestQuiz, is_refused }
import ./screens { sheet_lines, table_rows }
import ./users { invited, signed_in }

with scenarios

// The keys are B, A, C and B. Guessing is +2/−1, fairly sure +5/−4, and certain +7/−12.
// Question 1 has the most wrong answers and question 2 the most certain ones, but question 3 has
// the most that are both.
fn finished_quiz(school: School) -> TestQuiz {
  quiz = school.open_quiz()
  quiz.sit(school.enroll("ann"), "A1 A3 A3 B2")  // −1 + 7 − 12 + 5 = −1
  quiz.sit(school.enroll("bo"), "C1 B3 A3 A2")   // −1 − 12 − 12 − 4 = −29
  quiz.sit(school.enroll("cy"), "A1 A3 A2 --")   // −1 + 7 − 4 + 0 = 2
  quiz.sit(school.enroll("di"), "A1 A3 C1 B3")   // −1 + 7 + 2 + 7 = 15
  _ = school.enroll("ed")
  quiz.close()
  quiz
}

test "questions are ordered by certain and wrong, and a tie by fairly sure and wrong" {
  play(() => {
    questions = finished_quiz(School()).report().questions
    expect questions.map(it => it.number) == [3, 2, 4, 1]
    expect questions.map(it => it.certain_and_wrong.size) == [2, 1, 0, 0]
  })
}

test "a quiz that nobody answered keeps its own order" {
  play(() => {
    quiz = School().open_quiz()
    quiz.close()
    expect quiz.report().questions.map(it => it.number) == [1, 2, 3, 4]
  })
}

test "a report's counts don't change when a student leaves or joins, or at a second close" {
  play(() => {
    school = School()
    quiz = finished_quiz(school)
    before = quiz.report()
    school.remove(school.id_of("bo"))
    _ = school.enroll("flo")
    quiz.close()
    after = quiz.report()
    expect Report { ..after, students: before.students } == before
    expect after.students.any(it => it.name == "bo" and it.score == -29)
  })
}

test "only their teacher reads a student's paper, and only after the close" {
  play(() => {
    school = School()
    (quiz, (tom, tom_id)) = (school.open_quiz(), invited("tom", :teacher))
    quiz.sit(school.enroll("ann"), "A3")
    reading = Server.reports.paper(quiz.id, school.id_of("ann"))
    expect is_refused(school.teacher, reading, "when you close the quiz")
    quiz.close()
    expect school.teacher.send(reading).score == -12
    expect is_refused(school.teacher, Server.reports.paper(quiz.id, tom_id), "isn't in this report")
    for other in [school.enroll("bo"), tom, signed_in("admin")] {
      expect is_refused(other, reading, "isn't one of yours")
    }
  })
}

// ## Through the page

test "the report shows the firmest mistakes first, and how the class split on each" with test_tabs {
  play(() => {
    quiz = finished_quiz(School())
    tab = quiz.teacher.open_tab("/quizzes/{quiz.id}")
    expect tab.texts(css(".stats dd")) == ["4 of 5", "−3.25", "3 of 9"]
    expect tab.texts(css(".prompt")) == ["Wood?", "Veins?", "Bats?", "Seasons?"]
    expect tab.texts(css(".outcome b")) == ["2", "1", "0", "0"]
    expect tab.texts(css(".right .choice-text")) == ["Air", "Red", "Sighted", "Tilt"]
    expect tab.texts(css(".counts")) == [
      "Question 3 · 1 right, 3 wrong, 0 blank",
      "Question 2 · 3 right, 1 wrong, 0 blank",
      "Question 4 · 2 right, 1 wrong, 1 blank",
      "Question 1 · 0 right, 4 wrong, 0 blank",
    ]

    soil = "article:first-of-type .counts + .votes"
    expect tab.texts(css("article:first-of-type .tally b")) == ["3", "0", "1"]
    expect tab.name_of(css("{soil} .bars")) == "2 certain, 1 fairly sure"
    expect tab.attribute(css("{soil} .shade-certain"), "style") == "width: 50%;"
    expect tab.attribute(css("{soil} .shade-fairly_sure"), "style") == "width: 25%;"

    // The student who left this one blank still counts toward its scale.
    expect tab.attribute(css("article:nth-of-type(3) .shade-certain"), "style") == "width: 25%;"

    expect not tab.is_visible("ann and bo")
    tab.click(css("article:first-of-type summary"))
    expect tab.is_visible("ann and bo")
  })
}

test "the report has the class's chart, each student's score, and their papers" with test_tabs {
  play(() => {
    quiz = finished_quiz(School())
    tab = quiz.teacher.open_tab("/quizzes/{quiz.id}")
    tab.click("Confidence")
    expect tab.texts(css(".chart .count")) == ["1 of 5 right", "1 of 3 right", "4 of 7 right"]
    expect tab.texts(css(".chart .bar")) == ["20%", "33%", "57%"]

    tab.click("Students")
    expect table_rows(tab, between: " ") == [
      "ann ann@example.com −1 2 2 1 0",
      "bo bo@example.com −29 0 4 2 0",
      "cy cy@example.com 2 1 2 0 1",
      "di di@example.com 15 3 1 0 0",
      "ed ed@example.com 0 0 0 0 4",
    ]
    tab.click("cy")
    expect tab.is_visible("cy's score") and tab.texts(css(".earned")) == ["−1", "+7", "−4", "0"]
    tab.back()
    expect tab.count(css("tbody tr")) == 5
  })
}

test "a report of an empty class has no average" with test_tabs {
  play(() => {
    quiz = School().open_quiz()
    quiz.close()
    tab = quiz.teacher.open_tab("/quizzes/{quiz.id}")
    expect tab.texts(css(".stats dd")) == ["0 of 0", "–", "0 of 0"]
      and tab.count(css(".votes")) == 10
  })
}

test "a teacher downloads the scores" with test_tabs {
  play(() => {
    quiz = finished_quiz(School())
    tab = quiz.teacher.open_tab("/quizzes/{quiz.id}")
    expect sheet_lines(tab, :scores) == [
      "Student,Email,Score,Right,Wrong,Certain and wrong,Blank",
      `"ann","ann@example.com","-1","2","2","1","0"`,
      `"bo","bo@example.com","-29","0","4","2","0"`,
      `"cy","cy@example.com","2","1","2","0","1"`,
      `"di","di@example.com","15","3","1","0","0"`,
      `"ed","ed@example.com","0","0","0","0","4"`,
    ]
    expect tab.downloads().size == 1
  })
}

test "a report's three figures line up, though a label wraps on a phone" with test_tabs {
  play(() => {
    quiz = finished_quiz(School())
    tab = quiz.teacher.open_tab("/quizzes/{quiz.id}")
    for width in [320, 390, 600, 1280] {
      tab.resize(width, 800)
      figures = tab.bounding_boxes(css(".stats dd"))
      expect figures.size == 3
      expect figures.all(it => it.y == figures[0].y and it.height == figures[0].height)
      expect not tab.overflows_horizontally(css(".stats"))
    }
  })
}
