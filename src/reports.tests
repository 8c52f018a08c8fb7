import server/scenarios
import ./account { signed_in }
import ./main { play }
import ./people { invited }
import ./school { School, TestQuiz, is_refused }
import ./classes

with scenarios

// The keys are B, A, C and B. Guessing is +2/−1, fairly sure +5/−4, and certain +7/−12.
// Question 1 has the most wrong answers and question 2 the most certain ones, but question 3 has
// the most that are both.
fn finished_quiz(school: School) -> TestQuiz {
  quiz = school.open_quiz()
  quiz.sit(school.enroll("ann"), "A1 A3 A3 B2")  // −1 + 7 − 12 + 5 = −1
  quiz.sit(school.enroll("bo"), "C1 B3 A3 A2")   // −1 − 12 − 12 − 4 = −29
  quiz.sit(school.enroll("cy"), "A1 A3 A2 --")   // −1 + 7 − 4 + 0 = 2
  quiz.sit(school.enroll("di"), "A1 A3 C1 B3")   // −1 + 7 + 2 + 7 = 15
  _ = school.enroll("ed")
  quiz.close()
  quiz
}

test "questions are ordered by certain and wrong, and a tie by fairly sure and wrong" {
  play(() => {
    questions = finished_quiz(School()).report().questions
    expect questions.map(it => it.number) == [3, 2, 4, 1]
    expect questions.map(it => it.certain_and_wrong.size) == [2, 1, 0, 0]
  })
}

test "a quiz that nobody answered keeps its own order" {
  play(() => {
    quiz = School().open_quiz()
    quiz.close()
    expect quiz.report().questions.map(it => it.number) == [1, 2, 3, 4]
  })
}

test "a report's counts don't change when a student leaves or joins, or at a second close" {
  play(() => {
    school = School()
    quiz = finished_quiz(school)
    before = quiz.report()
    school.teacher.send(Server.classes.remove_student(school.class_id, school.id_of("bo")))
    _ = school.enroll("flo")
    quiz.close()
    after = quiz.report()
    expect Report { ..after, students: before.students } == before
    expect after.students.any(it => it.name == "bo" and it.score == -29)
  })
}

test "only their teacher reads a student's paper, and only after the close" {
  play(() => {
    school = School()
    (quiz, (tom, tom_id)) = (school.open_quiz(), invited("tom", :teacher))
    quiz.sit(school.enroll("ann"), "A3")
    reading = Server.reports.paper(quiz.id, school.id_of("ann"))
    expect is_refused(school.teacher, reading, "when you close the quiz")
    quiz.close()
    expect school.teacher.send(reading).score == -12
    expect is_refused(school.teacher, Server.reports.paper(quiz.id, tom_id), "isn't in this report")
    for other in [school.enroll("bo"), tom, signed_in("admin")] {
      expect is_refused(other, reading, "isn't one of yours")
    }
  })
}
