import test_tabs { css }
import server/scenarios { becomes_true }
import ./main { play }
import ./school { School, choice_id, is_refused, question }

with scenarios

test "a corrected key changes scores but not answers, and students are told" with test_tabs {
  play(() => {
    school = School()
    (quiz, ann) = (school.open_quiz(), school.enroll("ann"))
    quiz.sit(ann, "B1 -- A3")
    quiz.close()
    (desk, tab) =
      (school.teacher.open_tab("/quizzes/{quiz.id}"), ann.open_tab("/quizzes/{quiz.id}"))
    expect tab.is_visible("−10 out of 28")

    desk.click("Correct the key to question 3")
    desk.click("Soil")
    desk.click("Save key")
    expect desk.texts(css(".outcome b")) == ["0", "0", "0", "0"]
    expect becomes_true(5s, () => tab.is_visible("9 out of 28"))
    expect tab.count(css(".corrected")) == 1 and tab.count(css("#question-3 .corrected")) == 1
    expect quiz.answers_of(ann) == "B1 -- A3 --"

    // A copy has the corrected key from the start, so there's nothing to tell its students.
    again = quiz.copy_to(school, "Again")
    again.open()
    again.close()
    solved = copy again.report().questions[2].solved
    expect solved.right_choice == choice_id('A') and not solved.is_corrected
  })
}

test "students see all of a correction, whichever parts of it changed" with test_tabs {
  play(() => {
    right = each("Red", "Blue")
    explanation = each("Blood is always red.", "Veins look blue.", "")
    school = School()
    var quiz = school.empty_draft()
    quiz.add(question("Blood in veins?", ["Red", "Blue"], 'B', explanation: "Veins look blue."))
    quiz.open()
    quiz.close()
    desk = school.teacher.open_tab("/quizzes/{quiz.id}")
    desk.click("Correct the key to question 1")
    desk.click(right)
    desk.type("Explanation", explanation)
    desk.click("Save key")

    tab = school.enroll("ann").open_tab("/quizzes/{quiz.id}")
    expect tab.texts(css(".right .choice-text")) == [right]
    expect tab.count(css(".corrected")) == if right == "Red" { 1 } else { 0 }
    expect tab.texts(css(".explanation")).join("") == explanation
  })
}

test "only its teacher corrects a key, after the close, to a choice that's offered" {
  play(() => {
    school = School()
    quiz = school.open_quiz()
    expect is_refused(school.teacher, quiz.correcting(1, 'A', 'B'), "once the quiz has closed")
    quiz.close()
    expect is_refused(school.enroll("ann"), quiz.correcting(1, 'A', 'B'), "isn't one of yours")
    expect is_refused(school.teacher, quiz.correcting(1, 'A', 'C'), "this question's choices")
  })
}

test "adding an explanation doesn't count as a correction" {
  play(() => {
    quiz = School().open_quiz()
    quiz.close()
    _ = quiz.teacher.send(quiz.correcting(1, 'A', 'A', explanation: "It only looks blue."))
    solved = copy quiz.report().questions[1].solved
    expect solved.explanation == "It only looks blue." and not solved.is_corrected
  })
}
