import tasks
import test_tabs { BrowserTab, css }
import server/scenarios { anonymous, kill, start, wait }
import ../share/scoring { Confidence }
import ./main { play }
import ./quiz_view
import ./school { School, is_refused }
import ./users { joined, signed_in }

with scenarios

test "a student changes an answer and clears another, and nobody else's moves" {
  play(() => {
    school = School()
    (quiz, ann, bo) = (school.open_quiz(), school.enroll("ann"), school.enroll("bo"))
    quiz.sit(bo, "C2 -- -- A1")
    quiz.sit(ann, "A1 B2 C3 --")
    quiz.sit(ann, "B3 --")
    expect quiz.answers_of(ann) == "B3 -- C3 --"
    expect quiz.answers_of(bo) == "C2 -- -- A1"
  })
}

test "only a student of the class answers, and only with a choice that's offered" {
  play(() => {
    school = School()
    (quiz, draft, ann) = (school.open_quiz(), school.draft(), school.enroll("ann"))
    for stranger in [joined("mal"), signed_in("admin")] {
      expect is_refused(stranger, quiz.answering(0, "A1"), "isn't one of yours")
    }

    expect anonymous().send(quiz.answering(0, "A1")) fails e and e.kind is :signed_out
    expect is_refused(school.teacher, quiz.answering(0, "A1"), "your own quiz")
    expect is_refused(ann, quiz.answering(1, "C1"), "isn't one of this question's choices")
    expect is_refused(ann, draft.answering(0, "A1"), "isn't one of yours")
    misplaced = Server.papers.save_answer(quiz.id, draft.question_ids[0], none)
    expect is_refused(ann, misplaced, "isn't in this quiz")

    school.remove(school.id_of("ann"))
    expect is_refused(ann, quiz.answering(0, "A1"), "isn't one of yours")
  })
}

test "after the close, no answer is added, changed or cleared, even after a restart" {
  play(() => {
    school = School()
    (quiz, ann) = (school.open_quiz(), school.enroll("ann"))
    quiz.sit(ann, "A3")
    quiz.close()
    kill()
    start([])
    for late in ["B3", "A1", "--"] {
      expect is_refused(ann, quiz.answering(0, late), "has closed")
    }

    expect is_refused(ann, quiz.answering(1, "A3"), "has closed")
    expect quiz.answers_of(ann) == "A3 -- -- --"
  })
}

test "a whole class answers at once, and no answer is lost" {
  play(() => {
    school = School()
    quiz = school.open_quiz()
    students = ["ann", "bo", "cy"].map(name => school.enroll(name))
    simulate(only: [], () => {
      _ = tasks.map_index(12, i => students[i / 4].post_call(quiz.answering(i % 4, "A{i / 4 + 1}")))
    })

    expect students.map(it => quiz.answers_of(it)) == ["A1 A1 A1 A1", "A2 A2 A2 A2", "A3 A3 A3 A3"]
  })
}

test "an answer that the server has accepted outlasts a crash or a failing disk" {
  play(() => {
    school = School()
    (quiz, ann) = (school.open_quiz(), school.enroll("ann"))
    has_failed = simulate(() => ann.send(quiz.answering(0, "B3")) fails _)
    saved = quiz.answers_of(ann)
    expect saved == "B3 -- -- --" or (has_failed and saved == "-- -- -- --")
  })
}

// ## Through the page

fn rate(tab: BrowserTab, number: Int, level: Int) {
  tab.click(css("article:nth-of-type({number}) .levels label:nth-of-type({level}) input"))
}

fn statuses(tab: BrowserTab) -> List<Text> { tab.texts(css(".saving p")) }

test "an answer is saved once it has a choice and a confidence, and follows each change"
    with test_tabs {
  play(() => {
    school = School()
    (quiz, ann) = (school.open_quiz(), school.enroll("ann"))
    tab = ann.open_tab("/quizzes/{quiz.id}")
    expect tab.texts(css(".levels .stake"))[..3]
      == ["+2 if right, −1 if wrong", "+5 if right, −4 if wrong", "+7 if right, −12 if wrong"]

    // A guess breaks even at one in three, so below that a blank is better.
    expect tab.texts(css(".points small"))
      == ["34–50", "51–80", "81–100", "0–33"].map(range => "Pays best when {range}% sure")

    tab.click("Tilt")
    expect statuses(tab)[0] == "Not saved yet: how sure?"
    expect quiz.answers_of(ann) == "-- -- -- --"
    rate(tab, 1, 3)
    tab.click("Air")
    rate(tab, 3, 1)
    expect quiz.answers_of(ann) == "B3 -- C1 --"

    tab.click("Distance")
    rate(tab, 1, 2)
    tab.click("Leave blank: question 3")
    expect quiz.answers_of(ann) == "A2 -- -- --" and not tab.is_checked("Air")
    tab.reload()
    expect tab.is_checked("Distance")
      and tab.texts(css(".option:has(:checked) .level")) == ["Fairly sure"]
    expect statuses(tab) == ["Saved", "Not answered", "Not answered", "Not answered"]
    expect tab.is_visible("1 of 4 answered") and tab.has_text(css("main"), "3 blanks left")
    expect tab.value(css("progress")) == "1" and tab.attribute(css("progress"), "max") == "4"
  })
}

test "the latest answer stands, whatever the network does to an earlier one" with test_tabs {
  play(() => {
    school = School()
    (quiz, ann) = (school.open_quiz(), school.enroll("ann"))
    tab = ann.open_tab("/quizzes/{quiz.id}")
    tab.click("Distance")
    tab.set_network(each(:lost_request(1), :lost_reply(1), :late_request(9s), :repeat(9s)))
    rate(tab, 1, 3)
    tab.click("Tilt")
    wait(45s)
    expect quiz.answers_of(ann) == "B3 -- -- --" and statuses(tab)[0] == "Saved"
  })
}

test "a change that can't reach the server is taken back, and the student is told" with test_tabs {
  play(() => {
    school = School()
    (quiz, ann) = (school.open_quiz(), school.enroll("ann"))
    quiz.sit(ann, "A3")
    tab = ann.open_tab("/quizzes/{quiz.id}")
    tab.set_network(:offline)
    tab.click("Tilt")
    expect statuses(tab)[0] == "Saving…"
    wait(1m)
    expect tab.is_checked("Distance") and tab.has_text(css("body"), "The server can't be reached")
  })
}

test "a teacher opens a quiz, watches the class work through it, and closes it" with test_tabs {
  play(() => {
    school = School()
    (quiz, cy, _, ann) =
      (school.draft(), school.enroll("cy"), school.enroll("bo"), school.enroll("ann"))
    desk = school.teacher.open_tab("/quizzes/{quiz.id}")
    desk.click("Open quiz")
    desk.click("Open it")
    quiz.sit(ann, "A1 A1 A1 A1")
    quiz.sit(cy, "A1 -- A1 A1")
    wait(2s)
    expect desk.is_visible("1 of 3 students finished")
    expect desk.texts(css(".class-progress span, .class-progress small"))
      == ["ann", "4 of 4", "bo", "0 of 4", "cy", "3 of 4"]
    desk.click("Close quiz")
    desk.click("Close it")
    expect is_refused(cy, quiz.answering(1, "A1"), "has closed")
  })
}

test "a reload shows the saved answer, and not what was last pressed on this device"
    with test_tabs {
  play(() => {
    school = School()
    (quiz, ann) = (school.open_quiz(), school.enroll("ann"))
    tab = ann.open_tab("/quizzes/{quiz.id}")
    tab.click("Tilt")
    wait(3s)
    tab.hide()
    quiz.sit(ann, "A3")
    tab.reload()
    tab.show()
    wait(3s)
    expect tab.is_checked("Distance") and quiz.answers_of(ann) == "A3 -- -- --"

    tab.click("Blue")
    wait(3s)
    tab.reload()
    wait(3s)
    expect statuses(tab)[1] == "Not answered" and not tab.is_checked("Blue")
  })
}

test "an answer that's cleared on another device doesn't bring back an older choice"
    with test_tabs {
  play(() => {
    school = School()
    (quiz, ann) = (school.open_quiz(), school.enroll("ann"))
    tab = ann.open_tab("/quizzes/{quiz.id}")
    tab.click("Tilt")
    rate(tab, 1, 3)
    for elsewhere in ["A1", "--"] {
      quiz.sit(ann, elsewhere)
      wait(3s)
    }

    expect statuses(tab)[0] == "Not answered" and not tab.is_checked("Tilt")
  })
}

// These are for the first question, which has three choices.
type ChoiceId = Int where 1 <= it <= 3
type Press = choose(ChoiceId) | rate(Confidence) | leave_blank

type Step =
  | press(Press)
  | press_offline(Press)
  | save_elsewhere(ChoiceId, Confidence)
  | clear_elsewhere

type Steps = List<Step> where it.size <= 12

// `unrated` is a choice that was made since the question last had an answer.
data Card { saved: Answer? = none, unrated: Int? = none }

fn Card.choice(self) -> Int? {
  if @saved is some(answer) { answer.choice } else { @unrated }
}

fn Card.pressed(self, press: Press) -> Card {
  match (press, @saved) {
    (:choose(choice), some(answer)) => Card { saved: Answer { ..answer, choice } }
    (:choose(choice), none) => Card { unrated: choice }
    (:rate(confidence), _) => Card { saved: @choice().map(choice => Answer { choice, confidence }) }
    (:leave_blank, _) => Card {}
  }
}

fn press_in(tab: BrowserTab, card: Card, press: Press) {
  match press {
    :choose(choice) => tab.click(["Distance", "Tilt", "Clouds"][choice - 1])
    _ if card.choice() is none => {}
    :rate(confidence) => rate(tab, 1, Int(confidence) + 1)
    :leave_blank => tab.click("Leave blank: question 1")
  }
}

test "a question shows its saved answer, or else a choice made since, across devices and outages" (
  steps: Steps,
) with test_tabs {
  set_time_limit(5m)
  play(() => {
    school = School()
    (quiz, ann) = (school.open_quiz(), school.enroll("ann"))
    tab = ann.open_tab("/quizzes/{quiz.id}")
    var card = Card {}
    for step in steps {
      match step {
        :press(press) => {
          press_in(tab, card, press)
          card = card.pressed(press)
        }
        :press_offline(press) => {
          tab.set_network(:offline)
          press_in(tab, card, press)
          wait(1m)
          tab.set_network(:ok)
          if card.pressed(press).saved == card.saved { card = card.pressed(press) }
        }
        :save_elsewhere(choice, confidence) => {
          card = Card { saved: Answer { choice, confidence } }
          ann.send(Server.papers.save_answer(quiz.id, quiz.question_ids[0], card.saved))
        }
        :clear_elsewhere => {
          card.saved = none
          quiz.sit(ann, "--")
        }
      }

      wait(10s)
      :paper(sent) = ann.send(Server.quiz_view.show(quiz.id)) else panic("it's open")
      expect sent.questions[0].answer == card.saved
      expect (statuses(tab)[0] == "Saved") == (card.saved is not none)
      expect tab.texts(css(".option:has(:checked) .level")).join("")
        == (card.saved?.confidence.label else "")
      for choice in sent.questions[0].question.choices {
        expect tab.is_checked(choice.text) == (card.choice() == choice.id)
      }
    }
  })
}
