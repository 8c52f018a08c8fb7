import test_tabs { css }
import server/scenarios { becomes_true }
import ./main { play }
import ./school { School, is_refused }
import ./users { invited, signed_in }

with scenarios, test_tabs

test "a quiz's copy is a draft with the same questions, keys and points, and no answers" {
  play(() => {
    school = School()
    quiz = school.open_quiz()
    quiz.sit(school.enroll("ann"), "A3")
    quiz.close()
    _ = School.start(school.teacher, "Evening class")
    tab = school.teacher.open_tab("/quizzes/{quiz.id}")
    tab.click("More")
    expect not tab.is_visible("Delete quiz")
    tab.click("Make a copy")
    tab.type("For class", "Evening class")
    tab.click("Copy")
    expect tab.texts(css(".right .choice-text")) == ["Tilt", "Red", "Air", "Sighted"]
    expect tab.is_visible("+7 if right, −12 if wrong") and tab.is_visible("The axis leans.")

    tab.click("Open quiz")
    tab.click("Open it")
    tab.click("Evening class")
    expect tab.texts(css(".standing")) == ["0 started"]
  })
}

test "a teacher renames a quiz, and deletes it" {
  play(() => {
    school = School()
    tab = school.teacher.open_tab("/quizzes/{school.open_quiz().id}")
    tab.click("More")
    tab.click("Rename")
    tab.type("Title", "Legends")
    tab.click("Save")
    expect tab.title() == "Legends"
    tab.click("More")
    tab.click("Delete quiz")
    tab.click("Delete")
    expect tab.address() == "/classes/{school.class_id}" and school.overview().quizzes.is_empty()
  })
}

test "a quiz isn't deleted if someone has answered it since the teacher looked" {
  play(() => {
    school = School()
    quiz = school.open_quiz()
    deleting = Server.quizzes.delete(Seen.of(school.overview().quizzes[0].heading))
    quiz.sit(school.enroll("ann"), "A1")
    expect is_refused(school.teacher, deleting, "has answered this quiz")
  })
}

test "a teacher who joins a class can't copy its quiz to read the key, or close or delete it" {
  play(() => {
    school = School()
    (quiz, (tom, _)) = (school.open_quiz(), invited("tom", :teacher))
    school.admit(tom)
    copying = Server.quizzes.duplicate(quiz.id, School.start(tom, "Art").class_id, "Mine")
    deleting = Server.quizzes.delete(Seen.of(school.overview().quizzes[0].heading))
    expect is_refused(tom, copying, "isn't one of yours")
    expect is_refused(tom, deleting, "isn't one of yours")
    expect is_refused(tom, Server.quizzes.close(quiz.id), "isn't one of yours")
    expect is_refused(school.teacher, copying, "don't teach that class")
  })
}

// ## Practice

test "a teacher labels a quiz as practice at any stage, and takes that off" (stage: Stage) {
  play(() => {
    school = School()
    quiz = school.draft()
    if stage is not :draft { quiz.open() }
    if stage is :closed { quiz.close() }
    before = copy school.overview().quizzes[0].heading
    tab = school.teacher.open_tab("/quizzes/{quiz.id}")
    for (item, is_practice) in [("Mark as practice", true), ("Unmark as practice", false)] {
      tab.click("More")
      tab.click(item)
      expect tab.is_visible("Practice") == is_practice
      expect school.overview().quizzes[0].heading == Heading { ..before, is_practice }
    }
  })
}

test "a copy of a practice quiz is practice too, and a student sees that while they answer" {
  play(() => {
    school = School()
    (original, ann) = (school.draft(), school.enroll("ann"))
    original.set_practice(true)
    quiz = original.copy_to(school, "Again")
    quiz.open()
    tab = ann.open_tab("/")
    expect tab.texts(css(".quiz-row .badge")) == ["Open", "Practice"]

    tab.click(css(".quiz-row"))
    notice = "This is practice, so it doesn't count toward your term mark."
    expect tab.is_visible("Practice") and tab.is_visible(notice)
    quiz.set_practice(false)
    expect becomes_true(5s, () => not tab.is_visible("Practice") and not tab.is_visible(notice))
  })
}

// ## Never dropped

test "a teacher labels a quiz as never dropped at any stage, and takes that off" (stage: Stage) {
  play(() => {
    school = School()
    quiz = school.draft()
    if stage is not :draft { quiz.open() }
    if stage is :closed { quiz.close() }
    before = copy school.overview().quizzes[0].heading
    tab = school.teacher.open_tab("/quizzes/{quiz.id}")
    for (verb, is_never_dropped) in [("Mark", true), ("Unmark", false)] {
      tab.click("More")
      tab.click("{verb} as never dropped")
      expect tab.is_visible("Never dropped") == is_never_dropped
      expect school.overview().quizzes[0].heading == Heading { ..before, is_never_dropped }
    }
  })
}

test "a copy of a never dropped quiz is one too, and a student sees that unless it's also practice" {
  play(() => {
    school = School()
    (original, ann) = (school.open_quiz(), school.enroll("ann"))
    original.close()
    original.set_never_dropped(true)
    quiz = original.copy_to(school, "Again")
    desk = school.teacher.open_tab("/classes/{school.class_id}")
    expect desk.texts(css(".quiz-row .badge"))
      == ["Draft", "Never dropped", "Closed", "Never dropped"]

    quiz.open()
    tab = ann.open_tab("/")
    expect tab.texts(css(".quiz-row .badge")) == ["Open", "Never dropped"]
    tab.click(css(".quiz-row"))
    notice = "This quiz is never dropped from your term mark."
    expect tab.is_visible("Never dropped") and tab.is_visible(notice)

    for (is_practice, badge) in [(true, "Practice"), (false, "Never dropped")] {
      quiz.set_practice(is_practice)
      expect becomes_true(5s, () => tab.texts(css("#quiz-header .badge")) == ["Open", badge])
      expect tab.is_visible(notice) == not is_practice
    }
  })
}

test "only its teacher labels a quiz as never dropped, or takes that off" (is_never_dropped: Bool) {
  play(() => {
    school = School()
    quiz = school.open_quiz()
    quiz.set_never_dropped(is_never_dropped)
    change = Server.quizzes.set_never_dropped(quiz.id, not is_never_dropped)
    for other in [school.enroll("ann"), invited("tom", :teacher).0, signed_in("admin")] {
      expect is_refused(other, change, "isn't one of yours")
    }

    expect school.overview().quizzes[0].heading.is_never_dropped == is_never_dropped
  })
}
