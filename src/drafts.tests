import test_tabs { css }
import server/scenarios { TestClient, wait }
import ./main { play }
import ./pasted_text { Disguise, Look, pasted_as }
import ./quiz_view
import ./school { School, is_refused, question, uneven_points }
import ./users { invited, signed_in }

with scenarios

test "a question needs two to six different choices, and one that's right" {
  play(() => {
    quiz = School().draft()
    mistakes: List<(Wording, Text)> = [
      (question("Why?", ["Yes", " "], 'A'), "Write from 2 to 6 choices."),
      (question("Why?", ["1", "2", "3", "4", "5", "6", "7"], 'A'), "Write from 2 to 6 choices."),
      (question("Why?", ["Yes", "Yes "], 'A'), "Two of the choices are the same."),
      (question("Why?", ["Yes", "No", ""], 'C'), "Mark which choice is right."),
      (question("Why?", ["Yes", "No"], 'Z'), "Mark which choice is right."),
    ]

    for (wording, reason) in mistakes {
      expect is_refused(quiz.teacher, Server.drafts.add_question(quiz.id, wording), reason)
    }
  })
}

test "a pasted choice that looks like another, or like none, doesn't count as a choice" {
  play(() => {
    quiz = School().empty_draft()
    adding = ["Café noir\u{200b}", "Cafe\u{301} noir", "Café\u{a0}noir", "\u{200b}"].map(
      pasted => Server.drafts.add_question(quiz.id, question("Coffee?", ["Café noir", pasted], 'B'))
    )
    for call in adding[..3] {
      expect is_refused(quiz.teacher, call, "choices are the same")
    }

    expect is_refused(quiz.teacher, adding[3], "Write from 2 to 6 choices.")
  })
}

test "a line break inside a choice isn't a space, and one at its end is nothing" {
  play(() => {
    quiz = School().empty_draft()
    adding = ["a\nb", "a b\n"].map(
      other => Server.drafts.add_question(quiz.id, question("Which?", ["a b", other, "\n\n"], 'A'))
    )
    quiz.teacher.send(adding[0])
    expect quiz.script().questions[0].wording.choices.map(it => Text(it.text)) == ["a b", "a\nb"]
    expect is_refused(quiz.teacher, adding[1], "Two of the choices are the same.")
  })
}

type Pasted = List<(Look, List<Disguise>)> where it.size <= 6 and it.all(row => row.1.size <= 6)

test "choices are accepted just when students would see two or more, all different" (
  pasted: Pasted,
) {
  texts = pasted.map(((look, disguises)) => pasted_as(look, disguises))
  seen = pasted.map(it => it.0).filter(look => look is not :nothing)
  right = u8('A') + u8(pasted.find_where(it => it.0 is not :nothing) else 0)
  offered = split("id", question("Which?", texts, right)).0.choices.size catch _ { 0 }
  is_fair = seen.size >= 2 and Set.of(seen).size == seen.size
  expect offered == if is_fair { seen.size } else { 0 }
}

test "a quiz opens with no fewer than one question, and takes no more than a hundred" {
  play(() => {
    quiz = School().empty_draft()
    expect is_refused(quiz.teacher, Server.quizzes.open(Seen.of(quiz.script())), "Add a question")
    expect is_refused(quiz.teacher, Server.quizzes.close(quiz.id), "hasn't been opened")
    adding = Server.drafts.add_question(quiz.id, question("Why?", ["Yes", "No"], 'A'))
    for _ in 0..100 { quiz.teacher.send(adding) }
    expect is_refused(quiz.teacher, adding, "up to 100 questions")
  })
}

test "a quiz isn't opened from a screen that hasn't shown its latest change" {
  play(() => {
    quiz = School().draft()
    seen = quiz.script()
    quiz.teacher.send(Server.drafts.remove_question(quiz.id, Seen.of(seen.questions[0])))
    expect is_refused(quiz.teacher, Server.quizzes.open(Seen.of(seen)), "changed since you saw it")
  })
}

fn expect_no_edits(person: TestClient, seen: Script, reason: Str) {
  (id, first) = (seen.heading.id, seen.questions[0])
  other = question("Why?", ["Yes", "No"], 'A')
  expect is_refused(person, Server.drafts.add_question(id, other), reason)
  expect is_refused(
    person,
    Server.drafts.edit_question(id, first.id, Edit.of(first.wording, other)),
    reason,
  )
  expect is_refused(person, Server.drafts.remove_question(id, Seen.of(first)), reason)
  expect is_refused(person, Server.drafts.move_question(id, first.id, none), reason)
  expect is_refused(
    person,
    Server.drafts.set_points(id, Edit.of(uneven_points, scoring.usual_points)),
    reason,
  )
  expect is_refused(person, Server.quizzes.open(Seen.of(seen)), reason)
}

test "once a quiz has opened, it can't be edited or opened again" {
  play(() => {
    quiz = School().draft()
    seen = quiz.script()
    quiz.open()
    expect_no_edits(quiz.teacher, seen, "already been opened")
    quiz.close()
    expect_no_edits(quiz.teacher, seen, "already been opened")
  })
}

test "nobody but its teacher sees or edits a draft" {
  play(() => {
    school = School()
    quiz = school.draft()
    for other in [school.enroll("ann"), invited("tom", :teacher).0, signed_in("admin")] {
      expect other.send(Server.quiz_view.show(quiz.id)) fails e and e.kind is :not_found
      expect is_refused(other, Server.quizzes.create(school.class_id, "Mine"), "don't teach")
      expect is_refused(
        other,
        Server.quizzes.rename(quiz.id, Edit.of("Myths", "Mine")),
        "isn't one of yours",
      )
      expect_no_edits(other, quiz.script(), "isn't one of yours")
    }
  })
}

// ## Through the page

test "a teacher writes a question, and is told what it lacks" with test_tabs {
  play(() => {
    school = School()
    tab = school.teacher.open_tab("/classes/{school.class_id}")
    tab.click("New quiz")
    tab.type("Title", "Planets")
    tab.click("Start writing")
    expect tab.is_disabled("Open quiz")

    tab.click("Add a question")
    tab.type("Question", "Hottest?")
    tab.type("Choice A", "Mercury")
    tab.click("Add a choice")
    tab.type("Choice E", "Venus")
    tab.type("Explanation", "Its air traps heat.")
    tab.click("Save question")
    expect tab.is_visible("Mark which choice is right.")
    tab.click("E is right")
    tab.click("Remove choice B")
    tab.click("Save question")
    expect tab.texts(css(".choice-text")) == ["Mercury", "Venus"]
    expect tab.texts(css(".right .choice-text, .explanation")) == ["Venus", "Its air traps heat."]

    tab.click("Add a question")
    expect tab.value("Question") == "" and tab.value("Choice A") == ""
  })
}

test "a teacher edits, moves and removes questions, and each keeps its key" with test_tabs {
  play(() => {
    quiz = School().draft()
    tab = quiz.teacher.open_tab("/quizzes/{quiz.id}")
    tab.click("Edit Wood?")
    tab.type("Question", "Sap?")
    tab.click("B is right")
    tab.click("Save question")
    tab.click("Remove Veins?")
    tab.click("Remove")

    tab.focus("Move Seasons?")
    for key in ["space", "down", "space"] { tab.press(key) }
    tab.reload()
    expect tab.texts(css(".prompt")) == ["Sap?", "Seasons?", "Bats?"]
    expect tab.texts(css(".right .choice-text")) == ["Water", "Tilt", "Sighted"]
  })
}

test "an edited explanation is on the draft, and in a student's results" with test_tabs {
  play(() => {
    school = School()
    (quiz, ann) = (school.draft(), school.enroll("ann"))
    tab = quiz.teacher.open_tab("/quizzes/{quiz.id}")
    tab.click("Edit Seasons?")
    expect tab.value("Explanation") == "The axis leans."
    tab.type("Explanation", "The axis is tilted.")
    tab.click("Save question")
    tab.reload()
    expect tab.texts(css(".explanation")) == ["The axis is tilted."]

    quiz.open()
    quiz.close()
    expect ann.open_tab("/quizzes/{quiz.id}").texts(css(".explanation")) == ["The axis is tilted."]
  })
}

type Part =
  | prompt
  | choice
  | added_choice
  | removed_choice
  | right_choice
  | explanation
  | no_explanation

type Parts = List<Part> where it.size <= 7

// The claims begin with what the server is sent, so this covers the form.
test "whichever parts of a question are edited, they're all saved" (parts: Parts) with test_tabs {
  set_time_limit(5m)
  play(() => {
    quiz = School().draft()
    tab = quiz.teacher.open_tab("/quizzes/{quiz.id}")
    var prompt = "Seasons?", choices: List<Text> = ["Distance", "Tilt", "Clouds"]
    var right = "Tilt", explanation = "The axis leans."
    tab.click("Edit Seasons?")
    for part in Part.all.filter(it => parts.has(it)) {
      match part {
        :prompt => {
          prompt = "Summer?"
          tab.type("Question", prompt)
        }
        :choice => {
          choices[0] = "Nearness"
          tab.type("Choice A", choices[0])
        }
        :added_choice => {
          choices.push("Wind")
          tab.click("Add a choice")
          tab.type("Choice D", "Wind")
        }
        :removed_choice => {
          choices.remove(2)
          tab.click("Remove choice C")
        }
        :right_choice => {
          right = choices[0]
          tab.click("A is right")
        }
        :explanation | :no_explanation => {
          explanation = if part is :explanation { "It's warm." } else { "" }
          tab.type("Explanation", explanation)
        }
      }
    }

    tab.click("Save question")
    saved = copy quiz.script().questions[0].wording
    expect saved.prompt == prompt and saved.explanation == explanation
    expect saved.choices.map(it => Text(it.text)) == choices
    expect saved.choices.first_where(it => it.id == saved.right_choice)?.text == right
  })
}

test "students get choices that show nothing of how they were edited, and the key follows them"
    with test_tabs {
  play(() => {
    school = School()
    (quiz, ann) = (school.draft(), school.enroll("ann"))
    tab = quiz.teacher.open_tab("/quizzes/{quiz.id}")
    tab.click("Edit Wood?")
    tab.click("Add a choice")
    tab.type("Choice D", "Carbon")
    tab.click("D is right")
    tab.click("Remove choice B")
    tab.click("Save question")
    quiz.open()

    :paper(paper) = ann.send(Server.quiz_view.show(quiz.id)) else panic("it's open")
    expect paper.questions[2].question.choices.map(it => "{it.id} {it.text}")
      == ["1 Soil", "2 Air", "3 Carbon"]

    quiz.sit(ann, "-- -- C3")
    quiz.close()
    expect quiz.report().students[0].score == 7
  })
}

test "a question is added once, whatever the network does" with test_tabs {
  play(() => {
    quiz = School().empty_draft()
    tab = quiz.teacher.open_tab("/quizzes/{quiz.id}")
    tab.click("Add a question")
    for field in ["Question", "Choice A", "Choice B"] { tab.type(field, field) }
    tab.click("A is right")
    tab.set_network(each(:lost_request(1), :lost_reply(1), :repeat(5s)))
    tab.click("Save question")
    wait(45s)
    expect quiz.script().questions.size == 1
  })
}

test "an edit doesn't overwrite one from another device" with test_tabs {
  play(() => {
    quiz = School().draft()
    address = "/quizzes/{quiz.id}"
    (laptop, phone) =
      (quiz.teacher.open_tab(address), quiz.teacher.open_tab(address, browser: "phone"))
    for tab in [laptop, phone] { tab.click("Edit Seasons?") }
    laptop.type("Question", "Summer?")
    phone.type("Question", "Winter?")
    for tab in [laptop, phone] { tab.click("Save question") }
    expect phone.has_text(css("body"), "This changed to “Summer?” while you were editing")
    expect quiz.script().questions[0].wording.prompt == "Summer?"
  })
}

test "a teacher sets the points, and is warned of a level that never pays" with test_tabs {
  play(() => {
    quiz = School().empty_draft()
    tab = quiz.teacher.open_tab("/quizzes/{quiz.id}")
    tab.click("Change points")
    tab.type("Certain: lost if wrong", "2")
    expect tab.texts(css(".preview small"))[1]
      == "Another level or a blank always pays as well or better"
    tab.type("Certain: lost if wrong", "-9")
    tab.click("Save points")
    expect tab.is_visible("Enter a whole number from 0 to 100.")

    tab.type("Certain: lost if wrong", "10")
    tab.type("Certain: won if right", "4")
    tab.type("Fairly sure: won if right", "3")
    tab.click("Save points")
    expect tab.texts(css(".stake"))
      == ["+1 if right, 0 if wrong", "+3 if right, −2 if wrong", "+4 if right, −10 if wrong"]

    // Fairly sure overtakes guessing at 1/2, and certain overtakes that at 8/9.
    expect tab.texts(css(".points small"))
      == ["Pays best when 0–50% sure", "Pays best when 51–88% sure", "Pays best when 89–100% sure"]
  })
}
