import calls { Seen }
import tasks
import test_tabs { css }
import server/scenarios
import ./classes
import ./gradebook
import ./main { play }
import ./quizzes
import ./sample_term { SampleTerm, TwoWeeks }
import ./school { School, is_refused }
import ./screens { notice_above_score, open_gradebook }
import ./users { invited, signed_in }

with scenarios

test "an excused quiz doesn't count, and the excuse outlasts a removal until it's undone" {
  play(() => {
    SampleTerm { school, forces, ed, .. } = SampleTerm()
    (report, id) = (forces.report(), school.id_of("ed"))
    school.teacher.send(forces.excusing(id, true))
    expect school.term_of("ed") == "3, 8, excused = 11 of 15, 73.3"
    expect school.term_of("bo") == "-6, -2, missed = -8 of 45, -17.8"
    expect forces.report() == report

    school.remove(id)
    expect is_refused(school.teacher, forces.excusing(id, false), "isn't in this class")
    expect is_refused(
      school.teacher,
      Server.gradebook.student(school.class_id, id),
      "isn't in this class",
    )
    school.admit(ed)
    expect school.term_of("ed") == "3, 8, excused = 11 of 15, 73.3"
    school.teacher.send(forces.excusing(id, false))
    expect school.term_of("ed") == "3, 8, missed = 11 of 45, 24.4"
  })
}

test "a student is excused whatever they answered, and keeps their answers and their counts" {
  play(() => {
    SampleTerm { school, myths, ann, .. } = SampleTerm()
    (report, tallies) = (myths.report(), copy school.row_of("ann").term.tallies)
    for name in ["ann", "cy"] { school.excuse(name, myths) }

    expect school.term_of("ann") == "0, excused, 6 = 6 of 33, 18.2"
    expect school.term_of("cy") == "later, excused, 21 = 21 of 30, 70.0"
    expect school.row_of("ann").term.tallies == tallies
    expect myths.report() == report and myths.answers_of(ann) == "A3 A3 A3 A3"
  })
}

test "only a class's teacher has its gradebook, excuses anyone, or sets practice or the drops" {
  play(() => {
    SampleTerm { school, forces, ann, .. } = SampleTerm()
    (book, id) = (school.gradebook(), school.id_of("ann"))
    for other in [ann, invited("tom", :teacher).0, signed_in("admin")] {
      expect is_refused(other, Server.gradebook.show(school.class_id), "don't teach")
      expect is_refused(other, Server.gradebook.student(school.class_id, id), "don't teach")
      expect is_refused(other, Server.gradebook.set_drops(school.class_id, 1), "don't teach")
      expect is_refused(other, forces.excusing(id, true), "isn't one of yours")
      expect is_refused(other, Server.excuses.is_excused(forces.id, id), "isn't one of yours")
      expect is_refused(other, Server.quizzes.set_practice(forces.id, true), "isn't one of yours")
    }

    for quiz in [school.draft(), school.open_quiz()] {
      expect is_refused(school.teacher, quiz.excusing(id, true), "once the quiz has closed")
    }

    expect school.gradebook() == book
  })
}

test "a closed quiz that nobody answered can still be deleted, with its excuses" {
  play(() => {
    school = School()
    (quiz, _) = (school.open_quiz(), school.enroll("ann"))
    quiz.close()
    school.excuse("ann", quiz)
    school.teacher.send(Server.quizzes.delete(Seen.of(quiz.report().heading)))
    expect school.gradebook().quizzes.is_empty()
  })
}

test "a teacher excuses a student on the paper that their cell leads to, and undoes it"
    with test_tabs {
  play(() => {
    SampleTerm { school, .. } = SampleTerm()
    tab = open_gradebook(school)
    cell = css("tbody tr:last-child td:last-child a")
    for (button, shown) in [("Excuse", "Excused"), ("Undo the excuse", "Missed")] {
      tab.click(cell)
      tab.click(button)
      expect tab.is_visible("ed is excused, so this quiz isn't in their term mark.")
        == (shown == "Excused")
      tab.click("Gradebook")
      expect tab.texts(cell) == [shown]
    }
  })
}

test "a removed student's paper has no way to excuse them" with test_tabs {
  play(() => {
    SampleTerm { school, myths, .. } = SampleTerm()
    id = school.id_of("ed")
    school.remove(id)
    tab = school.teacher.open_tab("/quizzes/{myths.id}/papers/{id}")
    expect tab.is_visible("ed's score") and not tab.is_visible("Excuse")
  })
}

test "a student's paper says nothing of their excuse while they're removed, and has it once they rejoin"
    with test_tabs {
  play(() => {
    TwoWeeks { school, weeks, ann, .. } = TwoWeeks()
    id = school.id_of("ann")
    school.excuse("ann", weeks[1])
    school.remove(id)
    tab = school.teacher.open_tab("/quizzes/{weeks[1].id}/papers/{id}")
    expect tab.is_visible("3 out of 3") and not tab.screen().lower_ascii().contains("excuse")

    school.admit(ann)
    tab.reload()
    expect tab.is_visible("Undo the excuse")
    expect notice_above_score(tab) == "ann is excused, so this quiz isn't in their term mark."
  })
}

test "excuses, a practice label, the drops and a removal that are sent at once are all kept" {
  play(() => {
    SampleTerm { school, warm_up, forces, ed, .. } = SampleTerm()
    (bo_id, ed_id) = (school.id_of("bo"), school.id_of("ed"))
    changes = [
      forces.excusing(bo_id, true),
      forces.excusing(ed_id, true),
      Server.quizzes.set_practice(warm_up.id, true),
      Server.gradebook.set_drops(school.class_id, 1),
      Server.classes.remove_student(school.class_id, ed_id),
    ]

    is_saved = simulate(only: [], () => tasks.map_index(changes.size, i => {
      school.teacher.post_call(changes[i]).status() < 300
    }))

    // Ed's excuse is refused if his removal comes first.
    school.admit(ed)
    expect school.term_of("ann") == "0, 12, (6) = 12 of 12, 100.0"
    expect school.term_of("bo") == "-6, -2, excused = -2 of 12, -16.7"
    expect school.term_of("ed")
      == "3, 8, {if is_saved[1] { "excused" } else { "(missed)" }} = 8 of 12, 66.7"
  })
}

test "a quiz that's labelled as practice and as never dropped at once keeps both labels" {
  play(() => {
    school = School()
    quiz = school.empty_draft()
    changes = [
      Server.quizzes.set_never_dropped(quiz.id, true),
      Server.quizzes.set_practice(quiz.id, true),
    ]
    _ = simulate(
      only: [],
      () => tasks.map_index(changes.size, i => school.teacher.send(changes[i])),
    )
    heading = quiz.script().heading
    expect heading.is_never_dropped and heading.is_practice
  })
}
