import tasks
import server/scenarios { anonymous, kill, start }
import ./account { joined, signed_in }
import ./main { play }
import ./school { School, is_refused }
import ./classes

with scenarios

test "a student changes an answer and clears another, and nobody else's moves" {
  play(() => {
    school = School()
    (quiz, ann, bo) = (school.open_quiz(), school.enroll("ann"), school.enroll("bo"))
    quiz.sit(bo, "C2 -- -- A1")
    quiz.sit(ann, "A1 B2 C3 --")
    quiz.sit(ann, "B3 --")
    expect quiz.answers_of(ann) == "B3 -- C3 --"
    expect quiz.answers_of(bo) == "C2 -- -- A1"
  })
}

test "only a student of the class answers, and only with a choice that's offered" {
  play(() => {
    school = School()
    (quiz, draft, ann) = (school.open_quiz(), school.draft(), school.enroll("ann"))
    for stranger in [joined("mal"), signed_in("admin")] {
      expect is_refused(stranger, quiz.answering(0, "A1"), "isn't one of yours")
    }

    expect anonymous().send(quiz.answering(0, "A1")) fails e and e.kind is :signed_out
    expect is_refused(school.teacher, quiz.answering(0, "A1"), "your own quiz")
    expect is_refused(ann, quiz.answering(1, "C1"), "isn't one of this question's choices")
    expect is_refused(ann, draft.answering(0, "A1"), "isn't one of yours")
    misplaced = Server.papers.save_answer(draft.question_ids[0], quiz.id, none)
    expect is_refused(ann, misplaced, "isn't in this quiz")

    school.teacher.send(Server.classes.remove_student(school.class_id, school.id_of("ann")))
    expect is_refused(ann, quiz.answering(0, "A1"), "isn't one of yours")
  })
}

test "after the close, no answer is added, changed or cleared, even after a restart" {
  play(() => {
    school = School()
    (quiz, ann) = (school.open_quiz(), school.enroll("ann"))
    quiz.sit(ann, "A3")
    quiz.close()
    kill()
    start([])
    for late in ["B3", "A1", "--"] {
      expect is_refused(ann, quiz.answering(0, late), "has closed")
    }

    expect is_refused(ann, quiz.answering(1, "A3"), "has closed")
  })
}

test "a whole class answers at once, and no answer is lost" {
  play(() => {
    school = School()
    quiz = school.open_quiz()
    students = ["ann", "bo", "cy"].map(name => school.enroll(name))
    simulate(only: [], () => {
      _ = tasks.map_index(12, i => students[i / 4].post_call(quiz.answering(i % 4, "A{i / 4 + 1}")))
    })

    expect students.map(it => quiz.answers_of(it)) == ["A1 A1 A1 A1", "A2 A2 A2 A2", "A3 A3 A3 A3"]
  })
}

test "an answer that the server has accepted outlasts a crash or a failing disk" {
  play(() => {
    school = School()
    (quiz, ann) = (school.open_quiz(), school.enroll("ann"))
    has_failed = simulate(() => ann.send(quiz.answering(0, "B3")) fails _)
    saved = quiz.answers_of(ann)
    expect saved == "B3 -- -- --" or (has_failed and saved == "-- -- -- --")
  })
}
