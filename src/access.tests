import calls { Edit }
import server/access_test { Customer }
import server/scenarios { TestClient, anonymous, checkpoint }
import server/two_worlds
import ./account
import ./classes
import ./drafts
import ./excuses
import ./gradebook
import ./main { play }
import ./overlaps
import ./people
import ./quizzes
import ./reports
import ./reset
import ./school { School, TestQuiz, question }
import ./users { invited, joined, mailed_code, signed_in }

// This fails if a user can see or change what's another's, or use what's only for admins. It finds
// each export by itself.
test "each route keeps users apart" with scenarios {
  set_time_limit(5m)
  access_test.run(play, set_up_users, [
    :shared("/_calls/account/join"),
    :shared("/_calls/reset/*"),
    :shared_input("/_calls/classes/join", "code"),
  ])
}

// Each `two_worlds` test plays a scene twice, changing only a secret, and fails if any route then
// sends an outsider something different.
test "only an admin can tell the email address of someone who is in no class" with scenarios {
  set_time_limit(5m)
  two_worlds.run(play, worlds => {
    (admin, (bo, _)) = (signed_in("admin"), invited("bo", :teacher))
    _ = worlds.secretly_either(
      owner: admin,
      outsiders: [bo, anonymous()],
      () => admin.post_call(Server.people.invite("Ann", "ann@example.com", :student)),
      () => admin.post_call(Server.people.invite("Ann", "amy@example.com", :student)),
    )

    // The test can't make up these calls' arguments.
    art = School.start(bo, "Art")
    _ = art.draft()
    music = School.start(admin, "Music")
    music.admit(bo)
    ask_for_every_paper([bo, anonymous()], [art, music])
  })
}

test "neither a classmate nor another teacher can tell a student's email address" with scenarios {
  set_time_limit(5m)
  two_worlds.run(play, worlds => {
    (admin, (bo, _)) = (signed_in("admin"), invited("bo", :teacher))
    since = checkpoint()
    _ = worlds.secretly_either(
      owner: admin,
      outsiders: [copy bo],
      () => admin.post_call(Server.people.invite("Ann", "ann@example.com", :student)),
      () => admin.post_call(Server.people.invite("Ann", "amy@example.com", :student)),
    )

    is_ann = admin.send(Server.people.list()).any(it => it.email == "ann@example.com")
    mailbox = if is_ann { "ann" } else { "amy" }
    anonymous().send(Server.reset.set_password(mailed_code(mailbox, since), "a-password"))
    ann = signed_in(mailbox)

    // Bo takes a quiz with her, and she leaves Bo's own class without answering anything.
    art = School.start(bo, "Art")
    music = School.start(admin, "Music")
    (_, quiz) = (art.draft(), music.open_quiz())
    for student in [ann, bo] {
      music.admit(student)
      quiz.sit(student, "A3")
    }

    quiz.close()
    look_into_term(bo, music, quiz, "Ann")
    art.admit(ann)
    art.remove(art.id_of("Ann"))
    ask_for_every_paper([bo], [art, music])

    // Bo repeats the scene's requests, and could otherwise sign in as her.
    ann.send(Server.account.change_password("a-password", "another-password"))
  })
}

test "nothing that a student reads or tries hints at an open quiz's key" with scenarios {
  set_time_limit(5m)
  two_worlds.run(play, worlds => {
    school = School()
    (ann, (tom, _)) = (school.enroll("ann"), invited("tom", :teacher))
    school.admit(tom)
    var quiz = school.empty_draft()
    red = question("Veins?", ["Red", "Blue"], 'A', explanation: "Iron.")
    blue = question("Veins?", ["Red", "Blue"], 'B')
    _ = worlds.secretly_either(
      owner: school.teacher,
      outsiders: [ann, tom, signed_in("admin"), anonymous()],
      () => school.teacher.post_call(Server.drafts.add_question(quiz.id, red)),
      () => school.teacher.post_call(Server.drafts.add_question(quiz.id, blue)),
    )

    quiz.add(question("Bats?", ["Blind", "Sighted"], 'B'))
    quiz.open()
    for student in [ann, tom] {
      quiz.sit(student, "A3")
      look_into_term(student, school, quiz, "ann")
    }

    // The test can't make up this call's arguments.
    _ = tom.send(Server.account.rename(Edit.of("tom", "Tom")))
    ask_for_every_paper([ann, tom, signed_in("admin"), anonymous()], [school])
  })
}

// The editor gives a large id to a choice that's added, and that's often the right one.
test "a student can't tell which choice was added by an edit, or which is right" with scenarios {
  set_time_limit(5m)
  two_worlds.run(play, worlds => {
    school = School()
    ann = school.enroll("ann")
    var quiz = school.empty_draft()
    quiz.add(question("Wood?", ["Soil", "Water"], 'A'))
    first = copy quiz.script().questions[0]
    edits = [1, 2].map(at => {
      var wording = question("Wood?", ["Soil", "Sun", "Air"], 'A')
      wording.choices[at].id = 1 << 40
      wording.right_choice = 1 << 40
      Server.drafts.edit_question(quiz.id, first.id, Edit.of(first.wording, wording))
    })

    _ = worlds.secretly_either(
      owner: school.teacher,
      outsiders: [ann],
      () => school.teacher.post_call(edits[0]),
      () => school.teacher.post_call(edits[1]),
    )

    quiz.open()
    quiz.sit(ann, "A3")
    guess_by_correcting(ann, quiz)
    ask_for_every_paper([ann], [school])
  })
}

// An edit says what it began from, so its refusal could confirm a guess.
fn guess_by_correcting(student: TestClient, quiz: TestQuiz) {
  _ = student.post_call(quiz.correcting(0, 'B', 'B'))
}

// These take two ids, which is more combinations than the test can try by itself.
fn look_into_term(outsider: TestClient, school: School, quiz: TestQuiz, name: Str) {
  id = school.id_of(name)
  _ = outsider.post_call(Server.gradebook.student(school.class_id, id))
  _ = outsider.post_call(Server.reports.paper(quiz.id, id))
  _ = outsider.post_call(Server.excuses.is_excused(quiz.id, id))
  _ = outsider.post_call(quiz.excusing(id, true))
}

// `two_worlds` tries only some pairs of ids once a scene has many, so each scene ends with this. It
// pairs every account with every quiz of these classes, and with any that's in only one world.
fn ask_for_every_paper(outsiders: [TestClient], schools: [School], secret_quiz_ids: [Text] = []) {
  account_ids = signed_in("admin").send(Server.people.list()).map(it => it.id).sorted()
  listed = schools.flat_map(school => school.overview().quizzes.map(it => it.heading.id))
  quiz_ids = Set.of(listed + secret_quiz_ids).into_list().sorted()
  for outsider in outsiders {
    for account_id in account_ids {
      for quiz_id in quiz_ids {
        _ = outsider.post_call(Server.reports.paper(quiz_id, account_id))
        _ = outsider.post_call(Server.excuses.is_excused(quiz_id, account_id))
      }

      for school in schools {
        _ = outsider.post_call(Server.gradebook.student(school.class_id, account_id))
      }
    }
  }
}

test "nobody but its teacher can tell that there's a draft" with scenarios {
  set_time_limit(5m)
  two_worlds.run(play, worlds => {
    school = School()
    (quiz, ann) = (school.open_quiz(), school.enroll("ann"))
    quiz.sit(ann, "B3")
    quiz.close()
    _ = school.teacher.send(quiz.correcting(1, 'A', 'B'))

    // One call makes a whole draft, with its questions and keys.
    reply = worlds.secretly(
      owner: school.teacher,
      outsiders: [ann, signed_in("admin"), anonymous()],
      () => school.teacher.post_call(
        Server.quizzes.duplicate(quiz.id, school.class_id, "Surprise")
      ),
    )

    draft = TestQuiz { ..quiz, id: reply.text_at("") }
    guess_by_correcting(ann, draft)
    look_into_term(ann, school, draft, "ann")

    // A later quiz's ids mustn't show a gap.
    school.open_quiz(title: "Later").sit(ann, "A3")
    ask_for_every_paper([ann, signed_in("admin"), anonymous()], [school], secret_quiz_ids: [
      draft.id,
    ])
  })
}

test "until the close, a teacher can't tell what was chosen, how surely, or if it's right"
    with scenarios {
  set_time_limit(5m)
  two_worlds.run(play, worlds => {
    school = School()
    (quiz, ann, bo) = (school.open_quiz(), school.enroll("ann"), school.enroll("bo"))
    _ = worlds.secretly_either(
      owner: ann,
      outsiders: [copy school.teacher, bo],
      () => ann.post_call(quiz.answering(0, "A3")),
      () => ann.post_call(quiz.answering(0, "B1")),
    )

    quiz.sit(bo, "A3")
    look_into_term(bo, school, quiz, "ann")
    ask_for_every_paper([bo], [school])
  })
}

// An outsider's requests are sent again after each write, and closing is meant to show the teacher
// the papers. So this scene leaves out the close, which the one above tries.
test "until the close, a teacher can't tell what was answered by asking for every paper"
    with scenarios {
  set_time_limit(5m)
  two_worlds.run(
    play,
    worlds => {
      school = School()
      (quiz, ann, bo) = (school.open_quiz(), school.enroll("ann"), school.enroll("bo"))
      _ = worlds.secretly_either(
        owner: ann,
        outsiders: [copy school.teacher],
        () => ann.post_call(quiz.answering(0, "A3")),
        () => ann.post_call(quiz.answering(0, "B1")),
      )

      quiz.sit(bo, "A3")
      ask_for_every_paper([school.teacher], [school])
    },
    except: ["POST /_calls/quizzes/close"],
  )
}

test "only their teacher can tell what a student answered, even after the close" with scenarios {
  set_time_limit(5m)
  two_worlds.run(play, worlds => {
    school = School()
    (quiz, ann, bo) = (school.open_quiz(), school.enroll("ann"), school.enroll("bo"))
    _ = worlds.secretly(
      owner: ann,
      outsiders: [bo, signed_in("admin"), anonymous()],
      () => ann.post_call(quiz.answering(0, "A3")),
    )

    quiz.sit(bo, "B2")
    quiz.close()
    look_into_term(bo, school, quiz, "ann")
    ask_for_every_paper([bo, signed_in("admin"), anonymous()], [school])
  })
}

test "only a student and their teacher can tell that student's excuses or term mark"
    with scenarios {
  set_time_limit(5m)
  two_worlds.run(play, worlds => {
    school = School()
    (quiz, ann, ed) = (school.open_quiz(), school.enroll("ann"), school.enroll("ed"))
    for student in [ann, ed] { quiz.sit(student, "B3") }
    quiz.close()
    (excusing, admin) = (quiz.excusing(school.id_of("ed"), true), signed_in("admin"))
    _ = worlds.secretly(
      owner: school.teacher,
      outsiders: [ann, admin, anonymous()],
      () => school.teacher.post_call(excusing),
    )

    for outsider in [ann, admin] {
      look_into_term(outsider, school, quiz, "ed")
      guess_by_correcting(outsider, quiz)
    }

    ask_for_every_paper([ann, admin, anonymous()], [school])
  })
}

test "no warning shows whether another teacher's quiz has the same question" with scenarios {
  set_time_limit(5m)
  two_worlds.run(play, worlds => {
    (school, (tom, _)) = (School(), invited("tom", :teacher))
    art = School.start(tom, "Art")
    var quiz = school.empty_draft()
    (shared, fresh) =
      (question("Veins?", ["Red", "Blue"], 'A'), question("Sap?", ["Up", "Down"], 'A'))
    _ = worlds.secretly_either(
      owner: school.teacher,
      outsiders: [copy tom, signed_in("admin")],
      () => school.teacher.post_call(Server.drafts.add_question(quiz.id, shared)),
      () => school.teacher.post_call(Server.drafts.add_question(quiz.id, fresh)),
    )

    quiz.copy_to(school, "Again").open()
    quiz.open()
    quiz.close()
    for toms in [art.draft(), art.open_quiz()] {
      _ = tom.post_call(Server.overlaps.of_quiz(toms.id))
    }

    // The test can't make up these calls' arguments.
    music = School.start(school.teacher, "Music")
    music.admit(tom)
    _ = tom.send(Server.classes.rename(art.class_id, Edit.of("Art", "Drawing")))
    closed = art.open_quiz()
    closed.close()
    _ = tom.send(closed.correcting(1, 'A', 'B'))
    ask_for_every_paper([tom, signed_in("admin")], [school, art, music])
  })
}

// This is called for each of two classes, on one server.
fn set_up_users(name: Str) -> Customer {
  ((teacher, _), student) = (invited(name, :teacher), joined("pupil-{name}"))
  (admin, (leaver, leaver_id)) = (signed_in("admin"), invited("left-{name}", :admin))
  signed_out = joined("old-{name}")
  expect signed_out.post("/_calls/sign_out", "").status() == 204

  school = School.start(teacher, "{name}'s class")
  for person in [student, leaver] { school.admit(person) }
  add_quizzes(school, student, name)
  Customer {
    people: [teacher, student],
    staff: [copy admin],
    staff_only: ["/_calls/people/*"],
    refused: [(signed_out, "/_calls/account/my_name"), (student, only_for_teachers)],
    leavers: [(leaver, admin.new_call(Server.people.set_disabled(leaver_id, true)))],
  }
}

const only_for_teachers = """
  /_calls/quizzes/* /_calls/drafts/* /_calls/reports/* /_calls/corrections/*
  /_calls/addresses/* /_calls/overlaps/* /_calls/gradebook/*
  /_calls/excuses/* /_calls/classes/* except /_calls/classes/join
  """

// Adds a quiz at each stage, and sends the calls whose arguments the test couldn't make up.
fn add_quizzes(school: School, student: TestClient, name: Str) {
  draft = school.draft(title: "{name}'s draft")
  first = copy draft.script().questions[0]
  rewording = Edit.of(first.wording, question("{name}?", ["Yes", "No"], 'A'))
  _ = school.teacher.send(Server.drafts.edit_question(draft.id, first.id, rewording))
  school.teacher.send(Server.drafts.move_question(draft.id, first.id, draft.question_ids[2]))

  school.open_quiz(title: "{name}'s open quiz").sit(student, "A3")

  closed = school.open_quiz(title: "{name}'s closed quiz")
  closed.sit(student, "A3 A1")
  closed.close()
  school.excuse("pupil-{name}", closed)
  _ = school.teacher.send(closed.correcting(1, 'A', 'B', explanation: "{name} was right."))
}
