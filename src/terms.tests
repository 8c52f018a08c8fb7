import test_tabs { css }
import server/scenarios
import ../share/scoring { Points, Stake }
import ./main { play }
import ./sample_term { TermWithFinal, SampleTerm }
import ./school { School }

with scenarios

test "a missed quiz counts as 0, and one that closed before they joined doesn't count" {
  play(() => {
    SampleTerm { school, ann, .. } = SampleTerm()
    book = school.gradebook()
    expect book.quizzes.map(it => it.title) == ["Warm-up", "Myths", "Forces"]
    expect book.rows.size == 5
    expect school.term_of("ann") == "0, 12, 6 = 18 of 45, 40.0"
    expect school.term_of("bo") == "-6, -2, missed = -8 of 45, -17.8"
    expect school.term_of("ed") == "3, 8, missed = 11 of 45, 24.4"
    expect school.term_of("cy") == "later, later, 21 = 21 of 30, 70.0"
    expect school.term_of("di") == "later, later, later = 0 of 0, no mark"

    _ = school.draft()
    school.open_quiz().sit(ann, "A3 A3")
    expect school.gradebook() == book
  })
}

test "a student who cleared their answer missed the quiz, as did one who joined while it was open" {
  play(() => {
    school = School()
    (quiz, ann) = (school.plain_quiz("Myths", 1), school.enroll("ann"))
    quiz.sit(ann, "A3")
    quiz.finish([(ann, "--")])
    expect school.term_of("ann") == "missed = 0 of 3, 0.0"
  })
}

test "a removed student has no row, and it's as it was each time that they rejoin" {
  play(() => {
    SampleTerm { school, ed, .. } = SampleTerm()
    before = school.row_of("ed")
    for _ in 0..2 {
      school.remove(before.id)
      expect school.gradebook().rows.map(it => it.name).sorted() == ["ann", "bo", "cy", "di"]
      school.admit(ed)
      expect school.row_of("ed") == before
    }
  })
}

test "a practice quiz keeps its column and its certain answers, and counts for nobody" {
  play(() => {
    SampleTerm { school, forces, .. } = SampleTerm()
    (book, report) = (school.gradebook(), forces.report())
    forces.set_practice(true)
    expect school.term_of("ann") == "0, 12, 6 = 12 of 15, 80.0"
    expect school.term_of("bo") == "-6, -2, missed = -8 of 15, -53.3"
    expect school.term_of("cy") == "later, later, 21 = 0 of 0, no mark"
    expect school.row_of("ann").term.tallies[2]
      == Tally { confidence: :certain, right: 8, wrong: 1 }

    var unchanged = forces.report()
    unchanged.heading.is_practice = false
    expect unchanged == report
    forces.set_practice(false)
    expect school.gradebook() == book
  })
}

test "halves round away from zero, and a quiz with nothing to win counts for nobody"
    with test_tabs {
  play(() => {
    school = School()
    (flo, gus) = (school.enroll("flo"), school.enroll("gus"))
    school.plain_quiz("Long", 16).finish([(flo, "A3"), (gus, "A3 B3")])
    expect school.term_of("flo") == "3 = 3 of 48, 6.3"
    expect school.term_of("gus") == "-3 = -3 of 48, -6.3"

    only_loss = Stake { gain: 0, loss: 6 }
    points = Points { guessing: only_loss, fairly_sure: only_loss, certain: only_loss }
    quiz = school.plain_quiz("Myths", 1, points: points)
    quiz.finish([(flo, "B3")])
    for drops in 0..=1 {
      school.set_drops(drops)
      expect school.term_of("flo") == "3, -6 = 3 of 48, 6.3"
    }

    quiz.set_never_dropped(true)
    expect school.term_of("flo") == "3, -6 = 3 of 48, 6.3"

    tab = flo.open_tab("/classes/{school.class_id}")
    expect tab.texts(css(".term .left-out :is(p, li)"))
      == ["No points to win, so not counted:", "Myths"]
  })
}

// ## Drops

test "each student loses the quizzes that leave them the highest mark, and keeps one" {
  play(() => {
    SampleTerm { school, forces, .. } = SampleTerm()
    report = forces.report()
    school.set_drops(1)
    expect school.term_of("ann") == "0, 12, (6) = 12 of 15, 80.0"
    expect school.term_of("bo") == "(-6), -2, missed = -2 of 42, -4.8"
    expect school.term_of("ed") == "3, 8, (missed) = 11 of 15, 73.3"
    expect school.term_of("cy") == "later, later, 21 = 21 of 30, 70.0"
    expect forces.report() == report

    school.set_drops(3)
    expect school.term_of("ann") == "(0), 12, (6) = 12 of 12, 100.0"
    expect school.term_of("di") == "later, later, later = 0 of 0, no mark"
  })
}

test "a student with top scores loses their oldest quiz" {
  play(() => {
    school = School()
    flo = school.enroll("flo")
    for count in [1, 4, 10] {
      school.plain_quiz("Quiz", count).finish([(flo, "A3 ".repeat(count).trim())])
    }

    school.set_drops(1)
    expect school.term_of("flo") == "(3), 12, 30 = 42 of 42, 100.0"
  })
}

test "the marks and the drops follow a corrected key" {
  play(() => {
    SampleTerm { school, warm_up, .. } = SampleTerm()
    school.set_drops(1)
    _ = school.teacher.send(warm_up.correcting(0, 'A', 'B'))
    expect school.term_of("ann") == "1, 12, (6) = 13 of 15, 86.7"
    expect school.term_of("bo") == "3, (-2), missed = 3 of 33, 9.1"
    expect school.term_of("ed") == "(-6), 8, missed = 8 of 42, 19.0"
  })
}

// ## Never dropped

test "while a quiz is never dropped the drops come from the others, and no report changes" {
  play(() => {
    TermWithFinal { school, final, .. } = TermWithFinal()
    var report = final.report()
    expect school.term_of("ann") == "(1), 12, 9 = 21 of 42, 50.0"
    expect school.term_of("bo") == "4, (2), 24 = 28 of 36, 77.8"
    expect school.term_of("ed") == "(0), 9, missed = 9 of 42, 21.4"
    expect school.term_of("cy") == "later, later, 21 = 21 of 30, 70.0"

    final.set_never_dropped(false)
    expect school.term_of("ann") == "1, 12, (9) = 13 of 18, 72.2"
    expect school.term_of("ed") == "0, 9, (missed) = 9 of 18, 50.0"
    report.heading.is_never_dropped = false
    expect final.report() == report
  })
}

test "with more drops than droppable quizzes they all go, unless that would lower the mark" {
  play(() => {
    TermWithFinal { school, .. } = TermWithFinal()
    for drops in 2..=3 {
      school.set_drops(drops)
      expect school.term_of("bo") == "(4), (2), 24 = 24 of 30, 80.0"
      expect school.term_of("ann") == "(1), 12, 9 = 21 of 42, 50.0"
      expect school.term_of("ed") == "(0), 9, missed = 9 of 42, 21.4"
    }
  })
}

test "a never dropped quiz doesn't count if it's excused, practice or from before a student joined" {
  play(() => {
    TermWithFinal { school, weeks, final, .. } = TermWithFinal()
    school.excuse("ed", final)
    expect school.term_of("ed") == "(0), 9, excused = 9 of 12, 75.0"

    final.set_practice(true)
    expect school.term_of("ann") == "(1), 12, 9 = 12 of 12, 100.0"
    expect school.term_of("cy") == "later, later, 21 = 0 of 0, no mark"
    final.set_practice(false)
    expect school.term_of("ann") == "(1), 12, 9 = 21 of 42, 50.0"

    weeks[0].set_never_dropped(true)
    expect school.term_of("cy") == "later, later, 21 = 21 of 30, 70.0"
  })
}

test "nobody loses a quiz if every quiz is never dropped" {
  play(() => {
    TermWithFinal { school, weeks, .. } = TermWithFinal()
    for week in weeks { week.set_never_dropped(true) }
    expect school.term_of("ann") == "1, 12, 9 = 22 of 48, 45.8"
    expect school.term_of("bo") == "4, 2, 24 = 30 of 48, 62.5"
    expect school.term_of("ed") == "0, 9, missed = 9 of 48, 18.8"
  })
}
