// The classes that scenes about the gradebook begin with. They're on the usual points.
import server/scenarios { TestClient }
import ./school { School, TestQuiz }

pub data SampleTerm {
  school: School,
  warm_up: TestQuiz,
  myths: TestQuiz,
  forces: TestQuiz,
  ann: TestClient,
  ed: TestClient,
}

// Ann scores 0, 12 and 6, Bo −6 and −2, Ed 3 and 8, and Cy 21 in the last. Di joins after it.
pub fn SampleTerm.new() -> SampleTerm {
  school = School()
  (ann, bo, ed) = (school.enroll("ann"), school.enroll("bo"), school.enroll("ed"))

  // They're written in the opposite order to the one that they close in.
  forces = school.plain_quiz("Forces", 10)
  myths = school.plain_quiz("Myths", 4)
  warm_up = school.plain_quiz("Warm-up", 1)
  warm_up.finish([(ann, "B1"), (bo, "B3"), (ed, "A3")])
  myths.finish([(ann, "A3 A3 A3 A3"), (bo, "B2"), (ed, "A2 A2 A2 A2")])
  cy = school.enroll("cy")
  forces.finish([(ann, "A3 A3 A3 A3 B3"), (cy, "A3 A3 A3 A3 A3 A3 A3")])
  _ = school.enroll("di")
  SampleTerm { school, warm_up, myths, forces, ann, ed }
}

pub data TwoWeeks { school: School, weeks: List<TestQuiz>, ann: TestClient, bo: TestClient }

// This class drops one quiz. Ann scores −6 and 3, and Bo misses the first and then scores 3.
pub fn TwoWeeks.new() -> TwoWeeks {
  school = School()
  (ann, bo) = (school.enroll("ann"), school.enroll("bo"))
  weeks = List.filled_by(2, i => school.plain_quiz("Week {i + 1}", 1))
  weeks[0].finish([(ann, "B3")])
  weeks[1].finish([(ann, "A3"), (bo, "A3")])
  school.set_drops(1)
  TwoWeeks { school, weeks, ann, bo }
}

pub data TermWithFinal {
  school: School,
  weeks: List<TestQuiz>,
  final: TestQuiz,
  ann: TestClient,
  cy: TestClient,
  ed: TestClient,
}

// This class drops one quiz, but never "Final". The top scores are 6, 12 and 30. Ann scores 1, 12
// and 9, Bo 4, 2 and 24, Ed 0 and 9, and Cy 21 in the last.
pub fn TermWithFinal.new() -> TermWithFinal {
  school = School()
  (ann, bo, ed) = (school.enroll("ann"), school.enroll("bo"), school.enroll("ed"))
  weeks: List<TestQuiz> = [school.plain_quiz("Week 1", 2), school.plain_quiz("Week 2", 4)]
  final = school.plain_quiz("Final", 10)
  weeks[0].finish([(ann, "A1"), (bo, "A2 A2"), (ed, "B1")])
  weeks[1].finish([(ann, "A3 A3 A3 A3"), (bo, "A2"), (ed, "A3 A3 A3")])
  cy = school.enroll("cy")
  final.finish([(ann, "A3 A3 A3"), (bo, "A3 A3 A3 A3 A3 A3 A3 A3"), (cy, "A3 A3 A3 A3 A3 A3 A3")])
  final.set_never_dropped(true)
  school.set_drops(1)
  TermWithFinal { school, weeks, final, ann, cy, ed }
}
