// The class that scenes about the gradebook begin with. It's on the usual points.
import server/scenarios { TestClient }
import ./school { School, TestQuiz }

pub data SampleTerm {
  school: School,
  warm_up: TestQuiz,
  myths: TestQuiz,
  forces: TestQuiz,
  ann: TestClient,
  ed: TestClient,
}

// Ann scores 0, 12 and 6, Bo −6 and −2, Ed 3 and 8, and Cy 21 in the last. Di joins after it.
pub fn SampleTerm.new() -> SampleTerm {
  school = School()
  (ann, bo, ed) = (school.enroll("ann"), school.enroll("bo"), school.enroll("ed"))

  // They're written in the opposite order to the one that they close in.
  forces = school.plain_quiz("Forces", 10)
  myths = school.plain_quiz("Myths", 4)
  warm_up = school.plain_quiz("Warm-up", 1)
  finish(warm_up, [(ann, "B1"), (bo, "B3"), (ed, "A3")])
  finish(myths, [(ann, "A3 A3 A3 A3"), (bo, "B2"), (ed, "A2 A2 A2 A2")])
  cy = school.enroll("cy")
  finish(forces, [(ann, "A3 A3 A3 A3 B3"), (cy, "A3 A3 A3 A3 A3 A3 A3")])
  _ = school.enroll("di")
  SampleTerm { school, warm_up, myths, forces, ann, ed }
}

pub fn finish(quiz: TestQuiz, papers: [(TestClient, Str)]) {
  for (student, answers) in papers { quiz.sit(student, answers) }
  quiz.close()
}
