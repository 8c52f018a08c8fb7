// The people and the data that scenes begin with.
import server/scenarios { TestClient }
import ./account { joined }
import ./classes
import ./overview { TeacherOverview }
import ./people { invited }

pub data School { teacher: TestClient, class_id: Text }

// Tess teaches one class, which has no students yet.
pub fn School.new() -> School {
  (teacher, _) = invited("tess", :teacher)
  School { class_id: teacher.send(Server.classes.start("Science")), teacher }
}

pub fn School.overview(self) -> TeacherOverview {
  :teaching(shown) = @teacher.send(Server.overview.show(@class_id)) else panic("they teach it")
  shown
}

// Returns a new student who has joined the class.
pub fn School.enroll(self, name: Str) -> TestClient {
  student = joined(name)
  _ = student.send(Server.classes.join(@overview().code))
  student
}

pub fn School.id_of(self, name: Str) -> Text {
  @overview().students.first_where(it => it.name == name)?.id else panic("they've joined")
}
