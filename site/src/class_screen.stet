// A class has one address, and the server says whether to show its teacher's side or a student's.
import /src/overview
import ./layout { Shell }
import ./student/student_class { StudentClass }
import ./teacher/teacher_class { TeacherClass }

view ClassScreen(id: Text) at "/classes/{id}" in Shell {
  live shown = await Server.overview.show(id)

  match @shown {
    :teaching(taught) => <TeacherClass id={id} overview={taught}/>
    :attending(attended) => <StudentClass overview={attended}/>
  }
}
