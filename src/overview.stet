// What a class's screen shows to its teacher, and to each of its students.
import server/backend { User }
import ./access
import ./account
import ./quizzes { Heading }
import ./state { ClassName, Classroom, State }
import ./class_codes

pub data Student { key id: Text, name: Text, joined_at: Moment }

pub data TaughtQuiz { heading: Heading }

pub data TeacherOverview {
  name: ClassName,
  code: Text,
  students: List<Student>,
  quizzes: List<TaughtQuiz>,
}

pub data StudentOverview { name: Text, teacher: Text }

pub type Overview = teaching(TeacherOverview) | attending(StudentOverview)

export query show(user: User, db: State, class_id: Text) -> Overview {
  classroom = access.visible_class(db, user, class_id)
  if access.teaches(db, user, class_id) {
    :teaching(for_teacher(db, user, class_id, classroom))
  } else {
    :attending(for_student(db, classroom))
  }
}

fn for_teacher(db: State, user: User, class_id: Str, classroom: Classroom) -> TeacherOverview {
  TeacherOverview {
    name: classroom.name,
    code: class_codes.with_dash(classroom.code),
    students: access.roster(db, user, class_id).map(((id, enrollment)) => Student {
      id,
      name: account.name_of(db, id),
      joined_at: enrollment.joined_at,
    }),
    quizzes: quizzes.in_class(db, user, class_id).map(heading => TaughtQuiz { heading }),
  }
}

fn for_student(db: State, classroom: Classroom) -> StudentOverview {
  StudentOverview { name: classroom.name, teacher: account.name_of(db, classroom.teacher_id) }
}
