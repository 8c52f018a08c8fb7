// What the first screen shows.
import server/backend { User }
import ./access
import ./account
import ./overview { StudentQuiz }
import ./state { State }

pub data TaughtClass { key id: Text, name: Text, student_count: Int }
pub data AttendedClass { key id: Text, name: Text, teacher: Text }

pub data Home {
  may_teach: Bool,
  taught: List<TaughtClass> = [],
  attended: List<AttendedClass> = [],
  to_answer: List<StudentQuiz> = [],
}

export query show(user: User, db: State) -> Home {
  var home = Home { may_teach: access.may_teach(user) }
  for (id, classroom) in access.taught_classes(db, user) {
    student_count = access.roster(db, user, id).size
    home.taught.push(TaughtClass { id, name: classroom.name, student_count })
  }

  for id in access.attended_class_ids(db, user) {
    classroom = access.visible_class(db, user, id)
    teacher = account.name_of(db, classroom.teacher_id)
    home.attended.push(AttendedClass { id, name: classroom.name, teacher })
    home.to_answer.append(overview.open_quizzes(db, user, id))
  }

  home
}
