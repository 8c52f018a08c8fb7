// What a class's screen shows to its teacher, and to each of its students.
import server/backend { User }
import ./access
import ./account
import ./cells { Entry }
import ./expected
import ./quizzes { Heading }
import ./state { ClassName, Classroom, State }
import ./terms { Transcript }
import ./class_codes

pub data Student { key id: Text, name: Text, joined_at: Moment }

pub data TaughtQuiz { heading: Heading, participants: Int }

pub data TeacherOverview {
  name: ClassName,
  code: Text,
  students: List<Student>,
  quizzes: List<TaughtQuiz>,
}

// A closed quiz has what the student's cell in the gradebook does.
pub type Standing = answered(Int) | closed(Entry)
pub data StudentQuiz { heading: Heading, standing: Standing }

pub data StudentOverview {
  name: Text,
  teacher: Text,
  quizzes: List<StudentQuiz>,
  transcript: Transcript,
}

pub type Overview = teaching(TeacherOverview) | attending(StudentOverview)

export query show(user: User, db: State, class_id: Text) -> Overview {
  // Only its teacher gets a class's code, its students and its drafts.
  claim if succeeds {
    match result {
      :teaching(_) => db.classes.row(class_id)?.teacher_id == user.id
      :attending(_) => db.enrollments.row((class_id, user.id)) is not none
    }
  }

  claim if succeeds and result is :attending(shown) {
    expected.is_overview(shown, db, class_id, user.id)
  }

  classroom = access.visible_class(db, user, class_id)
  if access.teaches(db, user, class_id) {
    :teaching(for_teacher(db, user, class_id, classroom))
  } else {
    :attending(for_student(db, user, class_id, classroom))
  }
}

fn for_teacher(db: State, user: User, class_id: Str, classroom: Classroom) -> TeacherOverview {
  TeacherOverview {
    name: classroom.name,
    code: class_codes.with_dash(classroom.code),
    students: access.roster(db, user, class_id).map(((id, enrollment)) => Student {
      id,
      name: account.name_of(db, id),
      joined_at: enrollment.joined_at,
    }),
    quizzes: quizzes.in_class(db, user, class_id).map(heading => TaughtQuiz {
      heading,
      participants: access.participant_ids(db, user, heading.id).size,
    }),
  }
}

fn for_student(db: State, user: User, class_id: Str, classroom: Classroom) -> StudentOverview {
  proved require db.attends(user.id, class_id) and not access.teaches(db, user, class_id)
  claim if succeeds { expected.is_overview(result, db, class_id, user.id) }

  transcript = terms.transcript(db, user, class_id, terms.columns(db, user, class_id), user.id)
  closed = List.filled_by(transcript.quizzes.size, i => StudentQuiz {
    heading: transcript.quizzes[i],
    standing: :closed(transcript.term.cells[i].entry),
  })

  prove every i, heading in transcript.quizzes { closed[i].heading.id == heading.id }
  prove every id: Text {
    closed.any(it => it.heading.id == id) == transcript.quizzes.any(it => it.id == id)
  }

  StudentOverview {
    name: classroom.name,
    teacher: account.name_of(db, classroom.teacher_id),
    quizzes: open_quizzes(db, user, class_id) + closed.reversed(),
    transcript,
  }
}

pub fn open_quizzes(db: State, user: User, class_id: Str) -> List<StudentQuiz> {
  claim if succeeds {
    every listed in result {
      expected.has_standing(listed, db, class_id, user.id) and listed.standing is :answered(_)
    }
  }

  claim if succeeds {
    every id: Text {
      result.any(it => it.heading.id == id)
        == (access.is_visible_in(db, user, class_id, id) and db.quizzes.row(id)?.stage == :open)
    }
  }

  quizzes.in_class(db, user, class_id).filter(it => it.stage is :open).map(heading => StudentQuiz {
    heading,
    standing: :answered(access.answered_count(db, user, heading.id, user.id)),
  })
}
