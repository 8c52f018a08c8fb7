// What each of the rules in `State.rules` means. Each compares the State before a change with the
// State after it.
import server/saved_state { Tx }
import ./roles { Role }
import ./state { State }

pub fn own_names(before: State, after: State, tx: Tx) -> Bool {
  tx.role >= Role.admin.rank()
    or after.names.all_changes(before.names, (user_id, _, _) => user_id == tx.user_id)
}

pub fn own_classes(before: State, after: State, tx: Tx) -> Bool {
  after.classes.all_changes(before.classes, (_, old_class, new_class) => {
    tx.role >= Role.teacher.rank()
      and (old_class is none or old_class?.teacher_id == tx.user_id)
      and (new_class is none or new_class?.teacher_id == tx.user_id)
  })
}

// A teacher knows the keys, so they can't be a student in their own class.
pub fn own_enrollments(before: State, after: State, tx: Tx) -> Bool {
  after.enrollments.all_changes(before.enrollments, ((class_id, student_id), _, enrollment) => {
    is_teacher = before.teacher_of(class_id) == tx.user_id
    if enrollment is none { is_teacher } else { student_id == tx.user_id and not is_teacher }
  })
}
