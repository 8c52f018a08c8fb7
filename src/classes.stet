// Starting a class.
import server/backend { Tx, User }
import ./access
import ./state { Classroom, State }

pub type ClassName = state.ClassName

export mutation start(user: User, edit db: State, edit tx: Tx, name: ClassName) -> Text {
  access.check_may_teach(user)
  id = tx.new_id()
  db.classes.insert(id, Classroom { name, teacher_id: user.id })
  id
}
