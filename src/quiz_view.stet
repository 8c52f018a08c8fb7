// A quiz has one address, and what it shows depends on who is asking and on the quiz's stage. So
// an open screen moves on by itself when the quiz does.
import server/backend { User }
import ./drafts { Script }
import ./state { State }

pub type QuizView = | script(Script)

export query show(user: User, db: State, quiz_id: Text) -> QuizView {
  :script(drafts.script(db, user, quiz_id))
}
