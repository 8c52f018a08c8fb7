// A quiz has one address, and what it shows depends on who is asking and on the quiz's stage. So
// an open screen moves on by itself when the quiz does.
import server/backend { User }
import ./access
import ./drafts { Script }
import ./papers { Paper }
import ./progress { Progress }
import ./reports { Report }
import ./results { Results }
import ./state { State }

pub type QuizView =
  | script(Script)
  | progress(Progress)
  | report(Report)
  | paper(Paper)
  | results(Results)

export query show(user: User, db: State, quiz_id: Text) -> QuizView {
  quiz = access.visible_quiz(db, user, quiz_id)
  match (quiz.stage, access.teaches(db, user, quiz.class_id)) {
    (:draft, _) => :script(drafts.script(db, user, quiz_id))
    (:open, true) => :progress(progress.of_quiz(db, user, quiz_id))
    (:open, false) => :paper(papers.paper(db, user, quiz_id))
    (:closed, true) => :report(reports.of_quiz(db, user, quiz_id))
    (:closed, false) => :results(results.of_student(db, user, quiz_id, user.id))
  }
}
