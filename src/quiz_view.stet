// A quiz has one address, and what it shows depends on who is asking and on the quiz's stage. So
// an open screen moves on by itself when the quiz does.
import server/backend { User }
import ./access
import ./drafts { Script }
import ./expected
import ./papers { Paper }
import ./progress { Progress }
import ./reports { Report }
import ./results { Results }
import ./state { State }

pub type QuizView =
  | script(Script)
  | progress(Progress)
  | report(Report)
  | paper(Paper)
  | results(Results)

export query show(user: User, db: State, quiz_id: Text) -> QuizView {
  // Anyone but its teacher gets only their own paper while it's open, and their own results after.
  claim if succeeds {
    db.quizzes.row(quiz_id) is some(saved) and match result {
      :paper(paper) => saved.stage is :open and expected.is_paper(paper, db, quiz_id, user.id)
      :results(sent) => saved.stage is :closed and expected.are_results(sent, db, quiz_id, user.id)
      else => db.classes.row(saved.class_id)?.teacher_id == user.id
    }
  }

  // They're refused just if it's a draft, or they aren't in the class.
  claim if db.quizzes.row(quiz_id) is some(saved)
      and db.classes.row(saved.class_id) is some(classroom)
      and classroom.teacher_id != user.id {
    succeeds
      == (saved.stage is not :draft and db.enrollments.row((saved.class_id, user.id)) is not none)
  }

  // Once it has closed, whoever doesn't get their results gets the report.
  claim if succeeds and db.quizzes.row(quiz_id)?.stage == :closed {
    result is :results(_) | :report(_)
  }

  claim if succeeds and result is :report(report) { expected.is_report(report, db, quiz_id) }

  quiz = access.visible_quiz(db, user, quiz_id)
  match (quiz.stage, access.teaches(db, user, quiz.class_id)) {
    (:draft, _) => :script(drafts.script(db, user, quiz_id))
    (:open, true) => :progress(progress.of_quiz(db, user, quiz_id))
    (:open, false) => :paper(papers.paper(db, user, quiz_id))
    (:closed, true) => :report(reports.of_quiz(db, user, quiz_id))
    (:closed, false) => :results(results.of_student(db, user, quiz_id, user.id))
  }
}
