// A quiz's screen, which follows the quiz from one stage to the next.
import /src/quiz_view
import ./layout { Shell }
import ./quiz_parts { QuizHeader }
import ./teacher/editor { Editor }

view QuizScreen(id: Text) at "/quizzes/{id}" in Shell {
  live shown = await Server.quiz_view.show(id)

  match @shown {
    :script(script) => <Editor script={script}/>
    :progress(progress) => <QuizHeader heading={progress.heading}/>
    :paper(paper) => <QuizHeader heading={paper.heading}/>
  }
}
