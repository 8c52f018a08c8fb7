// A quiz's screen, which follows the quiz from one stage to the next.
import /src/quiz_view
import ./layout { Shell }
import ./marked_paper { MarkedPaper }
import ./quiz_parts { QuizHeader }
import ./student/paper { StudentPaper }
import ./teacher/editor { Editor }
import ./teacher/monitor { Monitor }
import ./teacher/report { ClassReport }

view QuizScreen(id: Text) at "/quizzes/{id}" in Shell {
  live shown = await Server.quiz_view.show(id)

  match @shown {
    :script(script) => <Editor script={script}/>
    :progress(progress) => <Monitor progress={progress}/>
    :report(report) => <ClassReport report={report}/>
    :paper(paper) => <StudentPaper paper={paper}/>
    :results(results) => {
      <QuizHeader heading={results.heading}/>
      <MarkedPaper results={results}/>
    }
  }
}
