// A quiz's screen, which follows the quiz from one stage to the next.
import /src/cells { Entry }
import /src/quiz_view
import /src/results { Results }
import ./format { entry_text }
import ./layout { Shell }
import ./quiz_parts { QuizHeader }
import ./scored_paper { ScoredPaper }
import ./student/paper { StudentPaper }
import ./teacher/editor { Editor }
import ./teacher/monitor { Monitor }
import ./teacher/report { ClassReport, Tab }

// A report's tab is kept in the address, so that Back from a student's paper returns to it.
view QuizScreen(id: Text, edit show: Tab = :questions) at "/quizzes/{id}" in Shell {
  live shown = await Server.quiz_view.show(id)

  match @shown {
    :script(script) => <Editor script={script}/>
    :progress(progress) => <Monitor progress={progress}/>
    :report(report) => <ClassReport report={report} selected={edit @show}/>
    :paper(paper) => <StudentPaper paper={paper}/>
    :results(results) => <OwnResults results={results}/>
  }
}

view OwnResults(results: Results) {
  // A student who was waiting at the end of their paper would otherwise miss their score.
  task show_the_top { Window.scroll_to("quiz-header") }

  <QuizHeader heading={results.heading}/>
  if results.entry is some(entry) and explanation(entry) is some(why) {
    <p class="alert"><b>"{entry_text(entry)}."</b>" {why}"</p>
  }
  <ScoredPaper results={results}/>
}

// A missed quiz may be practice or be dropped, so its words don't say that it counts.
table explanation(entry: Entry) -> Str? {
  :scored(_)    => none
  :missed       => "You didn't answer any of this quiz."
  :joined_later => "This quiz closed before you joined, so it isn't in your term mark."
  :excused      => "Your teacher has let you off this quiz, so it isn't in your term mark."
}
