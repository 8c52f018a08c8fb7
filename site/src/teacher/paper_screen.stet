// One student's scored paper, where their teacher can excuse them from the quiz.
import icons { Icon }
import /src/excuses
import /src/reports
import ../layout { Shell }
import ../quiz_parts { QuizHeader }
import ../scored_paper { ScoredPaper }

view PaperScreen(id: Text, student_id: Text) at "/quizzes/{id}/papers/{student_id}" in Shell {
  live results = await Server.reports.paper(id, student_id)
  live is_excused = await Server.excuses.is_excused(id, student_id)

  <QuizHeader heading={@results.heading}>
    if @is_excused is some(is_excused) {
      <button
        class="ghost"
        on.click={await Server.excuses.set_excused(id, student_id, not is_excused)}
      >
        if is_excused { "Undo the excuse" } else { "Excuse" }
      </button>
    }
    <a class="button" href="/classes/{@results.heading.class_id}/gradebook">
      <Icon name={icons.table}/>"Gradebook"
    </a>
    <a class="button" href="/quizzes/{id}?show=students">
      <Icon name={icons.list_ordered}/>"Class report"
    </a>
  </QuizHeader>
  if @is_excused == true {
    <p class="alert">"{@results.student} is excused, so this quiz isn't in their term mark."</p>
  }
  <ScoredPaper results={@results}/>
}
