// A class, as one of its students sees it.
import /share/scoring
import /src/overview { StudentOverview, StudentQuiz }
import ../format { entry_text, percent, with_minus }
import ../quiz_parts { QuizRow }
import ../term_summary { TermCard, TermChart }

pub view StudentClass(overview: StudentOverview) {
  <title>{overview.name}</title>
  <header>
    <hgroup><h1>{overview.name}</h1><p>"Taught by {overview.teacher}"</p></hgroup>

    // On a phone, the card comes after a whole term of quizzes.
    if overview.transcript.term.mark.percent is some(mark) {
      <a class="narrow-only" href="#term">"Your term mark is {percent(mark)}"</a>
    }
  </header>
  <div class="with-aside">
    <div class="stack">
      if overview.quizzes.is_empty() {
        <p class="empty">"A quiz will appear here as soon as your teacher opens one."</p>
      }
      for quiz in overview.quizzes key quiz.heading.id { <StudentQuizRow quiz={quiz}/> }
    </div>
    <aside class="stack">
      <TermCard transcript={overview.transcript}/>
      <TermChart title="How often you've been right" transcript={overview.transcript}/>
    </aside>
  </div>
}

pub view StudentQuizRow(quiz: StudentQuiz, names_class: Bool = false) {
  live heading = quiz.heading

  <QuizRow heading={@heading} names_class={names_class}>
    match quiz.standing {
      :answered(count) => "{count} of {@heading.question_count} answered"
      :closed(:scored(score)) => {
        <b>{with_minus(score)}</b>
        " out of {scoring.top_score(@heading.points, @heading.question_count)}"
      }
      :closed(entry) => "{entry_text(entry)}"
    }
  </QuizRow>
}
