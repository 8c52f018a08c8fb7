// Where a teacher watches an open quiz, and closes it.
import icons { Icon }
import /src/content { Question }
import /src/progress { Progress, StudentProgress }
import /src/quizzes
import ../choices { ChoiceRow }
import ../confidence { PointsList }
import ../format { by_name }
import ../quiz_parts { QuizHeader }
import ./quiz_menu { QuizMenu }
import ./stage_dialog { StageDialog }

pub view Monitor(progress: Progress) {
  live total = progress.questions.size
  live finished = progress.students.count(student => student.answered == @total)
  live summary = "{@finished} of {progress.students.size.with_noun("student", "students")} finished"
  var is_asking = false

  <QuizHeader heading={progress.heading}>
    <QuizMenu
      heading={progress.heading}
      may_delete={progress.students.all(it => it.answered == 0)}
    />
    <button
      class="primary"
      aria-busy={if not Server.quizzes.close.pending.is_empty() { true }}
      on.click={@is_asking = true}
    >
      <Icon name={icons.lock}/>"Close quiz"
    </button>
  </QuizHeader>
  <div class="with-aside">
    <div class="stack">
      <div class="card stack">
        <h2>{@summary}</h2>
        <p class="muted">"Answers and the key stay off this screen until you close the quiz."</p>
        <ul class="class-progress">
          for student in by_name(progress.students, it => it.name) {
            <ProgressRow student={student} total={@total}/>
          }
        </ul>
      </div>
      for i, question in progress.questions { <QuestionCard number={i + 1} question={question}/> }
    </div>
    <aside class="card stack">
      <h2>"Points"</h2><PointsList points={progress.heading.points}/>
    </aside>
  </div>
  if @is_asking {
    <StageDialog
      quiz_id={progress.heading.id}
      title="Close this quiz?"
      detail="{@summary}. Closing locks every answer and shows the key, so the quiz can't be opened again."
      warning="That gives away the key to questions that are still open in:"
      accept="Close it"
      on.accept={
        @is_asking = false
        await Server.quizzes.close(progress.heading.id)
      }
      on.close={@is_asking = false}
    />
  }
}

view ProgressRow(student: StudentProgress, total: Int) {
  <li>
    <span>{student.name}</span>
    <small class={if student.answered == total { "success" } else { "muted" }}>
      "{student.answered} of {total}"
    </small>
    <progress aria-hidden="true" value={student.answered} max={total}></progress>
  </li>
}

view QuestionCard(number: Int, question: Question) {
  <article class="card">
    <h2 class="prompt">"{number}. {question.prompt}"</h2>
    for i, choice in question.choices {
      <ChoiceRow position={i} text={choice.text}/>
    }
  </article>
}
