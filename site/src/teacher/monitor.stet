// Where a teacher watches an open quiz, and closes it.
import icons { Icon }
import widgets/dialog
import /src/content { Question }
import /src/progress { Progress, StudentProgress }
import /src/quizzes
import ../confidence { PointsList }
import ../format { by_name }
import ../quiz_parts { Letter, QuizHeader }
import ./quiz_menu { QuizMenu }

pub view Monitor(progress: Progress) {
  live total = progress.questions.size
  live finished = progress.students.count(student => student.answered == @total)
  live summary = "{@finished} of {progress.students.size.with_noun("student", "students")} finished"

  fn close() {
    detail =
      "{@summary}. Closing locks every answer and shows the key, so the quiz can't be opened again."
    if await dialog.confirm("Close this quiz?", detail: detail, accept: "Close it") {
      await Server.quizzes.close(progress.heading.id)
    }
  }

  <QuizHeader heading={progress.heading}>
    <QuizMenu
      heading={progress.heading}
      may_delete={progress.students.all(it => it.answered == 0)}
    />
    <button class="primary" on.click={await close()}><Icon name={icons.lock}/>"Close quiz"</button>
  </QuizHeader>
  <div class="with-aside">
    <div class="stack">
      <div class="card stack">
        <h2>{@summary}</h2>
        <p class="muted">"Answers and the key stay off this screen until you close the quiz."</p>
        <ul class="class-progress">
          for student in by_name(progress.students, it => it.name) {
            <ProgressRow student={student} total={@total}/>
          }
        </ul>
      </div>
      for i, question in progress.questions { <QuestionCard number={i + 1} question={question}/> }
    </div>
    <aside class="card stack">
      <h2>"Points"</h2><PointsList points={progress.heading.points}/>
    </aside>
  </div>
}

view ProgressRow(student: StudentProgress, total: Int) {
  <li>
    <span>{student.name}</span>
    <small class={if student.answered == total { "success" } else { "muted" }}>
      "{student.answered} of {total}"
    </small>
    <progress aria-hidden="true" value={student.answered} max={total}></progress>
  </li>
}

view QuestionCard(number: Int, question: Question) {
  <article class="card">
    <h2 class="prompt">"{number}. {question.prompt}"</h2>
    for i, choice in question.choices {
      <p class="choice"><Letter position={i}/><span class="choice-text">{choice.text}</span></p>
    }
  </article>
}
