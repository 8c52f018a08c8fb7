// Each question in a report, with who chose what and how sure they were.
import icons { Icon }
import locale
import /share/scoring { Confidence }
import /src/content { Choice }
import /src/ranking { QuestionReport }
import ../choices { ChoiceRow }
import ../format { by_name }
import ../quiz_parts { KeyNotes }
import ./key_form { KeyDialog }

pub view RankedQuestions(quiz_id: Text, questions: List<QuestionReport>) {
  <div class="row muted shades">
    <p>"The questions with the most students certain and wrong come first."</p>
    for level in Confidence.all.reversed() {
      <span><i class="shade-{level.name}"></i>{level.label}</span>
    }
  </div>
  for question in questions { <RankedCard quiz_id={quiz_id} report={question}/> }
}

view RankedCard(quiz_id: Text, report: QuestionReport) {
  live solved = report.solved
  live names = by_name(report.certain_and_wrong, name => name)
  var is_correcting = false

  <article class="card scored">
    <div class="outcome" class.danger={not @names.is_empty()} class.muted={@names.is_empty()}>
      <b>"{@names.size}"</b>
      <p>"certain and wrong"</p>
    </div>
    <div class="scored-body">
      <div class="question-top">
        <h2 class="prompt">{@solved.question.prompt}</h2>
        <button
          class="ghost small"
          aria-label="Correct the key to question {report.number}"
          on.click={@is_correcting = true}
        >
          <Icon name={icons.pencil}/><span class="wide-only">"Correct the key"</span>
        </button>
      </div>
      <p class="muted counts">
        "Question {report.number} · {report.right} right, {report.wrong} wrong, {report.blank} blank"
      </p>
      for i, choice in @solved.question.choices {
        <ChoiceVotes position={i} choice={choice} report={report}/>
      }
      <KeyNotes solved={@solved}/>
      if not @names.is_empty() {
        <details>
          <summary>"Who was certain and wrong?"</summary><p>{locale.list(@names)}</p>
        </details>
      }
    </div>
  </article>
  if @is_correcting {
    <KeyDialog quiz_id={quiz_id} solved={@solved} on.close={@is_correcting = false}/>
  }
}

view ChoiceVotes(position: Int, choice: Choice, report: QuestionReport) {
  live is_right = choice.id == report.solved.right_choice
  live votes = report.votes.filter(it => it.answer.choice == choice.id)
  live everyone = report.right + report.wrong + report.blank
  live in_words = @votes.map(it => "{it.count} {it.answer.confidence.label.lower_ascii()}")

  <ChoiceRow class="votes" position={position} text={choice.text} is_right={@is_right}>
    <span class="tally">
      <span
        class="bars"
        role="img"
        aria-label={if @votes.is_empty() { "Nobody" } else { @in_words.join(", ") }}
      >
        for group in @votes key group.answer.confidence {
          <i
            class="shade-{group.answer.confidence.name}"
            style.width="{100.0 * F64(group.count) / F64(@everyone)}%"
          ></i>
        }
      </span>
      <b>"{@votes.sum(it => it.count)}"</b>
    </span>
  </ChoiceRow>
}
