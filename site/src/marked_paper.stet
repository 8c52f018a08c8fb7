// A student's score, their chart, and what each of their answers earned.
import /share/scoring
import /src/results { MarkedQuestion, Results }
import ./chart { ConfidenceChart }
import ./choices { ChoiceRow }
import ./confidence { Level }
import ./format { signed, with_minus }
import ./quiz_parts { KeyNotes }

pub view MarkedPaper(results: Results) {
  live firm_mistakes = results.questions.count(it => it.mark.is_certain_and_wrong())

  <div class="summary">
    <ScoreCard results={results}/>
    <ConfidenceChart
      title="How often right, at each level"
      tallies={results.tallies}
      points={results.heading.points}
    />
  </div>
  if @firm_mistakes > 0 {
    <p class="alert danger rethink">
      <b>"Certain and wrong, so worth a second look:"</b>
      for i, marked in results.questions key i {
        if marked.mark.is_certain_and_wrong() { <a href="#question-{i + 1}">"Question {i + 1}"</a> }
      }
    </p>
  }
  <div class="stack">
    for i, marked in results.questions key i { <MarkedCard number={i + 1} marked={marked}/> }
  </div>
}

view ScoreCard(results: Results) {
  live top_score = scoring.top_score(results.heading.points, results.questions.size)

  <div class="card score-card">
    <h2>"{results.student}'s score"</h2>
    <p><b class="score">{with_minus(results.score)}</b>" out of {@top_score}"</p>
    <dl>
      <div><dt>"Right"</dt><dd>"{results.tallies.sum(it => it.right)}"</dd></div>
      <div><dt>"Wrong"</dt><dd>"{results.tallies.sum(it => it.wrong)}"</dd></div>
      <div><dt>"Blank"</dt><dd>"{results.questions.count(it => it.mark.answer is none)}"</dd></div>
    </dl>
  </div>
}

view MarkedCard(number: Int, marked: MarkedQuestion) {
  live solved = marked.solved

  <article
    class="card marked"
    id="question-{number}"
    class.firm-mistake={marked.mark.is_certain_and_wrong()}
  >
    <div
      class="outcome"
      class.success={marked.mark.is_right()}
      class.danger={marked.mark.answer is not none and not marked.mark.is_right()}
    >
      <b class="earned">{signed(marked.earned)}</b>
      <p>
        if marked.mark.answer is some(answer) {
          <Level level={answer.confidence}/>
          if marked.mark.is_right() { " and right" } else { " and wrong" }
        } else {
          "Left blank"
        }
      </p>
    </div>
    <div class="marked-body">
      <h2 class="prompt">"{number}. {@solved.question.prompt}"</h2>
      for i, choice in @solved.question.choices {
        <ChoiceRow
          position={i}
          text={choice.text}
          is_right={choice.id == marked.mark.right_choice}
          is_chosen={choice.id == marked.mark.answer?.choice}
        />
      }
      <KeyNotes solved={@solved}/>
    </div>
  </article>
}
