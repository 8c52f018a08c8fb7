// A student's score, their chart, and what each of their answers earned.
import /share/scoring
import /src/results { ScoredQuestion, Results }
import ./chart { ConfidenceChart }
import ./choices { ChoiceRow }
import ./confidence { Level }
import ./format { signed, with_minus }
import ./quiz_parts { KeyNotes }

pub view ScoredPaper(results: Results) {
  live firm_mistakes = results.questions.count(it => it.mark.is_certain_and_wrong())

  <div class="summary">
    <ScoreCard results={results}/>
    <ConfidenceChart
      title="How often right, at each level"
      tallies={results.tallies}
      points={results.heading.points}
    />
  </div>
  if @firm_mistakes > 0 {
    <p class="alert danger rethink">
      <b>"Certain and wrong, so worth a second look:"</b>
      for i, scored in results.questions key i {
        if scored.mark.is_certain_and_wrong() { <a href="#question-{i + 1}">"Question {i + 1}"</a> }
      }
    </p>
  }
  <div class="stack">
    for i, scored in results.questions key i {
      <ScoredQuestionCard number={i + 1} scored={scored}/>
    }
  </div>
}

view ScoreCard(results: Results) {
  live top_score = scoring.top_score(results.heading.points, results.questions.size)

  <div class="card score-card">
    <h2>"{results.student}'s score"</h2>
    <p><b class="score">{with_minus(results.score)}</b>" out of {@top_score}"</p>
    <dl>
      <div><dt>"Right"</dt><dd>"{results.tallies.sum(it => it.right)}"</dd></div>
      <div><dt>"Wrong"</dt><dd>"{results.tallies.sum(it => it.wrong)}"</dd></div>
      <div><dt>"Blank"</dt><dd>"{results.questions.count(it => it.mark.answer is none)}"</dd></div>
    </dl>
  </div>
}

view ScoredQuestionCard(number: Int, scored: ScoredQuestion) {
  live solved = scored.solved
  live attempt = scored.mark

  <article
    class="card scored"
    id="question-{number}"
    class.firm-mistake={@attempt.is_certain_and_wrong()}
  >
    <div
      class="outcome"
      class.success={@attempt.is_right()}
      class.danger={@attempt.answer is not none and not @attempt.is_right()}
    >
      <b class="earned">{signed(scored.earned)}</b>
      <p>
        if @attempt.answer is some(answer) {
          <Level level={answer.confidence}/>
          if @attempt.is_right() { " and right" } else { " and wrong" }
        } else {
          "Left blank"
        }
      </p>
    </div>
    <div class="scored-body">
      <h2 class="prompt">"{number}. {@solved.question.prompt}"</h2>
      for i, choice in @solved.question.choices {
        <ChoiceRow
          position={i}
          text={choice.text}
          is_right={choice.id == @attempt.right_choice}
          is_chosen={choice.id == @attempt.answer?.choice}
        />
      }
      <KeyNotes solved={@solved}/>
    </div>
  </article>
}
