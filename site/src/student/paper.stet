// Where a student answers an open quiz. Each answer is saved as it's given.
import icons { Icon }
import /share/scoring { Answer, Confidence, Points }
import /src/content { Question }
import /src/papers { Paper, PaperQuestion }
import /src/quizzes { Heading }
import ../choices { ChoiceWords }
import ../confidence { Level, PointsList, StakeText }
import ../quiz_parts { QuizHeader, label_of }

pub view StudentPaper(paper: Paper) {
  live answered = paper.questions.count(it => it.answer is not none)
  live blanks = paper.questions.size - @answered

  <QuizHeader heading={paper.heading}/>
  <div class="with-aside">
    <div class="stack">
      for i, item in paper.questions key item.question.id {
        <QuestionCard heading={paper.heading} number={i + 1} item={item}/>
      }
      <p class="alert" class.success={@blanks == 0}>
        if @blanks == 0 {
          "All done, and there's nothing to hand in. Your score will appear here when your teacher closes the quiz."
        } else {
          "You have {@blanks.with_noun("blank", "blanks")} left. A blank earns zero."
        }
      </p>
    </div>
    <aside class="stack sticky">
      <div class="card stack">
        <h2>"{@answered} of {paper.questions.size} answered"</h2>
        <progress aria-label="Answered" value={@answered} max={paper.questions.size}></progress>
        <p class="muted">
          "Each answer is saved as you give it. You can change your mind until the quiz closes."
        </p>
        match label_of(paper.heading) {
          some(:practice) => <p class="alert">
            "This is practice, so it doesn't count toward your term mark."
          </p>
          some(:never_dropped) => <p class="alert">
            "This quiz is never dropped from your term mark."
          </p>
          none => {}
        }
      </div>
      <div class="card stack"><h2>"Points"</h2><PointsList points={paper.heading.points}/></div>
    </aside>
  </div>
}

view QuestionCard(heading: Heading, number: Int, item: PaperQuestion) {
  live question = item.question

  // The card shows an answer that's on its way to the server, and goes back if that fails.
  live pending = Server.papers.save_answer.pending.last_where(
    call => call.args.quiz_id == heading.id and call.args.question_id == @question.id
  )
  live answer = if @pending is some(call) { call.args.answer } else { item.answer }

  // A choice waits here until the student has said how sure they are of it.
  var unrated: Int? = none
  live choice = if @answer is some(given) { some(given.choice) } else { @unrated }

  // Otherwise it would come back if the answer were cleared on another device.
  task forget_unrated {
    run while item.answer is not none and @pending is none

    @unrated = none
  }

  fn save(given: Answer?) { Server.papers.save_answer(heading.id, @question.id, given) }

  fn choose(choice_id: Int) {
    @unrated = choice_id
    if @answer is some(given) { save(Answer { ..given, choice: choice_id }) }
  }

  fn rate(confidence: Confidence) {
    if @choice is some(choice) { save(Answer { choice, confidence }) }
  }

  // Stet would otherwise put back the last press after a reload, whether or not that was saved.
  <article
    data-never-store=""
    class="card stack question"
    class.unrated={@answer is none and @choice is not none}
  >
    <h2 class="prompt">"{number}. {@question.prompt}"</h2>
    <ChoicePicker question={@question} number={number} chosen={@choice} on.choose={choose(value)}/>
    <ConfidencePicker
      points={heading.points}
      number={number}
      chosen={@answer?.confidence}
      disabled={@choice is none}
      on.choose={rate(value)}
    />
    <div class="row saving">
      <p role="status">
        if @pending is not none {
          <span class="muted">"Saving…"</span>
        } else if @answer is not none {
          <span class="success"><Icon name={icons.check}/>"Saved"</span>
        } else if @choice is not none {
          <span class="warning">"Not saved yet: how sure?"</span>
        } else {
          <span class="muted">"Not answered"</span>
        }
      </p>
      if @choice is not none {
        <button
          class="link end"
          aria-label="Leave blank: question {number}"
          on.click={
            @unrated = none
            save(none)
          }
        >
          "Leave blank"
        </button>
      }
    </div>
  </article>
}

view ChoicePicker(question: Question, number: Int, chosen: Int?, on.choose: Int) {
  <fieldset class="choices" aria-label="Your answer to question {number}">
    for i, choice in question.choices {
      <label class="choice option">
        <input
          type="radio"
          name="choice-{number}"
          checked={choice.id == chosen}
          on.change={on.choose(choice.id)}
        />
        <ChoiceWords position={i} text={choice.text}/>
      </label>
    }
  </fieldset>
}

view ConfidencePicker(
  points: Points,
  number: Int,
  chosen: Confidence?,
  on.choose: Confidence,
  ...fieldset,
) {
  <fieldset class="levels" ...>
    <legend>"How sure are you?"</legend>
    for level in Confidence.all {
      <label class="option">
        <input
          type="radio"
          name="confidence-{number}"
          checked={level == chosen}
          on.change={on.choose(level)}
        />
        <Level level={level}/>
        <StakeText stake={points.stake(level)}/>
      </label>
    }
  </fieldset>
}
