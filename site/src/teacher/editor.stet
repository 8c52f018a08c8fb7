// Where a teacher writes a draft, and opens it.
import calls
import icons { Icon }
import extra/sortable { Sortable }
import widgets/dialog
import /share/limits { max_questions }
import /src/drafts { Script, WrittenQuestion }
import /src/quizzes
import ../choices { ChoiceRow }
import ../quiz_parts { QuizHeader }
import ./points_form { PointsCard }
import ./question_forms { EditQuestionDialog, NewQuestionDialog }
import ./quiz_menu { QuizMenu }
import ./stage_dialog { StageDialog }

pub view Editor(script: Script) {
  live id = script.heading.id
  var is_adding = false
  var editing_id: Text? = none

  <QuizHeader heading={script.heading}>
    <QuizMenu heading={script.heading} may_delete/><OpenButton script={script}/>
  </QuizHeader>
  <div class="with-aside">
    <div class="stack">
      if script.questions.is_empty() {
        <p class="empty">
          "Write your first question. The most telling ones have a wrong choice that many people believe."
        </p>
      } else {
        <QuestionList script={script} on.choose={@editing_id = value}/>
      }
      if script.questions.size < max_questions {
        <button on.click={@is_adding = true}><Icon name={icons.plus}/>"Add a question"</button>
      }
    </div>
    <aside><PointsCard quiz_id={@id} points={script.heading.points}/></aside>
  </div>
  if @is_adding {
    <NewQuestionDialog quiz_id={@id} on.close={@is_adding = false}/>
  }
  for question in script.questions if question.id == @editing_id {
    <EditQuestionDialog quiz_id={@id} question={question} on.close={@editing_id = none}/>
  }
}

view OpenButton(script: Script) {
  live decision = calls.deciding_on(script)
  var is_asking = false

  <button
    class="primary"
    disabled={script.questions.is_empty()}
    aria-busy={if not Server.quizzes.open.pending.is_empty() { true }}
    on.click={@is_asking = true}
  >
    <Icon name={icons.play}/>"Open quiz"
  </button>
  if @is_asking {
    <StageDialog
      quiz_id={script.heading.id}
      title="Open this quiz?"
      detail="Your students will be able to answer it, and its questions and points can't change after that."
      warning="The key is already out for questions that it shares with:"
      accept="Open it"
      on.accept={
        @is_asking = false
        await Server.quizzes.open(@decision.seen)
      }
      on.close={@is_asking = false}
    />
  }
}

view QuestionList(script: Script, on.choose: Text) {
  live quiz_id = script.heading.id
  live questions = with_pending_moves(script.questions)

  <Sortable
    items={@questions}
    id={question => question.id}
    name={question => question.wording.prompt}
    label="Questions"
    class="script"
    by_handle_only
    on.move={Server.drafts.move_question(@quiz_id, value.id, value.before)}
  >
    view row(question) {
      <QuestionRow quiz_id={@quiz_id} question={question} on.choose={on.choose(question.id)}/>
    }
  </Sortable>
}

// This keeps a question where it was dropped while the server is being told.
fn with_pending_moves(take questions: List<WrittenQuestion>) -> List<WrittenQuestion> {
  for move in Server.drafts.move_question.pending {
    from = questions.find_where(it => it.id == move.args.question_id) else continue
    moved = questions.remove(from)
    to = questions.find_where(it => it.id == move.args.before_id) else questions.size
    questions.insert(to, moved)
  }

  questions
}

view QuestionRow(quiz_id: Text, question: WrittenQuestion, on.choose) {
  live wording = question.wording
  live decision = calls.deciding_on(question)

  fn remove() {
    if await dialog.confirm(
      "Remove this question?",
      detail: @wording.prompt,
      accept: "Remove",
      is_destructive: true,
    ) {
      await Server.drafts.remove_question(quiz_id, @decision.seen)
    }
  }

  <div class="written">
    <div class="question-top">
      <h3 class="prompt">{@wording.prompt}</h3>
      <button class="ghost icon" aria-label="Edit {@wording.prompt}" on.click={on.choose()}>
        <Icon name={icons.pencil}/>
      </button>
      <button class="ghost icon" aria-label="Remove {@wording.prompt}" on.click={await remove()}>
        <Icon name={icons.trash}/>
      </button>
    </div>
    for i, choice in @wording.choices {
      <ChoiceRow position={i} text={choice.text} is_right={choice.id == @wording.right_choice}/>
    }
    if not @wording.explanation.is_blank() { <p class="explanation">{@wording.explanation}</p> }
  </div>
}
