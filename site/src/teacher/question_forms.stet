// The forms that add a question and edit one. A stray click outside doesn't close their dialogs.
import editing { Draft }
import icons { Icon }
import widgets/dialog
import /share/limits { max_choices }
import /src/content { Choice }
import /src/drafts { Wording, WrittenQuestion }
import ../choices { letter }
import ../forms { FormButtons, may_discard }

pub view NewQuestionDialog(quiz_id: Text, on.close) {
  var draft = Draft<Wording>.blank()
    .preset((edit new) => new.choices.set(List.filled_by(4, id => Choice { id, text: "" })))

  <QuestionDialog
    title="New question"
    wording={edit @draft}
    edits={edit @draft}
    key={quiz_id}
    on.submit={
      await Server.drafts.add_question(quiz_id, form)
      on.close()
    }
    on.close={on.close()}
  />
}

pub view EditQuestionDialog(quiz_id: Text, question: WrittenQuestion, on.close) {
  var draft = Draft.of(question.wording)

  <QuestionDialog
    title="Edit question"
    wording={edit @draft}
    edits={edit @draft}
    key={question.id}
    on.submit={
      await Server.drafts.edit_question(quiz_id, question.id, form)
      on.close()
    }
    on.close={on.close()}
  />
}

view QuestionDialog(title: Str, edit wording: Draft<Wording>, on.close, ...form) {
  <dialog.AlertDialog
    aria-label={title}
    class="form-dialog roomy"
    on.close={if await may_discard("question") { await on.close() }}
  >
    <h2>{title}</h2>
    <form id="question" ...>
      <QuestionFields wording={edit @wording}/>
      <FormButtons action="Save question" on.cancel={on.close()}/>
    </form>
  </dialog.AlertDialog>
}

view QuestionFields(edit wording: Draft<Wording>) {
  <div><label>"Question" <textarea value={edit @wording.prompt} required autofocus/></label></div>
  <fieldset class="choice-fields">
    <legend>"Choices " <span class="muted">"(mark the right one)"</span></legend>
    for i, choice in @wording.choices {
      <div>
        <input
          type="radio"
          aria-label="{letter(i)} is right"
          value={choice.id.value() else 0}
          checked={edit @wording.right_choice}
        />

        // Stet puts a field's message after it, so this keeps that below the choice.
        <div>
          <textarea
            aria-label="Choice {letter(i)}"
            placeholder="Choice {letter(i)}"
            rows={choice.text.text().split('\n').list().size}
            value={edit @wording.choices[i].text}
          />
        </div>
        <button
          type="button"
          class="ghost icon"
          aria-label="Remove choice {letter(i)}"
          disabled={@wording.choices.size <= 2}
          on.click={_ = @wording.choices.remove(i)}
        >
          <Icon name={icons.x}/>
        </button>
      </div>
    }
    if @wording.choices.size < max_choices {
      <button
        type="button"
        class="link"
        on.click={@wording.choices.add().id.set(Random.below(1 << 50))}
      >
        "Add a choice"
      </button>
    }
  </fieldset>
  <div>
    <label>
      "Explanation"
      <textarea
        value={edit @wording.explanation}
        placeholder="Optional. Students read this once the quiz has closed."
      />
    </label>
  </div>
}
