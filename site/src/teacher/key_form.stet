// Where a teacher corrects the key of a quiz that has closed.
import editing { Draft }
import /src/corrections { Correction }
import /src/results { Solved }
import ../forms { FormButtons, FormDialog, may_discard }

pub view KeyDialog(quiz_id: Text, solved: Solved, on.close) {
  live question = solved.question
  var draft =
    Draft.of(Correction { right_choice: solved.right_choice, explanation: solved.explanation })

  <FormDialog
    title="Correct the key"
    on.close={if await may_discard("correction") { await on.close() }}
  >
    <form
      id="correction"
      edits={edit @draft}
      key={@question.id}
      on.submit={
        await Server.corrections.correct_key(quiz_id, @question.id, form)
        on.close()
      }
    >
      <fieldset>
        <legend class="prompt">{@question.prompt}</legend>
        for choice in @question.choices {
          <label>
            <input type="radio" value={choice.id} checked={edit @draft.right_choice}/>
            <span class="choice-text">{choice.text}</span>
          </label>
        }
      </fieldset>
      <div><label>"Explanation" <textarea value={edit @draft.explanation}/></label></div>
      <p class="muted">
        "If you change the right answer, every score follows, and students see that you corrected it."
      </p>
      <FormButtons action="Save key" on.cancel={on.close()}/>
    </form>
  </FormDialog>
}
