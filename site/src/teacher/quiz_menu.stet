// What a teacher can do to a quiz at any stage: rename it, copy it, label it as practice or as
// never dropped, or delete it.
import calls
import editing { Draft }
import icons { Icon }
import router
import widgets/dialog
import widgets/menus
import /src/home
import /src/quizzes { Heading }
import ../forms { Field, FormButtons, FormDialog, RenameDialog }

pub view QuizMenu(heading: Heading, may_delete: Bool) {
  live decision = calls.deciding_on(heading)
  var is_renaming = false
  var is_copying = false

  fn delete() {
    class_id = heading.class_id
    if await dialog.confirm(
      "Delete “{heading.title}”?",
      detail: "This can't be undone.",
      accept: "Delete",
      is_destructive: true,
    ) {
      await Server.quizzes.delete(@decision.seen)
      router.replace("/classes/{class_id}")
    }
  }

  <menus.Menu class="ghost" aria-label="More">
    view label() { <Icon name={icons.ellipsis}/>"More" }
    <menus.MenuItem on.click={@is_renaming = true}>"Rename"</menus.MenuItem>
    <menus.MenuItem on.click={@is_copying = true}>"Make a copy"</menus.MenuItem>
    <menus.MenuItem
      on.click={await Server.quizzes.set_practice(heading.id, not heading.is_practice)}
    >
      if heading.is_practice { "Unmark as practice" } else { "Mark as practice" }
    </menus.MenuItem>
    <menus.MenuItem
      on.click={await Server.quizzes.set_never_dropped(heading.id, not heading.is_never_dropped)}
    >
      if heading.is_never_dropped { "Unmark as never dropped" } else { "Mark as never dropped" }
    </menus.MenuItem>
    if may_delete {
      <menus.MenuItem on.click={await delete()}>"Delete quiz"</menus.MenuItem>
    }
  </menus.Menu>
  if @is_renaming {
    <RenameQuizDialog heading={heading} on.close={@is_renaming = false}/>
  }
  if @is_copying {
    <CopyDialog heading={heading} on.close={@is_copying = false}/>
  }
}

view RenameQuizDialog(heading: Heading, on.close) {
  var draft = Draft.of(heading.title)

  <RenameDialog
    title="Rename the quiz"
    edits={edit @draft}
    key={heading.id}
    on.submit={
      await Server.quizzes.rename(heading.id, form)
      on.close()
    }
    on.close={on.close()}
  >
    <Field label="Title" value={edit @draft} required autofocus/>
  </RenameDialog>
}

view CopyDialog(heading: Heading, on.close) {
  live mine = Server.home.show()

  <FormDialog title="Copy to a new draft" on.close={on.close()}>
    if @mine is some(mine) {
      // allow(unchecked-edit): These values are only suggestions for a new quiz.
      <form
        on.submit={
          id = await Server.quizzes.duplicate(heading.id, form)
          router.push("/quizzes/{id}")
        }
      >
        <Field label="Title" name="title" value={heading.title} required autofocus/>
        <label>
          "For class"
          <select name="class_id" value={heading.class_id}>
            for taught in mine.taught { <option value={taught.id}>{taught.name}</option> }
          </select>
        </label>
        <p class="muted">
          "If two classes get the same questions, close their quizzes together, since closing shows the key."
        </p>
        <FormButtons action="Copy" on.cancel={on.close()}/>
      </form>
    }
  </FormDialog>
}
