// A class, as its teacher sees it.
import editing { Draft }
import /src/classes { ClassName }
import /src/overview { TeacherOverview }
import ../forms { Field, FormDialog }
import ./roster { ClassCode, Roster }

pub view TeacherClass(id: Text, overview: TeacherOverview) {
  var is_renaming = false

  <title>{overview.name}</title>
  <header>
    <h1>{overview.name}</h1>
    <button class="ghost" on.click={@is_renaming = true}>"Rename"</button>
  </header>
  <div class="with-aside">
    <aside class="stack">
      <ClassCode class_id={id} code={overview.code}/>
      <Roster class_id={id} students={overview.students}/>
    </aside>
  </div>
  if @is_renaming {
    <RenameDialog id={id} name={overview.name} on.close={@is_renaming = false}/>
  }
}

view RenameDialog(id: Text, name: ClassName, on.close) {
  var draft = Draft.of(name)

  <FormDialog title="Rename the class" on.close={on.close()}>
    <form
      edits={edit @draft}
      key={id}
      on.submit={
        await Server.classes.rename(id, form)
        on.close()
      }
    >
      <Field label="Class name" value={edit @draft} required autofocus/>
      <footer>
        <button class="primary">"Save"</button>
        <button type="button" on.click={on.close()}>"Cancel"</button>
      </footer>
    </form>
  </FormDialog>
}
