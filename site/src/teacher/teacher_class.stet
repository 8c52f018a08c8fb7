// A class, as its teacher sees it.
import editing { Draft }
import icons { Icon }
import router
import widgets/dialog
import /src/classes { ClassName }
import /src/overview { TaughtQuiz, TeacherOverview }
import /src/quizzes
import ../forms { Field, FormButtons, FormDialog, RenameDialog }
import ../quiz_parts { QuizRow }
import ./roster { ClassCode, Roster }

pub view TeacherClass(id: Text, overview: TeacherOverview) {
  var is_renaming = false
  var is_creating = false

  fn delete() {
    if await dialog.confirm("Delete “{overview.name}”?", accept: "Delete", is_destructive: true) {
      await Server.classes.delete(id)
      router.replace("/")
    }
  }

  <title>{overview.name}</title>
  <header>
    <h1>{overview.name}</h1>
    <div class="row">
      if overview.students.is_empty() and overview.quizzes.is_empty() {
        <button class="ghost" on.click={await delete()}>"Delete class"</button>
      }
      <button class="ghost" on.click={@is_renaming = true}>"Rename"</button>
      <a class="button" href="/classes/{id}/gradebook"><Icon name={icons.table}/>"Gradebook"</a>
      <button class="primary" on.click={@is_creating = true}>
        <Icon name={icons.plus}/>"New quiz"
      </button>
    </div>
  </header>
  <div class="with-aside">
    <div class="stack">
      if overview.quizzes.is_empty() {
        <p class="empty">
          "There are no quizzes yet. Students won't see a new one until you open it."
        </p>
      }
      for quiz in overview.quizzes key quiz.heading.id { <TaughtQuizRow quiz={quiz}/> }
    </div>
    <aside class="stack">
      <ClassCode class_id={id} code={overview.code}/>
      <Roster class_id={id} students={overview.students}/>
    </aside>
  </div>
  if @is_creating {
    <NewQuizDialog class_id={id} on.close={@is_creating = false}/>
  }
  if @is_renaming {
    <RenameClassDialog id={id} name={overview.name} on.close={@is_renaming = false}/>
  }
}

view TaughtQuizRow(quiz: TaughtQuiz) {
  <QuizRow heading={quiz.heading}>
    match quiz.heading.stage {
      :draft => "Hidden from students"
      :open => "{quiz.participants} started"
      :closed => "{quiz.participants} took part"
    }
  </QuizRow>
}

view NewQuizDialog(class_id: Text, on.close) {
  <FormDialog title="Write a quiz" on.close={on.close()}>
    <form
      on.submit={
        id = await Server.quizzes.create(class_id, form)
        router.push("/quizzes/{id}")
      }
    >
      <Field label="Title" name="title" placeholder="Forces and motion" required autofocus/>
      <FormButtons action="Start writing" on.cancel={on.close()}/>
    </form>
  </FormDialog>
}

view RenameClassDialog(id: Text, name: ClassName, on.close) {
  var draft = Draft.of(name)

  <RenameDialog
    title="Rename the class"
    edits={edit @draft}
    key={id}
    on.submit={
      await Server.classes.rename(id, form)
      on.close()
    }
    on.close={on.close()}
  >
    <Field label="Class name" value={edit @draft} required autofocus/>
  </RenameDialog>
}
