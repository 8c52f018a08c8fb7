// The first screen, which has the classes that someone teaches or is in, and the way to join one.
import icons { Icon }
import router
import /src/classes
import /src/home
import ./forms { Field, FormButtons, FormDialog }
import ./layout { Shell }
import ./student/student_class { StudentQuizRow }

view HomeScreen() at "/" in Shell {
  live home = await Server.home.show()
  var is_starting = false

  <title>"Your classes"</title>
  <header>
    <h1>"Your classes"</h1>
    if @home.may_teach {
      <button class="primary" on.click={@is_starting = true}>
        <Icon name={icons.plus}/>"New class"
      </button>
    }
  </header>
  if @home.taught.is_empty() and @home.attended.is_empty() {
    <p class="empty">
      if @home.may_teach {
        "Start a class, and you'll get a code for your students to join with."
      } else {
        "You aren't in a class yet, so ask your teacher for its code. If you're a teacher, ask this site's admin to make you one."
      }
    </p>
  }
  if not @home.to_answer.is_empty() {
    <div class="stack">
      for quiz in @home.to_answer key quiz.heading.id { <StudentQuizRow quiz={quiz} names_class/> }
    </div>
  }
  <div class="tiles">
    for taught in @home.taught {
      <ClassCard id={taught.id} name={taught.name}>
        "You teach {taught.student_count.with_noun("student", "students")}"
      </ClassCard>
    }
    for attended in @home.attended {
      <ClassCard id={attended.id} name={attended.name}>"Taught by {attended.teacher}"</ClassCard>
    }
    <JoinClassForm code=""/>
  </div>
  if @is_starting { <NewClassDialog on.close={@is_starting = false}/> }
}

view ClassCard(id: Str, name: Str, children: view()) {
  <a class="card class-card" href="/classes/{id}">
    <Icon name={icons.graduation_cap}/>
    <h2>{name}</h2>
    <p class="muted">children()</p>
  </a>
}

view NewClassDialog(on.close) {
  <FormDialog title="Start a class" on.close={on.close()}>
    <form
      on.submit={
        id = await Server.classes.start(form)
        router.push("/classes/{id}")
      }
    >
      <Field label="Class name" name="name" placeholder="Year 10 Biology" required autofocus/>
      <FormButtons action="Start class" on.cancel={on.close()}/>
    </form>
  </FormDialog>
}

// A teacher's link leads here. It takes a press, so that a link alone can't put anyone in a class.
view JoinScreen(code: Text) at "/join/{code}" in Shell {
  <title>"Join a class"</title>
  <h1>"You've been invited to a class"</h1>
  <div class="tiles"><JoinClassForm code={code}/></div>
}

view JoinClassForm(code: Str) {
  // allow(unchecked-edit): The code comes from a link, and replaces nothing that's saved.
  <form
    class="card join-class"
    on.submit={
      id = await Server.classes.join(form)
      router.push("/classes/{id}")
    }
  >
    <Field
      label="Class code"
      name="code"
      value={code}
      placeholder="ABCD-2345"
      required
      autocomplete="off"
      autocapitalize="characters"
    />
    <small class="muted">"Its teacher will see your email address."</small>
    <button>"Join class"</button>
  </form>
}
