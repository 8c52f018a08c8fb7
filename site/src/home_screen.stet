// The first screen, which has the classes that someone teaches or is in.
import icons { Icon }
import ./forms { Field, FormDialog }
import ./layout { Shell }
import ../../src/home
import ../../src/classes

view HomeScreen() at "/" in Shell {
  live home = await Server.home.show()
  var is_starting = false

  <title>"Your classes"</title>
  <header>
    <h1>"Your classes"</h1>
    if @home.may_teach {
      <button class="primary" on.click={@is_starting = true}>
        <Icon name={icons.plus}/>"New class"
      </button>
    }
  </header>
  <ul class="tiles">
    for taught in @home.taught { <li class="card class-card"><h3>{taught.name}</h3></li> }
  </ul>
  if @is_starting { <NewClassDialog on.close={@is_starting = false}/> }
}

view NewClassDialog(on.close) {
  <FormDialog title="Start a class" on.close={on.close()}>
    <form
      on.submit={
        _ = await Server.classes.start(form)
        on.close()
      }
    >
      <Field label="Class name" name="name" placeholder="Year 10 Biology" required autofocus/>
      <footer>
        <button class="primary">"Start class"</button>
        <button type="button" on.click={on.close()}>"Cancel"</button>
      </footer>
    </form>
  </FormDialog>
}
