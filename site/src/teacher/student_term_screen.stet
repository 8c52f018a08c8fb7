// One student's term mark and chart, which their name in the gradebook leads to.
import icons { Icon }
import /src/addresses
import /src/gradebook
import ../layout { Shell }
import ../term_summary { TermCard, TermChart }

view StudentTermScreen(
  id: Text,
  student_id: Text,
) at "/classes/{id}/gradebook/{student_id}" in Shell {
  live shown = await Server.gradebook.student(id, student_id)
  live emails = await Server.addresses.in_class(id)

  <title>"{@shown.name}: {@shown.class_name}"</title>
  <header>
    <hgroup>
      <a class="back" href="/classes/{id}/gradebook"><Icon name={icons.arrow_left}/>"Gradebook"</a>
      <h1>{@shown.name}</h1>
      if @emails.get(student_id) is some(address) { <p>{address}</p> }
    </hgroup>
  </header>
  <div class="with-aside">
    <div>
      if @shown.transcript.term.tallies.all(tally => tally.total() == 0) {
        <p class="empty">"There's no chart yet, since they haven't answered a closed quiz."</p>
      }
      <TermChart title="How often they've been right" transcript={@shown.transcript}/>
    </div>
    <TermCard transcript={@shown.transcript}/>
  </div>
}
