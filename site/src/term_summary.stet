// A student's term mark and their chart, which they and their teacher are both shown.
import /src/cells { Status }
import /src/quizzes { Heading }
import /src/terms { Transcript }
import ./chart { ConfidenceChart }
import ./format { percent, with_minus }

pub view TermCard(transcript: Transcript) {
  live mark = transcript.term.mark

  <div id="term" class="card stack term">
    <h2>"Term mark"</h2>
    <p>
      <b class="term-mark">{percent(@mark.percent)}</b>
      if @mark.percent is none {
        " since no quiz counts yet"
      } else {
        " {with_minus(@mark.points)} out of {@mark.out_of}"
      }
    </p>
    if has_unused_drops(transcript) {
      <p class="muted">
        "This class drops up to {transcript.drops}, but a further drop would lower the mark."
      </p>
    }
    <QuizGroup caption="Never dropped:" quizzes={never_dropped(transcript)}/>
    for status in Status.all if status is not :counts {
      <QuizGroup caption={reason(status, transcript)} quizzes={quizzes_with(transcript, status)}/>
    }
  </div>
}

view QuizGroup(caption: Str, quizzes: List<Heading>) {
  if not quizzes.is_empty() {
    <div class="left-out">
      <p class="muted">{caption}</p>
      <ul>
        for quiz in quizzes { <li>{quiz.title}</li> }
      </ul>
    </div>
  }
}

fn quizzes_with(transcript: Transcript, status: Status) -> List<Heading> {
  var found = List<Heading>()
  for i, cell in transcript.term.cells {
    if cell.status == status { found.push(transcript.quizzes[i]) }
  }

  found
}

// One that doesn't count is listed under the reason for that.
fn never_dropped(transcript: Transcript) -> List<Heading> {
  quizzes_with(transcript, :counts).filter(quiz => quiz.is_never_dropped)
}

// There's a drop to spare, and a quiz that it could have taken.
fn has_unused_drops(transcript: Transcript) -> Bool {
  kept = quizzes_with(transcript, :counts)
  quizzes_with(transcript, :dropped).size < transcript.drops
    and kept.size > 1
    and kept.any(quiz => not quiz.is_never_dropped)
}

fn reason(status: Status, transcript: Transcript) -> Text {
  drops = transcript.drops
  match status {
    :counts => "Counted:"
    :dropped if not never_dropped(transcript).is_empty() => "Dropped to leave the highest mark, since this class drops up to {drops} of its other quizzes:"
    :dropped =>
      "Dropped to leave the highest mark, since this class drops {drops} and keeps at least one:"
    :excused => "Excused, so not counted:"
    :practice => "Practice, so not counted:"
    :nothing_to_win => "No points to win, so not counted:"
    :joined_later => "Joined later, so not counted:"
  }
}

pub view TermChart(title: Str, transcript: Transcript) {
  if transcript.term.tallies.any(tally => tally.total() > 0) {
    <ConfidenceChart title={title} tallies={transcript.term.tallies}/>
  }
}
