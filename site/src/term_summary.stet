// A student's term mark and their chart, which they and their teacher are both shown.
import /src/term_marks { Drops }
import /src/terms { Status, Transcript }
import ./chart { ConfidenceChart }
import ./format { percent, with_minus }

pub view TermCard(transcript: Transcript) {
  live mark = transcript.term.mark

  <div id="term" class="card stack term">
    <h2>"Term mark"</h2>
    <p>
      <b class="term-mark">{percent(@mark.percent)}</b>
      if @mark.percent is none {
        " since no quiz counts yet"
      } else {
        " {with_minus(@mark.points)} out of {@mark.out_of}"
      }
    </p>
    for status in Status.all if status is not :counts {
      titles = titles_with(transcript, status)
      if not titles.is_empty() {
        <div class="left-out">
          <p class="muted">{reason(status, transcript.drops)}</p>
          <ul>
            for i, title in titles key i { <li>{title}</li> }
          </ul>
        </div>
      }
    }
  </div>
}

fn titles_with(transcript: Transcript, status: Status) -> List<Text> {
  var titles = List<Text>()
  for i, cell in transcript.term.cells {
    if cell.status == status { titles.push(transcript.quizzes[i].title) }
  }

  titles
}

fn reason(status: Status, drops: Drops) -> Text {
  match status {
    :counts => "Counted:"
    :dropped =>
      "Dropped to leave the highest mark, since this class drops {drops} and keeps at least one:"
    :excused => "Excused, so not counted:"
    :practice => "Practice, so not counted:"
    :nothing_to_win => "No points to win, so not counted:"
    :joined_later => "Joined later, so not counted:"
  }
}

pub view TermChart(title: Str, transcript: Transcript) {
  if transcript.term.tallies.any(tally => tally.total() > 0) {
    <ConfidenceChart title={title} tallies={transcript.term.tallies}/>
  }
}
