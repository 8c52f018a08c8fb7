// Asks a teacher before they open or close a quiz, and warns them if its key answers another.
import widgets/dialog
import /src/overlaps

// `warning` introduces the quizzes that share questions with this one. That list follows changes,
// since one of them may be opened or closed while this is showing.
pub view StageDialog(
  quiz_id: Text,
  title: Str,
  detail: Str,
  warning: Str,
  accept: Str,
  on.accept,
  on.close,
) {
  live others = Server.overlaps.of_quiz(quiz_id)

  <dialog.AlertDialog
    aria-label={title}
    aria-describedby="stage-detail"
    class="stage-dialog"
    on.close={on.close()}
  >
    <h2>{title}</h2>
    <p id="stage-detail" class="muted">{detail}</p>
    if @others is some(others) and not others.is_empty() {
      <div class="alert warning" role="alert">
        <p>{warning}</p>
        <ul>
          for other in others {
            shared = other.shared_count.with_noun("shared question", "shared questions")
            <li>"“{other.title}” in {other.class_name}: {shared}"</li>
          }
        </ul>
      </div>
    }
    if @others.failure is some(error) { <p class="danger" role="alert">{error.message}</p> }
    <footer>
      <button on.click={on.close()}>"Cancel"</button>
      <button class="primary" disabled={@others is none} on.click={await on.accept()}>
        {accept}
      </button>
    </footer>
  </dialog.AlertDialog>
}
