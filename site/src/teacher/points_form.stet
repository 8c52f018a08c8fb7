// Where a teacher sets what each level of confidence wins and loses.
import editing { Draft }
import /share/scoring { Confidence, Points, Stake }
import /src/drafts
import ../confidence { Level, PointsList }
import ../forms { Field, FormButtons, FormDialog }
import ../odds

pub view PointsCard(quiz_id: Text, points: Points) {
  var is_editing = false

  <div class="card stack">
    <h2>"Points"</h2>
    <PointsList points={points}/>
    <OrderWarning points={points}/>
    <button on.click={@is_editing = true}>"Change points"</button>
  </div>
  if @is_editing {
    <PointsDialog quiz_id={quiz_id} points={points} on.close={@is_editing = false}/>
  }
}

view PointsDialog(quiz_id: Text, points: Points, on.close) {
  var draft = Draft.of(points)

  <FormDialog title="Set the points" on.close={on.close()}>
    <form
      edits={edit @draft}
      key={quiz_id}
      on.submit={
        await Server.drafts.set_points(quiz_id, form)
        on.close()
      }
    >
      <StakeFields level={:guessing} stake={edit @draft.guessing}/>
      <StakeFields level={:fairly_sure} stake={edit @draft.fairly_sure}/>
      <StakeFields level={:certain} stake={edit @draft.certain}/>
      if @draft.value() is some(typed) {
        <div class="preview"><PointsList points={typed}/></div>
        <OrderWarning points={typed}/>
      }
      <FormButtons action="Save points" on.cancel={on.close()}/>
    </form>
  </FormDialog>
}

view OrderWarning(points: Points) {
  if odds.is_out_of_order(points) {
    <p class="alert warning" role="status">
      "These points are out of order: a more confident level pays best at lower chances than a less confident one. Answers will be scored by them, but the charts won't judge anyone's confidence."
    </p>
  }
}

view StakeFields(level: Confidence, edit stake: Draft<Stake>) {
  <div class="stake-fields">
    <Level level={level}/>
    <Field
      label="Won if right"
      aria-label="{level.label}: won if right"
      inputmode="numeric"
      value={edit @stake.gain}
      required
    />
    <Field
      label="Lost if wrong"
      aria-label="{level.label}: lost if wrong"
      inputmode="numeric"
      value={edit @stake.loss}
      required
    />
  </div>
}
