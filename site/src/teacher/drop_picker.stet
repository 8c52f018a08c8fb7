// Where a teacher sets how many quizzes their class drops, beside the rule for choosing them.
import /share/limits { max_drops }
import /src/gradebook
import /src/term_marks { Drops }

pub view DropPicker(class_id: Text, drops: Drops) {
  live shown = Server.gradebook.set_drops.pending_for(class_id)?.drops else drops

  <label class="drops">
    "Quizzes to drop"
    <select value={@shown} on.change={Server.gradebook.set_drops(class_id, value)}>
      for count in 0..=max_drops { <option value="{count}">"{count}"</option> }
    </select>
  </label>
  <small class="muted drop-rule">
    "Each student loses the ones that leave them the highest mark, which needn't be their lowest scores, and always keeps one. In a tie, the older goes. A quiz that's “Never dropped” stays, and the others then go only if that doesn't lower the mark."
  </small>
}
