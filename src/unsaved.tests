// What becomes of a teacher's changes when they leave a question's form, or a key's, unsaved.
import test_tabs { BrowserTab, css }
import server/scenarios { wait }
import ./main { play }
import ./school { School }

with scenarios, test_tabs

const asking = "Discard your changes?"

fn click_outside(tab: BrowserTab) {
  tab.point_at(css("dialog"), -20.0, 20.0)
  tab.pointer_down()
  tab.pointer_up()
}

test "Escape asks before it discards a new question, but not an empty one" {
  play(() => {
    quiz = School().empty_draft()
    tab = quiz.teacher.open_tab("/quizzes/{quiz.id}")
    tab.click("Add a question")
    tab.type("Question", "Why is the sky blue?")
    tab.type("Choice A", "Scattering")
    tab.press("escape")
    expect tab.is_visible(asking)
    tab.click("Keep writing")
    expect tab.value("Question") == "Why is the sky blue?" and tab.value("Choice A") == "Scattering"

    tab.press("escape")
    tab.click("Discard")
    expect tab.count(css("dialog")) == 0
    wait(1s)
    tab.click("Add a question")
    expect tab.value("Question") == "" and tab.value("Choice A") == ""
    tab.press("escape")
    expect tab.count(css("dialog")) == 0 and quiz.script().questions.is_empty()
  })
}

test "Escape still asks after a save that didn't work" {
  play(() => {
    quiz = School().draft()
    tab = quiz.teacher.open_tab("/quizzes/{quiz.id}")
    tab.click(each("Add a question", "Edit Veins?"))
    tab.type("Question", "Why?")
    tab.type("Choice B", "")
    if each(false, true) { tab.set_network(:offline) }
    tab.click("Save question")
    wait(1m)
    tab.press("escape")
    tab.click("Keep writing")
    expect tab.value("Question") == "Why?"
  })
}

// After a few presses Chromium sends each Escape to both dialogs, so the question is asked again.
test "a stray click, or Escape again and again, doesn't discard a correction" {
  play(() => {
    quiz = School().open_quiz()
    quiz.close()
    tab = quiz.teacher.open_tab("/quizzes/{quiz.id}")
    tab.click("Correct the key to question 2")
    click_outside(tab)
    expect tab.count(css("dialog")) == 0

    tab.click("Correct the key to question 2")
    tab.type("Explanation", "Iron.")
    click_outside(tab)
    expect tab.is_visible(asking)
    tab.press("escape")
    expect not tab.is_visible(asking)
    for _ in 0..5 { tab.press("escape") }
    tab.click("Keep writing")
    tab.click("Save key")
    expect quiz.report().questions[1].solved.explanation == "Iron."
  })
}

test "a stray click, or Escape again and again, doesn't discard a question" {
  play(() => {
    quiz = School().draft()
    tab = quiz.teacher.open_tab("/quizzes/{quiz.id}")
    tab.click(each("Add a question", "Edit Veins?"))
    for field in ["Question", "Choice A", "Choice B"] { tab.type(field, field) }
    tab.click("A is right")
    click_outside(tab)
    for _ in 0..5 { tab.press("escape") }
    tab.click("Keep writing")
    tab.click("Save question")
    expect quiz.script().questions.any(it => it.wording.prompt == "Question")
  })
}

// ## Against a plain model

table Form   | opener: Str {
  adding     | "Add a question"
  editing    | "Edit Wood?"
  correcting | "Correct the key to question 3"
}

table Part    | label: Str {
  prompt      | "Question"
  choice      | "Choice A"
  explanation | "Explanation"
}

type Step = retype(Part) | undo(Part) | pick_first | add_choice | remove_choice | escape
type Steps = List<Step> where it.size <= 6

// What the form's fields hold, and which choice is picked.
fn contents(tab: BrowserTab, form: Form) -> (List<Text>, Int, Bool) {
  labels =
    Part.all.filter(part => part is :explanation or form is not :correcting).map(it => it.label)
  (
    labels.map(label => tab.value(label)),
    tab.count(css("dialog [type=radio]")),
    tab.is_checked(first_radio(form)),
  )
}

fn first_radio(form: Form) -> Str {
  if form is :correcting { "Soil" } else { "A is right" }
}

test "Escape asks just when something has changed, and only Discard or Cancel loses it" (
  form: Form,
  steps: Steps,
  cancels: Bool,
) {
  set_time_limit(5m)
  play(() => {
    quiz = School().draft()
    if form is :correcting {
      quiz.open()
      quiz.close()
    }

    tab = quiz.teacher.open_tab("/quizzes/{quiz.id}")
    tab.click(form.opener)
    first = contents(tab, form)

    // A choice that's added isn't the one that was removed, though they may look alike.
    var has_lost_choice = false
    for step in steps + [:escape] {
      before = contents(tab, form)
      is_offered = form is not :correcting
      match step {
        :retype(part) if is_offered or part is :explanation => tab.type(part.label, "Changed")
        :undo(part) if is_offered => tab.type(part.label, first.0[Int(part)])
        :undo(:explanation) => tab.type("Explanation", first.0[0])
        :pick_first => tab.click(first_radio(form))
        :add_choice if is_offered and before.1 < 6 => tab.click("Add a choice")
        :remove_choice if is_offered and before.1 > 2 => {
          tab.click("Remove choice {Char('A' + u8(before.1 - 1))}")
          if before.1 <= first.1 { has_lost_choice = true }
        }
        :escape => {
          tab.press("escape")
          if before == first and not has_lost_choice {
            expect tab.count(css("dialog")) == 0
            tab.click(form.opener)
          } else {
            tab.click("Keep writing")
          }

          expect contents(tab, form) == before
        }
        else => {}
      }

      wait(1s)
    }

    tab.type("Explanation", "Unwanted")
    if not cancels { tab.press("escape") }
    tab.click(if cancels { "Cancel" } else { "Discard" })
    expect tab.count(css("dialog")) == 0
    wait(1s)
    tab.click(form.opener)
    expect contents(tab, form) == first
  })
}
