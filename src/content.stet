// What a quiz is made of. A form shows the message that follows each `where`.
import calls
import unicode
import ../share/scoring { Points }

pub type Title = Text
  where not it.is_blank() and it.char_count() <= 120, "Enter a title of up to 120 characters."

pub type Prompt = Text
  where not it.is_blank() and it.char_count() <= 2_000, "Ask a question in up to 2,000 characters."

pub type ChoiceText = Text where it.char_count() <= 300, "Keep a choice to 300 characters."
pub type Explanation = Text where it.char_count() <= 2_000, "Keep it to 2,000 characters."

pub data Choice { key id: Int, text: ChoiceText }

// Evens out the differences in pasted text that a student can't see. Case counts, since "CO" and
// "Co" are different answers. So do line breaks, and joiners, which change how letters and emoji
// are drawn.
pub fn as_seen(text: Str) -> Text {
  var seen = ""
  for char in text.replace("\r\n", "\n").chars {
    if char is '\u{ad}' | '\u{200b}' | '\u{200e}' | '\u{200f}' | '\u{2060}' | '\u{feff}' {
      continue
    }

    seen.push_char(if char.is_space() and char != '\n' { ' ' } else { char })
  }

  unicode.nfc(seen.trim())
}

// Students see all of this once its quiz opens, so nothing in it may then hint at which choice is
// right. Its id is only unique within its quiz.
pub data Question { key id: Text, prompt: Prompt, choices: List<Choice> }

pub fn Question.offers(self, choice_id: Int) -> Bool {
  @choices.any(choice => choice.id == choice_id)
}

pub fn Question.check_offers(self, choice_id: Int) {
  if not @offers(choice_id) {
    fail calls.invalid("That isn't one of this question's choices.")
  }
}

// The editor's ids show which choices were added or removed later, so this numbers them from 1.
pub fn Question.numbered(self) -> Question {
  choices = List.filled_by(@choices.size, i => Choice { id: i + 1, text: @choices[i].text })
  Question { ..self, choices }
}

// The id that a choice has once the question is `numbered`.
pub fn Question.number_of(self, choice_id: Int) -> Int {
  (@choices.find_where(choice => choice.id == choice_id) else panic("it's one of the choices")) + 1
}

// What's hidden about a question until its quiz closes. `is_corrected` says that the right choice
// has been changed since then.
pub data AnswerKey { right_choice: Int, explanation: Explanation, is_corrected: Bool = false }

pub type Stage = draft | open | closed

pub data Quiz {
  class_id: Text,
  title: Title,
  points: Points,
  questions: List<Question>,
  stage: Stage,
  since: Moment,  // when it reached that stage
  is_practice: Bool = false,
  is_never_dropped: Bool = false,
}

pub fn Quiz.question(self, id: Str) -> Question {
  @questions.first_where(question => question.id == id)
    else fail calls.not_found("That question isn't in this quiz.")
}

pub spec fn Quiz.has_distinct_ids(self) -> Bool {
  every i, question in @questions {
    every j in 0..i { @questions[j].id != question.id }
  }
}
