// How a question's choices are shown.

// A choice that's only read. `children` follow its words and its badge.
pub view ChoiceRow(
  position: Int,
  text: Str,
  is_right: Bool = false,
  is_chosen: Bool = false,
  children: view() = view() {},
  ...p,
) {
  <p class="choice" class.right={is_right} class.wrong={is_chosen and not is_right} ...>
    <ChoiceWords position={position} text={text}/>
    match (is_chosen, is_right) {
      (true, true) => <span class="badge success">"Chosen, and right"</span>
      (true, false) => <span class="badge danger">"Chosen"</span>
      (false, true) => <span class="badge success">"Right answer"</span>
      (false, false) => {}
    }
    children()
  </p>
}

pub view ChoiceWords(position: Int, text: Str) {
  <span class="letter" aria-hidden="true">{letter(position)}</span>
  <span class="choice-text">{text}</span>
}

// The letter by which a class would talk about the choice at this position.
pub fn letter(position: Int) -> Text { "{Char(u8('A') + u8(position))}" }
