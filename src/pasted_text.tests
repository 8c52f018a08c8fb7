// Text as it may be pasted, with differences that a student can't see.

// A student can tell all of these apart, though some differ only by a character with no shape.
pub table Look | text: Str {
  nothing      | ""
  accented     | "Café noir"
  plain        | "Cafe noir"
  lower_case   | "café noir"
  one_word     | "Cafénoir"
  two_lines    | "Café\nnoir"
  three_lines  | "Café\n\nnoir"
  indented     | "Café\n noir"
  scientist    | "👩\u{200d}🔬"
  two_pictures | "👩🔬"
}

pub type Disguise =
  | split_accent
  | no_break
  | zero_width
  | soft_hyphen
  | direction_mark
  | padding
  | blank_lines
  | windows_lines

table disguised(text: Str, disguise: Disguise) -> Text {
  _ | :split_accent   => text.replace("é", "e\u{301}")
  _ | :no_break       => text.replace(" ", "\u{a0}")
  _ | :zero_width     => "\u{2060}{text}\u{200b}"
  _ | :soft_hyphen    => text.replace("a", "a\u{ad}")
  _ | :direction_mark => "\u{200e}{text}"
  _ | :padding        => " {text} "
  _ | :blank_lines    => "\n{text}\n"
  _ | :windows_lines  => text.replace("\r", "").replace("\n", "\r\n")
}

pub fn pasted_as(look: Look, disguises: [Disguise]) -> Text {
  var text: Text = look.text
  for disguise in disguises { text = disguised(text, disguise) }
  text
}
