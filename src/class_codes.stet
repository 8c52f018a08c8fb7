// The codes by which students join a class.
import codec
import server/backend { Tx }
import ./state { State }

// A code is copied from a board, so it has no I, O, 0 or 1. Eight of these 32 symbols are too many
// to find a class by guessing.
const symbols = "ABCDEFGHJKLMNPQRSTUVWXYZ23456789"

pub fn unused(db: State, edit tx: Tx) -> Text {
  loop {
    code = random_code(edit tx)
    if db.classes.find(it => it.code, code) is none { return code }
  }
}

// A transaction has no random numbers of its own, but the second half of a new id is random.
fn random_code(edit tx: Tx) -> Text {
  bytes = codec.from_hex(tx.new_id()) else panic("an id is written in hex")
  var code = ""
  for byte in bytes[8..] { code.push_char(Char(symbols[byte % 32])) }
  code
}

// Lets a student type a code in lower case, and with or without its dash.
pub fn from_typed(typed: Str) -> Text {
  typed.trim().upper_ascii().replace("-", "").replace(" ", "")
}

pub fn with_dash(code: Str) -> Text { "{code[..4]}-{code[4..]}" }

expect from_typed(" abcd-23 45\n") == "ABCD2345"
expect with_dash("ABCD2345") == "ABCD-2345"
