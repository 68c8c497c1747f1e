// The code that a tutor gives out to let students into a class. It's read off a whiteboard, so it
// has no letters that look alike, and its case, spaces and hyphen don't matter.
import clock

const alphabet = "ABCDEFGHJKMNPQRSTUVWXYZ23456789"
const length = 8

pub fn draw() -> Text {
  var code = ""
  for _ in 0..length { code.push(alphabet[clock.random_id(alphabet.size)]) }
  code
}

// Returns a code in the form that's saved.
pub fn read(typed: Str) -> Text { typed.trim().upper_ascii().replace("-", "").replace(" ", "") }

pub fn show(code: Str) -> Text { "{code[..length / 2]}-{code[length / 2..]}" }

expect read(" k7qm-2X9d ") == "K7QM2X9D"
expect show("K7QM2X9D") == "K7QM-2X9D"
