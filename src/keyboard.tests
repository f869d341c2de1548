// Tests name the keys that they press, as in "Enter s3 d10 Alt-y", where `d10` is d ten times.
// These are keys and not compass points, so w goes north. Only `walk.parse_moves` reads those.
import ./walk { Move }

const named_keys: List<(Text, Text)> = [
  ("Enter", "\r"),
  ("Space", " "),
  ("Backspace", "\x7f"),
  ("Esc", "\x1b"),
  ("Ctrl-C", "\x03"),
  ("Ctrl-Z", "\x1a"),
  ("Up", "\x1b[A"),
  ("Down", "\x1b[B"),
  ("Right", "\x1b[C"),
  ("Left", "\x1b[D"),
]

// What a terminal sends for these keys. A key that has no name is written as its own bytes.
pub fn bytes_of(keys: Str) -> Text { keys.split(' ').map(word => bytes_of_word(word)).join("") }

fn bytes_of_word(word: Str) -> Text {
  if word.strip_prefix("Alt-") is some(key) { return "\x1b{bytes_of_word(key)}" }
  if named_keys.first_where(named => named.0 == word) is some((_, bytes)) { return bytes }

  key = word.first_bytes(1)
  if word.trim_prefix(key).parse_digits(10) is some(count) { key.repeat(Int(count)) } else { word }
}

table key_for(move: Move) -> Str {
  :go(:north) => "w"
  :go(:east)  => "d"
  :go(:south) => "s"
  :go(:west)  => "a"
  :bolt(_)    => "b"
  :kick_off   => "x"
}

pub fn keys_of(moves: [Move]) -> Text { moves.map(move => key_for(move)).join(" ") }

pub fn ascii_keys() -> List<Text> {
  List.filled_by(128, code => {
    key = "{Char(u8(code))}"
    named_keys.first_where(named => named.1 == key)?.0 else key
  })
}

// Each ASCII key but Ctrl-C, then arrows, Shift-Tab, Delete, F1, Ctrl-Up, Alt-y and an accent.
pub fn every_key() -> List<Text> {
  ascii_keys().filter(key => key != "Ctrl-C")
    + ["Up", "Down", "Right", "Left", "\x1b[Z", "\x1b[3~", "\x1bOP", "\x1b[1;5A", "Alt-y", "é"]
}

test "keys are read by their names, and repeated by their counts" {
  expect bytes_of("Enter s3 d10 Alt-y é \x1b[3~") == "\rsssdddddddddd\x1byé\x1b[3~"
}

test "each ASCII key sends its own byte, and Alt sends Esc before it" {
  for code, key in ascii_keys() {
    expect bytes_of(key) == "{Char(u8(code))}" and bytes_of("Alt-{key}") == "\x1b{Char(u8(code))}"
  }
}
