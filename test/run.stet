// Plays the built program, PROGRAM, on a terminal of its own, and checks what it draws.
import exec
import net
import settings
import tasks
import extra/tui

// Plays the program's output on `screen`, which is a terminal emulator, until that shows `text`.
// A case has to open, and a hint has to answer, within a second.
fn wait_for(terminal: net.Conn, edit screen: tui.Pane, text: Str) {
  start = Clock.monotonic()
  while not screen.frame(0).text().contains(text) {
    output = tasks.limit_waits(10s, () => terminal.next()) catch _ { none }
    _ = screen.push(output else panic("it didn't show {text}, but {screen.frame(0).text()}"))
  }

  if Clock.monotonic() - start > 1s { panic("it took more than a second to show {text}") }
}

// Types each group of keys, and waits for the text that goes with it. The last keys end the game.
fn play(case: Int, turns: [(Str, Str)], last_keys: Str = "q") {
  program = settings.program("PROGRAM") else panic("PROGRAM isn't set")
  options = exec.Start {
    input: :terminal,
    output: :terminal,
    rows: 24,
    columns: 80,
    input_permit: exec.any_input(),
  }

  :started(child) = exec.start("{program} {case}", options) else panic("it didn't start")
  terminal = Exec.stream(child, :input) else panic("it has no terminal")
  var screen = tui.Pane.new(80, 24, 0)
  wait_for(terminal, edit screen, "Case {case}:")
  for (keys, text) in turns {
    terminal.add(keys.bytes)
    wait_for(terminal, edit screen, text)
  }

  terminal.add(last_keys.bytes)

  // Read to the end, since it can't end while the terminal's buffer is full.
  while tasks.limit_waits(10s, () => terminal.next()) is not none {}
  if not exec.wait_for_end(child) is :exited(0) { panic("it didn't end cleanly") }
}

fn main() {
  play(1, [
    ("dd", "locked from within"),
    ("\rb", "no door"),
    ("sssddddddddds", "Contradiction!"),
    ("ddddww", "You pick up"),
    ("sssssaaaaaaaaaaaawwwwwwdddbdd", "necklace is yours"),
    ("wddsddsss", "Solved!"),
    ("v", "Why fate went that way"),
    ("v", "Solved!"),
    ("\r", "The Nervous Man"),
  ])

  // A slipped q or Shift-R doesn't cost her the walk.
  play(
    1,
    [
      ("\rsssdddddddddd", "Footprints      2/9"),
      ("q", "Give up this case?"),
      ("aR", "Footprints      0/9"),
      ("qqu", "You pick up where you left off."),
    ],
    last_keys: "qy",
  )

  play(5, [
    ("\rddddddddwsssssaaaaaaaaaasssaaaaaaaa", "You step into the thief's boots"),
    ("ddddddwwwwddwwwaaaaaabawaas", "x kick off"),
    ("xaasssd", "Solved!"),
  ])

  // A slipped n doesn't cost her the walk either, and she can skip on or back.
  play(1, [
    ("pnnnnn", "Case 6: The Hollow Confession"),
    ("p\rdn", "Press y to open case 6"),
    ("nRu", "You pick up where you left off."),
    ("py", "Case 4: The Second Crash · TODAY"),
  ])

  // Alt-d and Esc only dismiss a question, and the key after them plays.
  play(
    1,
    [
      ("\rsssddddddddddRn", "Press y to open case 2"),
      ("\x1bd", "No, that isn't how it went."),
      ("u", "You pick up where you left off."),
      ("q", "Press y to quit"),
      ("\x1b", "You pick up where you left off."),
      ("d", "[]↓▸▸ @"),
    ],
    last_keys: "qy",
  )

  play(Int.max_value(), [("p", "The Hollow Heel"), ("nn", "Case 1: The Blue Vase")])

  // An optimized build invents the same case from a number as the tests' build does.
  play(Int.max_value(), [("", "▒▒→ []          ██"), ("", "Footprints      2/6")])

  // The fourth case has the longest search for a hint, and cases 6 to 25 have every plot.
  for case in List.filled_by(22, index => 4 + index) + [Int.max_value()] {
    play(case, [("\ri", "It can all still come true")])
  }
}
