// These tests run the real main on a fake terminal. Time is simulated, so waiting takes no time.
import sockets { FakeSignals }
import system { FakeEnv, FakeLog, FakeStdin, FakeStdout }
import unix { FakeTerminal }
import ./games { first_solution, two_prints_in }
import ./keyboard { ascii_keys, bytes_of }

with Env = FakeEnv.new(),
  Log = FakeLog.new(),
  Signals = FakeSignals.new(),
  Stdin = FakeStdin { input: [], stays_open: true },
  Stdout, Console = FakeStdout.new(),
  Terminal = FakeTerminal.new()

test "q and y quit, and the terminal is put back" {
  // If a key were lost, the program would rightly keep running.
  run_as_written()
  Stdin.after(1s, "d")
  Stdin.after(2s, "q")
  Stdin.after(3s, "y")
  expect main() == 0 and Terminal.mode is :normal
  expect Stdout.out.contains("The Blue Vase")
}

test "Ctrl-C quits at once, even at the question, and isn't a success" {
  run_as_written()
  Stdin.after(1s, bytes_of(each("", "d", "d q") + " Ctrl-C"))
  expect main() == 130
}

test "the terminal is put back after SIGTERM" {
  run_as_written()  // If the signal were lost, the program would rightly keep running.
  Signals.after(1s, :term)
  _ = main()
  expect Terminal.mode is :normal and Signals.exit_signal == :term
}

test "it says so if there's no terminal" {
  Terminal.attached = false
  expect main() == 1 and Log.lines.any(line => line.contains("can't use the terminal"))
}

test "an argument chooses the case" {
  run_as_written()
  Env.arguments = ["3"]
  Stdin.after(1s, "q")
  expect main() == 0 and Stdout.out.contains("No Way Out")
}

test "a case's number has to be 1 or more" {
  Env.arguments = [each("0", "-1", "x")]
  expect main() == 2
}

// Plays on the terminal, as main does. Each group of keys arrives at once, and then there's a
// pause.
fn after_typing(take app: App, groups: [Str], pause: Duration = 500ms) -> App {
  for at, keys in groups + ["Ctrl-C"] { Stdin.after(pause * (at + 1), bytes_of(keys)) }
  expect run_on_screen(edit app) == :interrupted
  app
}

test "Alt with a letter only dismisses a question, and otherwise does nothing" {
  run_as_written()
  (ask, letter) = each(("q", "d"), ("q", "R"), ("q", "q"), ("q", "y"), ("n", "n"), ("", "d"))
  before = two_prints_in()
  expect after_typing(before, [ask, "Alt-{letter}"]) == before
}

test "Alt-d at a question doesn't lose a restarted walk, and a key after Esc plays as usual" {
  run_as_written()
  before = two_prints_in()
  resumed = after_typing(before, ["R", "n", "Alt-d", "u"])
  expect resumed.news == :resumed and resumed.attempt == before.attempt

  var stepped = copy resumed
  stepped.go(:east)
  expect stepped.news == :stepped and after_typing(resumed, ["q", "Esc", "d"]) == stepped
}

fn alt_keys() -> List<Text> { (ascii_keys() + ["é"]).map(key => "Alt-{key}") }

// y, Right, Delete, F1 and the keypad's 5, with each mix of Shift, Alt, Ctrl and Super.
fn held_keys() -> List<Text> {
  List.filled_by(15, bits => bits + 2).flat_map(mix => [
    "\x1b[121;{mix}u",
    "\x1b[1;{mix}C",
    "\x1b[3;{mix}~",
    "\x1b[1;{mix}P",
    "\x1b[1;{mix}E",
  ])
}

// The key changes nothing, and doesn't swallow the step that follows it.
fn check_each_changes_nothing(before: App, ask: Str, keys: [Text]) {
  stepped = after_typing(before, ["d"])
  faulty = keys.filter(
    key => after_typing(before, [ask, key]) != before
      or after_typing(before, [ask, key, "d"]) != stepped
  )
  expect faulty == []
}

test "any key but y and Ctrl-C only dismisses a question, whatever is held down with it" {
  set_time_limit(120s)
  run_as_written()
  plain = ascii_keys().filter(key => key is not "y" | "Ctrl-C")

  // Alt-Right as rxvt sends it, and the keypad's 5 in both of its forms.
  others: List<Text> = ["\x1b\x1b[C", "\x1b[E", "\x1bOE"]
  keys = each(plain, alt_keys(), held_keys() + others)
  check_each_changes_nothing(two_prints_in(), each("q", "n"), keys)
}

test "with no question up, no key does anything with Alt" {
  set_time_limit(120s)
  run_as_written()

  // Today, a walk tomorrow, and a solved case.
  (typed, is_won) = each(("s", false), ("Enter s3", false), ("Enter {first_solution}", true))
  before = after_typing(App(1), [typed])
  expect before.attempt.is_won() == is_won
  check_each_changes_nothing(before, "", alt_keys())
}

test "a paste isn't a key, so it leaves the question up" {
  run_as_written()
  expect after_typing(two_prints_in(), ["q", "\x1b[200~yd\x1b[201~"]).question == :quit
}

test "v goes back to her own walk after Ctrl-Z has suspended the hidden one" {
  run_as_written()
  solved = after_typing(App(1), ["Enter {first_solution}"])
  expect after_typing(solved, ["v", "Ctrl-Z"]).replay is not none
  expect after_typing(solved, ["v", "Ctrl-Z", "v"]) == solved
}
