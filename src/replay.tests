// Watching the hidden walk, once the case is solved.
import extra/term_ui as ui
import ./app { App }
import ./games { first_morning }
import ./keyboard { every_key }
import ./screen { full_size, press, press_in, screen_of }
import ./view { replay_pace }

// Case 2, solved with the suite's window opened before its door is bolted.
fn solved_her_own_way() -> App {
  var app = App(2)
  typed = "s5 d2 s3 a6 d4 w3 d w2 a w4 d4 a10 w a2 s a d w d2 s b s a w a w a2 s3 d4 s3"
  expect press(edit app, "Enter {typed} d14 w6 a2").contains("Solved!")
  app
}

test "the hidden walk can't be watched before the case is solved" {
  var app = first_morning()
  _ = press(edit app, "v")
  expect app.replay is none
}

test "a walk in another order wins too, and then the hidden one can be watched" {
  var app = first_morning()
  screen = press(edit app, "d5 w d2 s d2 s3 a d5 w2 s5 a12 w6 d3 b d2")
  expect screen.contains("Solved!") and screen.contains("can't tell the difference")
  expect screen.contains("Why I went that way") and screen.contains("I took a window")

  var session = ui.Session.new(full_size)
  _ = press_in(edit session, edit app, "v", replay_pace * app.attempt.mystery.hidden_walk.size)
  expect app.shown().steps == app.attempt.mystery.hidden_walk and app.attempt.is_won()
}

test "the hidden walk's reasons are fate's, and v brings back her own" {
  var app = solved_her_own_way(), session = ui.Session.new(full_size)
  own = press_in(edit session, edit app, "")
  expect own.notebook().starts_with("Why I went that way")
    and own.notebook().contains("I took a window because I'd found it open.")

  hidden = press_in(edit session, edit app, "v", 12s)
  expect not app.is_replay_moving()
  expect hidden.notebook().starts_with("Why fate went that way")
    and hidden.notebook().contains("I left by the window, as the door was bolted.")
  expect hidden.key_help() == "arrows walk v back to your own walk enter next case q quit"
  expect press_in(edit session, edit app, "v") == own
}

test "v stops the hidden walk partway, and another plays it from dawn" {
  var app = solved_her_own_way(), session = ui.Session.new(full_size)
  own = press_in(edit session, edit app, "")
  partway = press_in(edit session, edit app, "v", 1s)
  expect press_in(edit session, edit app, "v") == own
  expect press_in(edit session, edit app, "", 2s) == own
  expect press_in(edit session, edit app, "v", 1s) == partway and app.is_replay_moving()
  expect press_in(edit session, edit app, "Enter", 1s) == screen_of(App(3))
}

type Pastime = press_v | wait_a_moment | wait_to_the_end | press_another(u8)

type Pastimes = List<Pastime> where it.size <= 10

test "whatever she does in a solved case, her own screen is at most a v away" (pastimes: Pastimes) {
  set_time_limit(120s)
  var app = solved_her_own_way(), session = ui.Session.new(full_size), is_watching = false
  own = press_in(edit session, edit app, "")

  // Enter, n, p and q would leave the case.
  others = every_key().filter(key => key is not "v" | "Enter" | "\n" | "n" | "p" | "q")
  for pastime in [Pastime.press_v] + pastimes + [Pastime.press_v, :press_v] {
    screen = match pastime {
      :press_v => press_in(edit session, edit app, "v")
      :wait_a_moment => press_in(edit session, edit app, "", replay_pace)
      :wait_to_the_end => press_in(edit session, edit app, "", 12s)
      :press_another(at) => press_in(edit session, edit app, others[at % others.size])
    }

    // Ctrl-Z suspends a Session for good, so a new one stands in for the shell's `fg`.
    if pastime is :press_another(at) and others[at % others.size] == "Ctrl-Z" {
      session = ui.Session.new(full_size)
    }

    if pastime == :press_v { is_watching = not is_watching }
    if is_watching {
      expect screen.notebook().starts_with("Why fate went that way")
      expect screen.contains("This is the hidden walk") and not screen.contains("Why I went")
      expect screen.key_help().contains("v back to your own walk")
    } else {
      expect screen == own
    }
  }
}
