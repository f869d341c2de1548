// Going from one case to another, by Enter, n or p.
import extra/term_ui as ui
import ./app { App }
import ./games { around_the_thief, strangers_boots, strangers_solution }
import ./helpers { hidden_moves }
import ./keyboard { keys_of }
import ./screen { full_size, press, press_in, screen_of, smallest_size }
import ./view { replay_pace }

test "the case after the fourth is A Stranger's Boots" {
  var app = App(4)
  screen = press(edit app, "Enter {around_the_thief} Enter")
  expect screen.contains("Case 5: A Stranger's Boots · TODAY")
  expect ["SUITE", "LOBBY", "CHAPEL", "PORCH"].all(room => screen.contains(room))
}

test "after the largest number comes case 1" {
  var app = App(Int.max_value())
  _ = press(edit app, "Enter {keys_of(hidden_moves(app.attempt.mystery))}")
  expect press(edit app, "Enter").contains("Case 1: The Blue Vase · TODAY")
}

test "p does nothing in case 1, and nor do capital N and P anywhere" {
  (number, key) = each((1, "p"), (1, "N"), (1, "P"), (2, "N"), (2, "P"))
  var app = App(number)
  screen = press(edit app, each("", "Enter i", "Enter s"))
  before = copy app
  expect press(edit app, key) == screen and app == before
}

test "n skips the teaching cases, and q then quits without asking" {
  var app = App(1)
  screen = press(edit app, "n5")
  expect screen.contains("Case 6: The Hollow Confession") and screen == screen_of(App(6))
  expect press(edit app, "q").has_quit
}

test "p goes back from tomorrow, to a case whose hidden walk stays hidden" {
  var app = App(7)
  screen = press(edit app, "Enter p")
  expect screen.contains("Case 6: The Hollow Confession · TODAY") and screen == screen_of(App(6))
  expect screen.story().contains(app.briefing)
  expect press(edit app, "p").contains("Case 5: A Stranger's Boots · TODAY")

  morning = press(edit app, "Enter")
  expect press(edit app, "v") == morning and app.replay is none
}

test "p goes back from the largest number, and n goes on from it to case 1" {
  var app = App(Int.max_value())
  expect press(edit app, "p").contains("Case 9223372036854775806: The Hollow Heel")
  expect press(edit app, "n2").contains("Case 1: The Blue Vase")
}

test "a solved case opens afresh, and can be solved again" {
  var app = strangers_boots(strangers_solution)
  expect screen_of(app).contains("Solved!")
  expect press(edit app, "n") == screen_of(App(6))

  screen = press(edit app, "p")
  expect screen == screen_of(App(5)) and screen.contains("Footprints     2/14") and app == App(5)
  expect press(edit app, "Enter {strangers_solution}").contains("Solved!")
}

test "a hint isn't carried into the next case" {
  var app = App(3)
  expect press(edit app, "Enter i", smallest_size).find_on_board('*') is not none

  screen = press(edit app, "n", smallest_size)
  expect screen == screen_of(App(4), smallest_size)
  expect not screen.contains("*") and not press(edit app, "Enter", smallest_size).contains("*")
}

test "a skip ends the showing of the hidden walk" {
  (key, number, title) = each(("p", 4, "The Second Crash"), ("n", 6, "The Hollow Confession"))
  var app = strangers_boots(strangers_solution), session = ui.Session.new(full_size)
  _ = press_in(edit session, edit app, "v", replay_pace * 4)
  session.advance(replay_pace)
  expect app.is_replay_moving() and not app.shown().steps.is_empty()

  session.send_keys(key)
  expected = screen_of(App(number))
  expect expected.contains("Case {number}: {title} · TODAY")
  for _ in 0..=20 {
    expect press_in(edit session, edit app, "") == expected
    session.advance(100ms)
  }
}
