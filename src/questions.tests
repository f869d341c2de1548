// The questions that she's asked before she quits or skips. main.tests tries them on a terminal.
import extra/term_ui as ui
import ./app { App }
import ./games { around_the_thief, strangers_boots, two_prints_in }
import ./keyboard { every_key }
import ./screen { full_size, press, press_in, screen_of, smallest_size }

const question = "Give up this case? Press y to quit, or any other key to carry on."

test "q quits at once until she has moved" {
  // Nothing, a night's sleep, and then a refused bolt, hints, an undo and a restart.
  var app = App(1)
  expect press(edit app, each("", "Enter", "Enter b i2 u R Enter") + " q").has_quit
}

test "q quits at once in a solved case, and in the next one" {
  var app = App(4)
  expect press(edit app, "Enter {around_the_thief} " + each("", "v", "Enter") + " q").has_quit
}

test "q asks once she has moved on either day, even if that was taken back" {
  var app = App(1)
  expect not press(
    edit app,
    each("d", "d a", "d Enter", "Enter d", "Enter d Enter", "Enter d u", "Enter d R") + " q",
  ).has_quit
  expect screen_of(app, each(full_size, smallest_size)).story().contains(question)
  expect press(edit app, "y").has_quit
}

test "a step or another q only dismisses the question, and y quits" {
  var app = two_prints_in()
  expect press(edit app, "q").contains(question)
  screen = press(edit app, "a")
  expect not screen.contains(question) and screen.contains("Footprints      2/9")
  expect app.attempt == two_prints_in().attempt
  expect not press(edit app, "q2").has_quit and not screen_of(app).contains(question)
  expect not press(edit app, "y").has_quit and press(edit app, "q y").has_quit
}

test "resizing leaves the question on the screen" {
  var app = two_prints_in(), session = ui.Session.new(full_size)
  session.send_keys("q")
  for size in [full_size, (100, 30)] {
    session.resize(size)
    expect press_in(edit session, edit app, "").contains(question)
  }
}

test "any key but y leaves the game and the screen just as they were before q" {
  set_time_limit(120s)

  // A walk, a contradiction, a hint, a hint's offer to go back, a restart, and today.
  var before = two_prints_in()
  screen = press(edit before, each("", "w", "i", "d3 s3 a12 i", "R", "Enter s"))
  for key in every_key().filter(key => key != "y") {
    var app = copy before
    expect not press(edit app, "q {key}").has_quit and app == before and screen_of(app) == screen
  }
}

test "n and p don't ask while she has no walk to lose" {
  (key, number) = each(("n", 3), ("p", 1))

  // She has explored today, undone her only step, or had a bolt refused.
  var app = App(2)
  _ = press(edit app, each("s2", "s2 Enter", "Enter s u", "Enter b") + " {key}")
  expect app == App(number)
}

test "n and p ask before they give up an unsolved walk, and y goes ahead" {
  (key, number) = each(("n", 3), ("p", 1))

  // A walk and one that's set aside, each seen from tomorrow and from today.
  var app = App(2)
  _ = press(edit app, each("Enter s", "Enter s R") + each("", " Enter"))
  before = copy app
  screen = press(edit app, key, each(full_size, smallest_size))
  expect screen.story()
    .contains("Give up this case? Press y to open case {number}, or any other key to carry on.")
  expect screen.key_help() == "y open case {number}"
  expect app.attempt == before.attempt and app.set_aside == before.set_aside
  expect not press(edit app, "y").has_quit and app == App(number)
}

test "any key but y only dismisses the question about skipping" {
  set_time_limit(120s)

  // A hint, and a restart.
  var before = strangers_boots("d8")
  screen = press(edit before, each("i", "R"))
  skip = each("n", "p")
  for key in every_key().filter(key => key != "y") {
    var app = copy before
    expect not press(edit app, "{skip} {key}").has_quit
      and app == before
      and screen_of(app) == screen
  }
}
