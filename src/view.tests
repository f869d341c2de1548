// The keys and the layout. What fills the screen is tested beside the module that draws it.
import ./attempt { Attempt }
import ./games {
  first_morning, into_the_boots, past_the_dog, strangers_boots, strangers_solution, two_prints_in,
}
import ./helpers { hidden_moves }
import ./keyboard { every_key, keys_of }
import ./screen { full_size, press, press_in, screen_of }
import ./walk

test "arrows, wasd and hjkl all walk" {
  var app = first_morning()
  _ = press(edit app, each("Right Down Left Up", "d s a w", "l j h k"))
  expect app.attempt.steps.map(step => step.move) == walk.parse_moves("e s w n")
}

test "the hidden walk's keys solve the case, and then she stays put" {
  var app = first_morning()
  solution = app.attempt.mystery.hidden_walk
  expect press(edit app, keys_of(hidden_moves(app.attempt.mystery)) + " a").contains("Solved!")
  expect app.attempt.steps == solution
  expect press(edit app, "Enter").contains("Case 2: The Nervous Man · TODAY")
}

test "the keys that change a walk leave a solved case alone" {
  var app = first_morning()
  solution = app.attempt.mystery.hidden_walk
  _ = press(edit app, keys_of(hidden_moves(app.attempt.mystery)))
  expect press(edit app, "u b R i2 Backspace w a s d").contains("Solved!")
    and app.attempt.steps == solution
}

test "no key pressed today touches tomorrow's walk" {
  var app = first_morning()
  _ = press(edit app, "d2 Enter b u R w a s d")
  expect app.day == :today and app.attempt.steps.size == 2
}

test "a look back at today leaves tomorrow's screen as it was, at any point of a walk" {
  set_time_limit(120s)
  var app = App(each(1..=6))
  var screen = press(edit app, "Enter")
  for step in copy app.attempt.mystery.hidden_walk {
    if app.attempt.is_won() { break }

    expect press(edit app, "Enter Enter") == screen
    screen = press(edit app, keys_of([step.move]))
  }
}

test "Backspace takes back a step" {
  var app = first_morning()
  _ = press(edit app, "d2 Backspace")
  expect app.attempt.steps.size == 1
}

test "undo brings back a restarted walk, and then takes back its steps" {
  var app = two_prints_in()

  // A second restart, a look at today, a walk there, a refused move, or a hint.
  meanwhile = each("", "R Enter Enter", "Enter s2 u Enter", "b", "i2")
  screen = press(edit app, "R {meanwhile} u")
  expect app.attempt == two_prints_in().attempt and screen.contains("Footprints      2/9")
  expect screen.contains("You pick up where you left off.")
  expect press(edit app, "u").contains("Footprints      1/9")

  // Once it's back, it isn't brought back again.
  _ = press(edit app, "u13")
  expect app.attempt.steps.is_empty()
}

test "undo brings back the walk of the latest restart" {
  var app = two_prints_in()
  _ = press(edit app, "R d2 R u")
  expect app.attempt.steps.map(step => step.move) == walk.parse_moves("e2")
}

test "a new step lets a restarted walk go" {
  var app = two_prints_in()
  expect press(edit app, "R s u2").contains("Footprints      0/9") and app.attempt.steps.is_empty()
}

fn check_no_key_loses_the_walk(before: App) {
  steps = before.attempt.steps
  for key in every_key() {
    var app = copy before
    expect not press(edit app, key).has_quit
    if key == "R" { _ = press(edit app, "u") }

    // At worst, undo took back the last step.
    expect app.attempt.steps.first_items(steps.size - 1) == steps[..steps.size - 1]
  }
}

test "no single key loses her walk" {
  set_time_limit(120s)

  // A walk, a contradiction, a hint, a walk that can't win, and today.
  var before = two_prints_in()
  _ = press(edit before, each("", "w", "i", "d3 s3 a12", "Enter"))
  check_no_key_loses_the_walk(before)
}

test "no single key loses her walk in the boots either" {
  set_time_limit(120s)

  // Where they can't be kicked off, where that's a contradiction, and where it's owed.
  typed = each("{into_the_boots} d6", into_the_boots, "{past_the_dog} w a2 s")
  check_no_key_loses_the_walk(strangers_boots(typed))
}

type Key = onward | walk(Direction) | bolt | undo | backspace | restart | enter | view

type Keys = List<Key> where it.size <= 30

test "the keys do what README.md says, from anywhere on the way" (head_start: u8, typed: Keys) {
  set_time_limit(120s)
  var app = App(1), model = copy app.attempt, is_tomorrow = true, restarted: Attempt? = none
  solution = hidden_moves(model.mystery)
  opening = solution[..head_start % solution.size]
  for move in opening { _ = model.advance(move) }
  _ = press(edit app, "Enter {keys_of(opening)}")

  for key in typed {
    if model.is_won() and key == :enter { return }  // That would open the next case.

    onward = solution[model.steps.size % solution.size]
    text: Text = match key {
      :onward => keys_of([onward])
      :walk(direction) => keys_of([:go(direction)])
      :bolt => "b"
      :undo => "u"
      :backspace => "Backspace"
      :restart => "R"
      :enter => "Enter"
      :view => "v"
    }

    _ = press(edit app, text)
    if key == :enter { is_tomorrow = not is_tomorrow }
    if is_tomorrow and not model.is_won() {
      match key {
        :onward if onward is :go(_) => _ = model.advance(onward)
        :walk(direction) => _ = model.advance(:go(direction))
        :onward | :bolt => for side in Direction.all { _ = model.advance(:bolt(side)) }
        :undo | :backspace if restarted is some(earlier) => model = earlier
        :undo | :backspace => model.rewind_to(max(model.steps.size - 1, 0))
        :restart => {
          if not model.steps.is_empty() { restarted = model }
          model.rewind_to(0)
        }
        :enter | :view => {}
      }

      if not model.steps.is_empty() { restarted = none }
    }

    expect app.attempt == model and (app.day == :tomorrow) == is_tomorrow
  }
}

test "no keys can break the game" (choices: List<u8>) {
  var app = App(3), session = ui.Session.new(full_size)
  for choice in choices {
    _ = press_in(edit session, edit app, "")
    events = session.active_events()
    session.send_event(events[choice % events.size])
  }

  if app.day == :today { app.switch_day() }
  app.restart()
  expect app.attempt == App(app.number).attempt
}

test "today's key help lists n and p, and tomorrow's doesn't" {
  var app = App(1)
  expect screen_of(app).key_help()
    == "arrows walk enter sleep until tomorrow n next case p previous case q quit"
  expect press(edit app, "Enter").key_help()
    == "arrows walk b bolt u undo i hint shift+r restart enter today q quit"

  app = strangers_boots(strangers_solution)
  expect screen_of(app).key_help() == "arrows walk v view the hidden walk enter next case q quit"
}

test "every case can be solved from the keyboard, and nothing is cut off on the way" {
  set_time_limit(120s)
  var app = App(each(1..=6))
  expect not screen_of(app).is_cut_off() and not press(edit app, "Enter").is_cut_off()
  solution = app.attempt.mystery.hidden_walk
  for step in solution {
    expect not press(edit app, keys_of([step.move])).is_cut_off()
  }

  expect app.attempt.is_won()
}

test "the notebook is left out under 50 columns" {
  expect screen_of(App(1), (50, 16)).contains("Traces found")
  expect not screen_of(App(1), (49, 16)).contains("Traces found")
}

test "a screen of any size can be drawn" (columns: u8, rows: u8) {
  _ = screen_of(first_morning(), (Int(columns), Int(rows)))
}
