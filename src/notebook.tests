import ./games { around_the_thief, first_morning }
import ./grid
import ./helpers { hidden_moves }
import ./keyboard { keys_of }
import ./routes { follow_hints, routes_to }
import ./screen { press, screen_of }

test "the notebook counts what she has found, and then what she has made true" {
  var app = App(1)
  screen = screen_of(app)
  expect screen.contains("Locked door     1/1 ✓") and screen.text.count("Not found yet") == 3
  expect press(edit app, "s3 d13").contains("Footprints")

  app = first_morning()
  later = press(edit app, "s3 d13 w2")
  expect later.contains("Footprints      2/9") and later.contains("Broken vase     1/1 ✓")
  expect later.contains("Key                 ✓") and not later.contains("Necklace            ✓")
}

test "a thief who's in nobody's way isn't why she took a window" {
  var app = App(6)
  mystery = copy app.attempt.mystery
  moves = hidden_moves(mystery)
  bolt = moves.find_where(move => move is :bolt(_)) else panic("she bolts the door")
  _ = press(edit app, "Enter {keys_of(moves[..bolt])}")

  // She opens the suite's window before she bolts its door, and steps back in.
  window =
    mystery.traces.last_where(mark => mark.kind == :open_window) else panic("she leaves by one")
  some(:window(outward)) = mystery.hotel.tile(window.at) else panic("it's a window")
  _ = press(edit app, keys_of(routes_to(app.attempt, window.at)[0] + [:go(grid.opposite(outward))]))
  follow_hints(edit app)

  expect mystery.hotel.thief is not none
  expect screen_of(app).summing_up().last_items(2)
    == ["I took a window because I'd found it open.", "I locked myself in to rob the box in peace."]
}

test "the suite's bolt isn't why she took the study's window" {
  var app = App(4)
  typed = "a4 d13 s a2 w a5 s6 a4 s3 a7 d3 s d4 w4 d w6 a5 s3 a2 d2 w3 a2 b s a w a w a2"
    + " s6 d15 w2 a w4 a8 s4 a s3 d4"
  expect press(edit app, "Enter {typed}").summing_up().last_items(2) == [
    "I left by the window, as the door was bolted.",
    "I took a window because I'd found it open.",
  ]
}

test "a thief in the corridor is why she took the study's window" {
  var app = App(4)
  reasons = press(edit app, "Enter {around_the_thief}").summing_up()
  expect reasons[2] == "I took a window to keep clear of the thief."
}
