// Hints as the player sees them. solver.tests checks that they're right.
import ./app { App }
import ./games { first_morning }
import ./grid { Cell }
import ./helpers { play }
import ./keyboard { keys_of }
import ./notebook
import ./reasons
import ./routes { follow_hint, follow_hints, routes_to }
import ./screen { Screen, full_size, press, screen_of }
import ./view { story_rows }
import ./board

// The two characters that the story says a place is marked with.
fn marker_spoken_of(screen: Screen) -> Text {
  story = screen.story()
  (_, some(rest)) = story.cut_text(" marked ") else panic("the story speaks of a mark")
  rest.first_bytes(2)
}

test "a hint marks a place, or offers to go back to before the mistake" {
  var app = first_morning()
  expect press(edit app, "i").contains("[]**→ []")
  expect press(edit app, "s3 d13 s3 a12 i").contains("You went wrong 8 steps ago")
  _ = press(edit app, "i")
  expect app.attempt.pose().at == Cell { x: 13, y: 9 }
  expect press(edit app, "i").contains("It can all still come true")
}

test "a hint says from which side to bolt a door, even if she's in the doorway" {
  var app = App(1)
  expect press(edit app, "Enter s3 d13 w2 s5 a12 i").story()
    == "It can all still come true. Your instinct is to bolt the door that's marked **, from its east side."
  expect press(edit app, "w6 d2 i").story()
    == "It can all still come true. Your instinct is to leave the doorway that's marked @*, and bolt it from its east side."
}

test "a hint's mark shows when she's standing on it" {
  // The first ends in the doorway of the suite, and the second on a print that's still owed.
  var app = first_morning()
  screen = press(edit app, each("s3 d13 w2 s5 a12 w6 d2", "d4 w d3 s d2 s3") + " i")
  expect screen.hinted_cell(app.attempt.pose().at) == app.attempt.pose().at
  expect marker_spoken_of(screen) == "@*"
}

test "a hint's mark shows on a small screen" {
  var app = first_morning()
  expect press(edit app, "i", (50, 16)).find_on_board('*') is not none
}

test "the mark that a hint speaks of is on the board, wherever she is and on any screen" {
  set_time_limit(120s)
  var app = App(each(1, 2, 3, 5, 6))
  _ = press(edit app, "Enter")
  for step in copy app.attempt.mystery.hidden_walk {
    if app.attempt.is_won() { break }

    _ = press(edit app, "i")
    :hint(:head_for(cell, _)) = app.news else panic("the hidden walk can always be finished")
    at = app.attempt.pose().at
    for size in [full_size, (61, 24), (50, 16), (80, 9), (45, 7)] {
      screen = screen_of(app, size)
      marker = marker_spoken_of(screen)
      expect screen.lines(:board).join("\n").count(marker) == 1

      // She may be out of sight only if the mark is far from her.
      if screen.find_on_board('@') is not none {
        expect screen.glyphs_at(at, cell) == marker
      } else {
        expect (cell.x - at.x).abs() > 10 or (cell.y - at.y).abs() >= size.1 - story_rows - 2
      }
    }

    _ = press(edit app, keys_of([step.move]))
  }
}

test "a hint says which way to enter a cell that can be entered two ways, of which one loses" {
  set_time_limit(120s)
  var app = App(each(25, 52, 99)), has_a_trap = false
  _ = press(edit app, "Enter")
  while not app.attempt.is_won() {
    screen = press(edit app, "i")
    for route in routes_to(app.attempt, screen.hinted_cell(app.attempt.pose().at)) {
      var strayed = copy app
      for move in route { play(edit strayed, move) }
      if strayed.news == :stepped
          and not strayed.attempt.is_won()
          and solver.hint(strayed.attempt) is :go_back_to(_) {
        has_a_trap = true
      }
    }

    follow_hint(edit app)
  }

  expect has_a_trap
}

test "a player who does just what the hints show wins, and it all fits at 80 by 24" {
  set_time_limit(120s)
  var app = App(each(1..=45))
  mystery = copy app.attempt.mystery
  for direction in helpers.tour(mystery) { app.go(direction) }

  // The board has room, and the notebook shows down to its last line.
  screen = screen_of(app)
  expect mystery.hotel.width() * board.cell_width < 80 - notebook.columns
    and mystery.hotel.height() <= 24 - story_rows - 2
  expect screen.contains("swept path") and not screen.is_cut_off()

  _ = press(edit app, "Enter")
  follow_hints(edit app)
  given = screen_of(app).summing_up()
  expect given == reasons.of(app.attempt)
  expect not given.has("I broke a vase because I'd found it broken.")
}
