import unicode/wrapping
import ./board { as_found }
import ./games { first_morning, into_the_boots, strangers_boots }
import ./helpers { play }
import ./keyboard { keys_of }
import ./routes { all_routes }
import ./screen { columns_of, full_size, press, screen_of, smallest_size }
import ./walk { Pose }

test "a refused step is shown on the board and in two pictures, until the next step" {
  var app = first_morning()
  screen = press(edit app, "s3 d9 s")
  expect screen.lines(:story).map(line => columns_of(line, 0, 21)) == [
    " You found  This step",
    "  []→↓→      []@↓→   ",
    "  ██. .      ██↓✗.   ",
    "  . . .      . . .",
  ]
  expect screen.text.count("↓✗") == 2 and screen.contains("Contradiction!")
  expect not press(edit app, "d").contains("✗")
}

test "each contradiction says what she found" {
  (keys, words) = each(
    ("s3 d9 s", "You found the snow here untouched"),
    ("s3 d9 w", "You found 1 print pointing south here"),
    ("s3 d10 a", "You found 2 prints pointing east and south here"),
    ("s3 d9 a d", "You found 1 print pointing east here"),
    ("s3 d15 w2", "You found this vase whole"),
    ("d2 b", "You found this door bolted from the other side"),
    ("s3 d b", "You found this door unbolted"),
  )
  var app = first_morning()
  expect press(edit app, keys).contains(words)
}

fn every_print() -> List<MarkKind> {
  Direction.all.flat_map(toes => [MarkKind.print(toes), MarkKind.bootprint(toes)])
}

fn on_snow(found: [MarkKind], print: MarkKind) -> Text {
  refused = print_of(print) else panic("it's a print")
  about_prints(found.filter_map(kind => print_of(kind)), "snow", refused)
}

test "a contradiction says which kind of print was found, and which would be left" {
  expect on_snow([], :bootprint(:west))
    == "You found the snow here untouched, and that step would leave a bootprint pointing west."
  expect on_snow([:bootprint(:west)], :bootprint(:west))
    == "You found 1 bootprint pointing west here, and that step would leave one too many."
  expect on_snow([:print(:east)], :bootprint(:east))
    == "You found your own print pointing east, but would leave a bootprint pointing east."
  expect on_snow([:bootprint(:east)], :print(:east))
    == "You found a bootprint pointing east, but would leave your own print pointing east."
  expect on_snow([:print(:west), :print(:east)], :bootprint(:east))
    == "You found your own prints pointing east and west, but would leave a bootprint pointing east."
  expect on_snow([:bootprint(:west), :bootprint(:east)], :bootprint(:north))
    == "You found bootprints pointing east and west, but would leave a bootprint pointing north."
  expect on_snow([:bootprint(:east), :print(:west)], :print(:east))
    == "You found your own print pointing west and a bootprint east, but would leave your own print pointing east."
}

test "whatever prints a cell holds, the sentence fits at 40 by 16 and keeps their order to itself" {
  for print in every_print() {
    for first in every_print() {
      for second in every_print() {
        expect on_snow([first, second], print) == on_snow([second, first], print)
        for count in 0..=2 {
          text = on_snow([first, second][..count], print)
          expect tui.wrap([Run { text }], 38).size <= 3
        }
      }
    }
  }
}

test "a bootprint can't stand in for her own print" {
  var app = strangers_boots("a2 s7 a8 d6 w4 d2 w3 d6")
  screen = screen_of(app, smallest_size)
  expect screen.story().contains(
    "Contradiction! You found your own print pointing east, but would leave a bootprint pointing east."
  )
  expect press(edit app, "i").contains("You went wrong 28 steps ago")
  _ = press(edit app, "i")
  expect app.attempt.pose() == Pose { at: Cell { x: 11, y: 10 }, thief: none }
}

test "where the boots begin the day, a contradiction doesn't deny that she found them there" {
  var app = strangers_boots("{into_the_boots} x")
  for (size, first_column) in [(full_size, 23), (smallest_size, 0)] {
    expect screen_of(app, size)
      .story(first_column)
      .contains("Contradiction! You found the boots here waiting to be put on, not kicked off.")
  }

  expect app.attempt.pose().boots == :worn
  expect press(edit app, "d x")
    .story(23)
    .contains("You found no boots here, and kicking them off would leave them lying.")
}

test "every refusal beside the hidden walk crosses out the mark that was refused" {
  set_time_limit(120s)
  var app = App(each(1..=6)), refusal_count = 0
  _ = press(edit app, "Enter")
  mystery = app.attempt.mystery
  for step in mystery.hidden_walk {
    // The hidden walk may go on over clean ground after the case is solved.
    if app.attempt.is_won() { break }

    before = copy app.attempt
    for direction in Direction.all {
      :done(stray) = walk.next_step(mystery.hotel, before.steps, :go(direction)) else continue
      mark = stray.mark else continue
      if before.owed().has(mark) { continue }

      screen = press(edit app, keys_of([stray.move]))
      expect app.attempt == before and screen.contains("Contradiction!") and not screen.is_cut_off()
      crossed_out = "{as_found(mark.kind)}✗".char_list()
      expect screen.glyphs_at(before.pose().at, mark.at) == "{crossed_out[0]}{crossed_out[1]}"
      if mark.kind is :print(toes) | :bootprint(toes) {
        expect screen.story().words().any(word => word == "{toes}." or word == "many.")
      }

      refusal_count += 1
    }

    expect not press(edit app, keys_of([step.move])).contains("Contradiction!")
  }

  expect refusal_count > 0
}

test "a narrow screen has all of a contradiction's sentence" {
  var app = App(1)
  screen = press(edit app, "Enter s3 d10 w", each(smallest_size, (50, 16)))
  expect screen.story().contains(
    "You found the snow here untouched, and that step would leave a print pointing north."
  )
}

// A game for each sentence that a refused move beside the hidden walk gets.
fn contradictions_up_to(last_case: Int) -> Map<Text, App> {
  var games = Map<Text, App>()
  for number in 1..=last_case {
    var app = App(number)
    app.switch_day()
    for step in copy app.attempt.mystery.hidden_walk {
      for move in walk.all_moves {
        var strayed = copy app
        play(edit strayed, move)
        if strayed.contradiction() is some(mark) {
          games[sentence(app.attempt.mystery, mark)] = strayed
        }
      }

      play(edit app, step.move)
    }
  }

  games
}

test "from 40 by 16 up, a contradiction has its whole sentence, and its pictures if they fit" {
  set_time_limit(120s)
  rows = each(16, 24)
  for told, app in contradictions_up_to(last_case: 11) {
    for columns in 40..=80 {
      screen = screen_of(app, (columns, rows))
      has_pictures = screen.lines(:story)[0].starts_with(" You found  This step ")
      expect screen.story(if has_pictures { 23 } else { 0 }) == "Contradiction! {told}"

      // The pictures and the margins take 24 columns, and the heading leaves three rows.
      beside = wrapping.at_spaces(told, F64(columns - 24), word => F64(word.size))
      expect has_pictures == (beside.size <= 3)
    }
  }
}

// Whether a contradiction's sentence is true of these two columns of a picture.
fn agrees_with(said: Str, pictured: Str) -> Bool {
  found = said.cut(',').0.trim_prefix("You found ")
  match found {
    "the snow here untouched" => pictured == ". "
    "the dust here untouched" => pictured == ": "
    "this vase whole" => pictured == "()"
    "this door unbolted" => pictured == "[]"
    "this door bolted from the other side." => pictured == "╪╪"
    "this window shut" => pictured != "//"
    "no ladder at this window" => pictured != "╞╡"
    "no boots here" => pictured != "▙▙"
    "the boots here waiting to be put on" => pictured == "▙▙"
    else => {
      // It lists the prints, or if she'd leave one too many, it counts those of that kind.
      prints = every_print()
      is_count = said.ends_with("one too many.")
      prints.any(print => times_told(found, print) > 0) and prints.all(print => {
        told = times_told(found, print)
        told == pictured.count(as_found(print)) or (is_count and told == 0)
      })
    }
  }
}

// How many of this print there are in words such as "2 prints pointing east here".
fn times_told(found: Str, print: MarkKind) -> Int {
  var total = 0, is_his = false, times = 1
  for word in found.words() {
    if word.contains("print") { is_his = word.starts_with("boot") }
    if word == "2" and not found.contains(" and ") { times = 2 }
    toes = Direction.from_name(word) else continue
    if print == if is_his { MarkKind.bootprint(toes) } else { :print(toes) } { total += times }
  }

  total
}

test "no contradiction that she can stray into from the hidden walk denies its own picture" {
  set_time_limit(120s)
  var app = App(each(1..=25)), tried = Set<Mark>(), denials = List<Text>()
  app.switch_day()
  for step in copy app.attempt.mystery.hidden_walk {
    if app.attempt.is_won() { break }

    for route in all_routes(app.attempt) {
      mark = route.mark else continue
      if tried.has(mark) or app.attempt.times_owed(mark) > 0 { continue }

      var strayed = copy app
      for move in route.moves { play(edit strayed, move) }

      // Beside two doors, b may have picked the other.
      if mark.kind is :bolt(_) and strayed.contradiction() != mark { continue }
      tried.add(mark)

      lines = screen_of(strayed).lines(:story)
      expect lines[0].starts_with(" You found ") and strayed.contradiction() == mark
      (told, pictured) = (sentence(app.attempt.mystery, mark), columns_of(lines[2], 4, 2))
      if not agrees_with(told, pictured) { denials.push("{pictured} {told}") }
    }

    play(edit app, step.move)
  }

  expect not tried.is_empty()
  expect denials == []
}
