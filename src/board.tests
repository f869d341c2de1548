import ./games { first_morning, strangers_boots }
import ./helpers
import ./screen { press, screen_of }

// These are written out again, so that a slip in the game's own table shows.
pub table as_found(kind: walk.MarkKind) -> Str {
  :print(:north)     => "↑"
  :print(:east)      => "→"
  :print(:south)     => "↓"
  :print(:west)      => "←"
  :bootprint(:north) => "⇑"
  :bootprint(:east)  => "⇒"
  :bootprint(:south) => "⇓"
  :bootprint(:west)  => "⇐"
  :shards            => ";,"
  :bolt(_)           => "╪╪"
  :open_window       => "//"
  :ladder            => "╞╡"
  :boots             => "▙▙"
}

test "traces show only once she has come near them" {
  var app = App(1)
  expect not screen_of(app).contains("→")
  expect press(edit app, "d2").contains("locked from within")
  expect press(edit app, "s3 d5").contains("[]→↓→ []")
  expect press(edit app, "d6 w").contains("A vase in pieces")
}

test "she goes on finding traces as she walks tomorrow" {
  var app = App(1)
  expect not press(edit app, "Enter").contains("→")
  expect press(edit app, "s3 d5").contains("[]→↓→ ▒▒")
}

test "once she has walked everywhere, the board shows every trace in its place" {
  set_time_limit(120s)
  var app = App(each(1..=11))
  mystery = app.attempt.mystery
  for direction in helpers.tour(mystery) { app.go(direction) }
  screen = screen_of(app)
  expect not screen.contains("Not found yet")

  for mark in mystery.traces {
    glyphs = screen.glyphs_at(app.survey.at, mark.at)
    expect glyphs.count(as_found(mark.kind)) == mystery.traces.count(other => other == mark)
  }
}

test "standing on two prints doesn't tell her which was left first" {
  // The hidden walk leaves the one that points south first.
  var app = App(2)
  expect press(edit app, "s2").contains(". ←↓↑ .")
  expect press(edit app, "s").contains(". @←↑ .")
}

test "a print changes once she has left it, and changes back when that's undone" {
  var app = first_morning()
  expect screen_of(app).contains("[]→↓→ []")
  expect press(edit app, "s3 d11").contains("[]↓▸▸ @")
  expect press(edit app, "u3").contains("@ →↓→ []")
  _ = press(edit app, "R")
  expect app.attempt.steps.is_empty()
}

test "a print that she has left points the way that she stepped" {
  var app = App(2)
  expect press(edit app, "Enter s4").contains("←▾↑")
  expect press(edit app, "s d2 s3 a6 d4 w2").contains("◂▸◂")
  expect press(edit app, "w").contains("███▴ .")
}

test "a cell shows a print and a bootprint, each owed or left" {
  var app = strangers_boots("d8 w s5 a10 s3")
  expect screen_of(app).contains("[]←⇒←⇒← @")
  expect press(edit app, "a8").contains("[]⇒◂⇒◂◂ ░░")
  expect press(edit app, "d6 w").contains("[]◂▷◂▷◂ ░░")
}

test "the thief is seen at his post, and then at the shards" {
  var app = App(2)
  expect press(edit app, "w a9").contains("╪╪  Th@")
  expect press(edit app, "Enter w d5").contains("Th@")
  expect press(edit app, "a").contains("The thief is in the way")
}

test "on a small screen the board follows her" {
  var app = first_morning()
  expect press(edit app, "s3 d13 w2 s5", (20, 10)).contains("@")
}

test "she's black on gold, and a trail is checkered in the colors of its day" {
  var app = App(1)
  today = press(edit app, "s3 d5")
  expect today.colors_of("@") == [(16, 220)]
  expect today.colors_of("→↓→") == [(19, 117), (19, 117), (19, 153)]
  expect press(edit app, "Enter s3 d5").colors_of("→↓→") == [(19, 189), (19, 189), (19, 255)]
}

test "a refusal, a hint, the thief and the dog each have colors of their own" {
  (number, keys, glyphs, colors) = each(
    (1, "s3 d9 s", "↓✗", (231, 160)),
    (1, "i", "**", (16, 46)),
    (2, "", "Th", (231, 91)),
    (5, "", "Dg", (231, 130)),
  )
  var app = App(number)
  expect press(edit app, "Enter {keys}").colors_of(glyphs) == [colors, colors]
}
