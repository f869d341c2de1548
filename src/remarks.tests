import ./casebook
import ./grid { Direction }
import ./helpers
import ./screen { press, screen_of }
import ./story

test "she remarks on the thief, an open window and a ladder at a window" {
  (number, keys, remark) = each(
    (
      2,
      "w a2",
      "The thief, keeping watch on a door. He's a nervous man: he'd run to any crash, and then stand over it all day.",
    ),
    (
      1,
      "s3 d9 w3",
      "A window left open, with your own thread caught on the sill. Why not use the door?",
    ),
    (
      3,
      "s5 a12 w3",
      "A ladder under a window. You'll have to bring it here yourself, but along which trail, and facing which way?",
    ),
  )
  var app = App(number)
  expect press(edit app, keys).story() == remark
}

test "with no clue in reach, she's told to roam until she has found every trace" {
  var app = App(1)
  expect press(edit app, "s3").story()
    == "Go wherever you like. Whatever you disturb today turned up yesterday, and has been tidied away."
  expect press(edit app, "d13 w s5 a12").story()
    == "You've found every trace. When you can see why you'd walk that way, press Enter to sleep."
}

test "the remark on the key doesn't say that nobody will be watching it" {
  (number, typed) = each((4, "d2 s4 d9 w4"), (2, "s5 d2 s3 a4"))
  var app = App(number)
  expect press(edit app, typed).contains("The strongbox's key. You can't take it until tomorrow.")
}

test "she expects to take the diary unseen unless the thief guards it" {
  (number, forecast) =
    each((4, "Tomorrow you can take it unseen."), (31, "You can't take it until tomorrow."))
  mystery = casebook.open(number).mystery
  remark = clue_at(mystery, mystery.hotel.diary else panic("there's a diary")) else ""
  expect remark == "The thief's diary, which must have the strongbox's combination. {forecast}"
}

test "today shows the boots in both places, and she remarks on them, the dog and the bootprints" {
  (typed, remark) = each(
    ("a4", "The thief's dog"),
    ("a2 s3 a10 w3", "The thief's boots, kicked off"),
    ("a2 s7 a", "Your own boot"),
    ("a2 s7 a2", "A stranger's bootprint"),
    ("a2 s7 a7", "The thief's boots, where they will be in the morning"),
  )
  var app = App(5)
  expect press(edit app, typed).contains(remark)

  app = App(5)
  for direction in helpers.tour(app.attempt.mystery) { app.go(direction) }
  screen = screen_of(app)
  expect screen.glyphs_at(app.survey.at, Cell { x: 3, y: 10 }) == "▙▙"
  expect screen.glyphs_at(app.survey.at, Cell { x: 3, y: 3 }) == "▙▙"
  expect screen.contains("⇑  Bootprints      5/5 ✓") and screen.contains("▙▙ Boots off       1/1 ✓")
}

test "in every plot with the boots, today shows them twice, and she remarks on all of it" {
  set_time_limit(120s)
  var app = App(each(5..=25)), said = ""
  mystery = copy app.attempt.mystery
  kicked_off = mystery.traces.first_where(mark => mark.kind == :boots) else return
  for direction in helpers.tour(mystery) {
    app.go(direction)
    said.add(story.narrate(app))
  }

  for remark in ["dog", "boots, where they will be", "boots, kicked off", "stranger's bootprint"] {
    expect said.contains(remark)
  }

  screen = screen_of(app)
  for cell in [kicked_off.at, mystery.hotel.boots else panic("there are boots")] {
    expect screen.glyphs_at(app.survey.at, cell) == "▙▙"
  }
}

// Whether the thief, at his post, closes every way to this cell. A window needs its ladder.
fn is_watched(mystery: Mystery, cell: Cell) -> Bool {
  hotel = mystery.hotel
  var reached = Set.of([hotel.start]), pending: List<Cell> = [hotel.start]
  while pending.pop() is some(at) {
    for next in Direction.all.map(direction => at.toward(direction)) {
      tile = hotel.tile(next) else continue
      if tile is :wall | :fir | :furniture | :strongbox { continue }
      if tile is :window(_) and not mystery.traces.has(Mark { at: next, kind: :ladder }) {
        continue
      }

      if next == hotel.thief or reached.has(next) { continue }
      reached.add(next)
      pending.push(next)
    }
  }

  not reached.has(cell)
}

// Whether what this sentence foretells of this cell comes true. A new forecast has to be added
// here.
fn comes_true(sentence: Str, mystery: Mystery, cell: Cell) -> Bool {
  hotel = mystery.hotel
  visits = mystery.hidden_walk.filter(step => step.pose.at == cell)
  match sentence {
    "You can't take it until tomorrow" => not visits.is_empty()
    "Tomorrow you can take it unseen" => not visits.is_empty() and not is_watched(mystery, cell)
    "This vase is whole, so tomorrow you mustn't touch it" => visits.is_empty()
    "The ladder, where it will be in the morning" => cell == hotel.ladder
    "The thief's boots, where they will be in the morning" => cell == hotel.boots
    "Tomorrow it will be awake, and will let by only its master's boots" =>
      cell == hotel.dog and visits.all(step => step.pose.boots == :worn)
    else => not sentence.lower_ascii().contains("tomorrow") and not sentence.contains("will")
  }
}

test "whatever a remark today foretells comes true tomorrow" {
  set_time_limit(120s)
  mystery = casebook.open(each(1..=45)).mystery
  for y in 0..mystery.hotel.height() {
    for x in 0..mystery.hotel.width() {
      cell = Cell { x, y }
      remark = clue_at(mystery, cell) else continue
      sentences = remark.split('.').map(sentence => sentence.trim())
      expect sentences.filter(sentence => not comes_true(sentence, mystery, cell)) == []
    }
  }
}
