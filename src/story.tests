import ./games { first_morning }
import ./helpers
import ./screen { press, screen_of, smallest_size }

const task = "Recover the necklace, and leave every trace that you found, and no other."
const warning = "The traces that you missed bind you too."

test "tomorrow starts from her bed, and warns of traces that she missed" {
  var app = App(1)
  expect press(edit app, "s3 d s3 a3 Enter").contains("missed")
  expect app.day == :tomorrow and app.attempt.pose().at == app.attempt.mystery.hotel.start
}

test "coming back from today, she isn't told that her broken vase is whole" {
  var app = first_morning()
  expect not press(edit app, "s3 d13 w2 s2 Enter Enter").contains("whole again")
}

test "a narrow screen has the morning's task and its warning, and a full one has all of it" {
  var app = App(1)
  told = press(edit app, "Enter", smallest_size).story()
  expect told.contains(task) and told.contains(warning)

  full = screen_of(app).story()
  expect full.contains(task) and full.contains(warning)
  expect full.contains("Fresh snow, and everything is whole again.")
  expect full.contains("Carpets and swept paths hold no prints.")
}

test "once she has found every trace, a narrow morning has the task and no warning" {
  var app = App(1)
  told = press(edit app, "s3 d13 w s5 a12 Enter", smallest_size).story()
  expect told.contains(task) and not told.contains("The traces")
}

test "from 40 by 16 up, the morning has its whole task, and its whole warning just when it's due" {
  set_time_limit(120s)
  var app = App(each(1, 5, 6))

  // She goes to bed at once, after half of the hotel or after all of it.
  tour = helpers.tour(app.attempt.mystery)
  for direction in tour[..tour.size * each(0..=2) / 2] { app.go(direction) }
  is_due = app.attempt.mystery.traces.any(mark => not app.survey.seen.has(mark.at))
  _ = press(edit app, "Enter")

  for rows in [16, 24] {
    for columns in 40..=80 {
      told = screen_of(app, (columns, rows)).story()
      expect told.contains(task)
      expect if is_due { told.contains(warning) } else { not told.contains("The traces") }
    }
  }
}
