// The thief's boots and his dog, as the player meets them in case 5.
import ./app { App }
import ./games { into_the_boots, past_the_dog, strangers_boots }
import ./screen { press, screen_of }

test "the stranger's trail is hers" {
  var app = strangers_boots("{past_the_dog} b a w a2 s x a2 s3")
  screen = screen_of(app)
  expect screen.contains("Footprints    13/14") and screen.contains("Bootprints      5/5 ✓")
  for trace in ["Broken vase", "Locked door", "Open window", "Boots off"] {
    expect screen.contains("{trace.pad_end(16)}1/1 ✓")
  }

  expect press(edit app, "d").summing_up() == [
    "I broke the vase for the key inside it.",
    "I wore the thief's boots to get past his dog.",
    "I locked myself in to rob the box in peace.",
    "I left by the window, as the door was bolted.",
  ]
  expect app.attempt.steps == app.attempt.mystery.hidden_walk
}

test "she steps over the dog today, and it blocks her tomorrow" {
  var app = App(5)
  expect press(edit app, "a6").contains("╪╪@ Dg")

  screen = press(edit app, "Enter a5")
  expect screen.contains("Dg@") and screen.contains("The dog growls")
  expect not screen.contains("Contradiction!") and app.attempt.steps.size == 4
  expect press(edit app, "x") == screen
}

test "the boots can't be kicked off on snow, nor where they weren't found" {
  var app = strangers_boots("{into_the_boots} d6 w")
  before = copy app.attempt
  expect not press(edit app, "x").contains("Contradiction!") and app.attempt == before

  screen = press(edit app, "w3 x")
  expect screen.contains("Contradiction!") and screen.contains("You found no boots here")
  expect screen.contains("░░@✗░░") and screen.contains("░░▙▙░░")
  expect app.attempt.pose().boots == :worn
}

test "kicking off the boots on the dog doesn't get her past it without them" {
  var app = strangers_boots("{into_the_boots} d6 w4 d2 w3 a3")
  expect press(edit app, "x").contains("Contradiction!") and app.attempt.pose().boots == :worn
}

test "she's told of x where it's owed, and a hint and undo know of it" {
  var app = strangers_boots("{past_the_dog} b a w a2 s")
  screen = screen_of(app)
  expect app.attempt.pose().has_necklace and screen.story().contains("press x to kick them off")
  expect screen.contains("@!") and screen.contains("x kick off") and screen.contains("q quit")

  before = copy app.attempt
  expect press(edit app, "a").contains("You can't climb") and app.attempt == before

  hinted = press(edit app, "i")
  expect hinted.hinted_cell(before.pose().at) == before.pose().at
  expect hinted.story().contains("press x to kick off the boots")

  expect press(edit app, "x").contains("Boots off       1/1 ✓")
  expect press(edit app, "u").contains("Boots off       0/1") and app.attempt == before
}

test "once the boots are off, they stay off, and the dog blocks her" {
  var app = strangers_boots("{past_the_dog} w a2 s x w d2 s d3")
  expect screen_of(app).contains("The dog growls")

  screen = press(edit app, "a2 w a2 s a d w d2 s b a w a2 s a2 s3 d")
  expect screen.summing_up()[2] == "I took a window because I'd found it open."
}
