import ./app { App }
import ./games { first_morning }
import ./hotel
import ./mystery { Mystery }
import ./screen { press }

test "an event lingers for a few steps, and she's told when she can bolt the door" {
  var app = first_morning()
  expect press(edit app, "s3 d13 w2 s2").contains("The vase goes over")
  expect press(edit app, "s3 a4").contains("Step onto each print")
  expect press(edit app, "a8 w6 d3").contains("This is the door")
}

test "she's told of x where it's owed, even before she has the boots" {
  var attempt = Attempt(Mystery(hotel.parse("b @kD B"), walk.parse_moves("w2 e kick e4 bolt-w e")))
  _ = attempt.advance(:go(:west))
  expect walking(attempt).contains("Once you're wearing them, press x")
  for move in walk.parse_moves("w e") { _ = attempt.advance(move) }
  expect walking(attempt).contains("When you're ready, press x")
  _ = attempt.advance(:kick_off)
  expect not walking(attempt).contains("press x")
}

test "the strongbox refuses her without its key" {
  var app = App(1)
  expect press(edit app, "Enter d4 b").story()
    == "You shoot the bolt. Nobody will disturb you now, and you can't leave this way. Walk into the strongbox to open it."
  expect press(edit app, "d2").story() == "The strongbox is locked, and you haven't found its key."
}

test "the strongbox refuses her while the door is unbolted" {
  var app = App(1)
  expect press(edit app, "Enter s3 d13 w2 s5 a12 w6 d5").story()
    == "Its hinges will shriek, and the thief will come running. Not while the door is unbolted."
}

test "the strongbox refuses her without the diary" {
  var app = App(4)
  expect press(edit app, "Enter a4 d13 s a2 w a5 s6 a4 s3 a7 d3 s d4 w4 d w6 a7 b a").story()
    == "The key turns, but there's a dial too. He must have written the number down."
}

test "she empties the strongbox, leaves by the window and can't climb back" {
  var app = App(1)
  screen = press(edit app, "Enter s3 d13 w2 s5 a12 w6 d3 b d2")
  expect screen.story()
    == "The lid shrieks open, and the necklace is yours! Now to leave the rest of the traces."
  at = app.attempt.pose().at
  expect screen.glyphs_at(at, at.toward(:east)) == "└┘"

  expect press(edit app, "d").story() == "The strongbox is empty now."
  expect press(edit app, "w d2 s d").story() == "You push the window open and climb onto the sill."
  expect press(edit app, "d a").story()
    == "The sill is too high to climb from outside without a ladder."
  expect press(edit app, "s3").story()
    == "Solved! You have the necklace, and every trace has come true. You left them in the very order that fate had in mind."
}

test "she hauls the ladder backward, and props it under its window" {
  var app = App(3)
  expect press(edit app, "Enter s5 d4 s3 d").story()
    == "The ladder is too heavy to carry, so you haul it, walking backward. Your prints now point the way you came."

  below = press(edit app, "a w3 a16 w3")
  expect below.story()
    == "You're walking backward with the ladder, so step onto each print against its arrow."
  at = app.attempt.pose().at
  expect below.glyphs_at(at, at.toward(:north)) == "╞!"
    and below.notebook().contains("Ladder up 0/1")

  above = press(edit app, "w")
  expect above.story()
    == "You prop the ladder under the window and climb up. You can face forward again."
  expect above.notebook().contains("Ladder up 1/1")
}
