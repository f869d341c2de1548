// The games that tests begin from, and the keys that lead through them.
import ./app { App }
import ./screen { press }

// A case that has just been opened, after these keys.
pub fn game_after(number: Int, keys: Str) -> App {
  var app = App(number)
  _ = press(edit app, keys)
  app
}

// Case 1 at dawn, with every trace found.
pub fn first_morning() -> App { game_after(1, "s3 d13 w2 s5 a12 Enter") }

// Case 1, with two of its nine prints made.
pub fn two_prints_in() -> App {
  var app = App(1)
  expect press(edit app, "Enter s3 d10").contains("Footprints      2/9")
  app
}

pub const first_solution = "s3 d13 w2 s5 a12 w6 d3 b d2 w d2 s d2 s3"

// This solves case 4. She leaves the study by its window while the thief stands in the corridor.
pub const around_the_thief =
  "d2 s6 a3 w6 a5 s3 a2 d s3 d5 s3 a7 d3 s d4 w4 d5 w2 a w4 d7 s a2 w a15 b w a s a s a2 s6 d5 s d4"

// Case 5 after these keys, which begin tomorrow.
pub fn strangers_boots(keys: Str) -> App { game_after(5, "Enter {keys}") }

pub const into_the_boots = "d8 w s5 a10 s3 a8"
pub const past_the_dog = "{into_the_boots} d6 w4 d2 w3 a6"
pub const strangers_solution = "{past_the_dog} b a w a2 s x a2 s3 d"
