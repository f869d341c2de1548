// README.md's example runs as it's shown.
import ./app { App }
import ./screen { press }

const readme: [u8] = embed "../README.md"

test "the keys of the first case lead to its screen, and then solve it" {
  text = readme.utf8_lossy()
  (explore, stray, finish) = ("s3 d13 w s5 a12", "s3 d9 s", "d4 w2 s5 a12 w6 d3 b d2 w d2 s d2 s3")
  expect [explore, stray, finish].all(keys => text.contains("`{keys}`"))

  var app = App(1)
  expect press(edit app, explore).contains("You've found every trace.")
  expect text.contains("```\n{press(edit app, "Enter {stray}").text.trim_end()}\n```")
  expect press(edit app, finish).contains("Solved!")
}
