import ./casebook

fn reasons_for(number: casebook.Number) -> List<Text> {
  mystery = casebook.open(number).mystery
  var attempt = Attempt(mystery)
  for step in mystery.hidden_walk { expect attempt.advance(step.move) is none }
  of(attempt)
}

test "each odd trace gets its reason, in the order of the walk" {
  expect reasons_for(3) == [
    "I walked backward to haul the ladder there.",
    "I broke the vase for the key inside it.",
    "I locked myself in to rob the box in peace.",
    "I left by the window, as the door was bolted.",
  ]
  expect reasons_for(4) == [
    "I broke a vase to draw the thief from his post.",
    "I wanted the diary for its combination.",
    "I took a window to keep clear of the thief.",
    "I went out of my way for the key.",
    "I broke another to get him out of my way.",
    "I locked myself in to rob the box in peace.",
    "I left by the window, as the door was bolted.",
  ]
}
