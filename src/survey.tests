import ./casebook
import ./helpers

fn after(notation: Str, number: casebook.Number = 1) -> Survey {
  mystery = casebook.open(number).mystery
  var survey = Survey(mystery.hotel)
  for move in walk.parse_moves(notation) {
    if move is :go(direction) { survey.go(mystery, direction) }
  }

  survey
}

test "she may cross any snow today" { expect after("s3 e s3 w9").at == Cell { x: 1, y: 9 } }

test "the locked door keeps her out, but she can see through its keyhole" {
  expect after("e9").at == Cell { x: 6, y: 3 }
  expect after("e9").seen.has(Cell { x: 10, y: 3 })
}

test "she can't see through a wall" { expect not after("").seen.has(Cell { x: 1, y: 3 }) }

test "she can walk over shards, but not through a whole vase" {
  expect after("s3 e13 n2 e9").at == Cell { x: 18, y: 4 }
}

test "a window lets her by today only if the ladder is at it" {
  expect after("s3 e9 n3 w9").at == Cell { x: 13, y: 3 }  // This one was left open.
  expect after("s5 w12 n9", 3).at == Cell { x: 5, y: 2 }
}

test "every trace can be found" {
  mystery = casebook.blue_vase().mystery
  expect after("").found(mystery.traces).size == 1
  expect helpers.survey_everything(mystery).found(mystery.traces) == mystery.traces
}
