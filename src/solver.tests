import ./casebook
import ./hotel

fn after(mystery: Mystery, notation: Str) -> Attempt {
  var attempt = Attempt(mystery)
  for move in walk.parse_moves(notation) { expect attempt.advance(move) is none }
  attempt
}

test "following its choices wins every written case" {
  var attempt = Attempt(casebook.open(each(1..=casebook.written_count)).mystery)
  var solver = Solver {}
  while solver.good_choice(edit attempt) is some(choice) { follow(edit attempt, choice) }
  expect attempt.is_won()
}

test "a hint points at the next print, door or strongbox" {
  mystery = casebook.blue_vase().mystery
  expect hint(after(mystery, "")) == :head_for(Cell { x: 13, y: 6 }, :go(:east))
  expect hint(after(mystery, "s3 e13 n2 s5 w12")) == :head_for(Cell { x: 7, y: 3 }, :bolt(:west))
  expect hint(after(mystery, "s3 e13 n2 s5 w12 n6 e3 bolt-w"))
    == :head_for(Cell { x: 10, y: 3 }, :go(:east))
}

test "a hint finds the step that lost the case" {
  // She leaves the chapel without the key, and can't go back once she's on the snow.
  expect hint(after(casebook.blue_vase().mystery, "s3 e13 s3 w12")) == :go_back_to(23)
}

test "luck is measured, unless a case has too many positions" {
  // Her one real choice is whether to take the only print toward the suite before she has the key.
  expect odds_by_luck(Mystery(hotel.parse("k@: D B"), walk.parse_moves("w e5 bolt-w e")), 100)
    == 0.5
  expect odds_by_luck(casebook.blue_vase().mystery, 5) is none
}

// Tries every move from every position, one step at a time.
fn can_be_won(attempt: Attempt) -> Bool {
  var pending: List<Attempt> = [attempt], seen = Set<(Pose, List<Mark>)>()
  while pending.pop() is some(current) {
    if current.is_won() { return true }
    for direction in Direction.all {
      for move in [Move.go(direction), Move.bolt(direction)] {
        var next = copy current
        if next.advance(move) is none and not seen.has((next.pose(), next.owed())) {
          seen.add((next.pose(), next.owed()))
          pending.push(next)
        }
      }
    }
  }

  false
}

const crowded = """
  ..######
  L.Wk#dV#
  =.###  #
  =@::  T#
  =.####D#
  =.W B  #
  =.W    #
  """

const crowded_walk = "w n2 e3 w2 s2 e4 n2 e s4 bolt-n w2 s w4 n3"

test "it agrees with a plain search on whether a case is lost" (kept: u8, strays: List<Move>) {
  mystery = Mystery(hotel.parse(crowded), walk.parse_moves(crowded_walk))
  var attempt = Attempt(mystery)
  for step in mystery.hidden_walk.first_items(kept % 40) { _ = attempt.advance(step.move) }
  for move in strays { _ = attempt.advance(move) }
  var solver = Solver {}
  expect (solver.odds(edit attempt) > 0.0) == can_be_won(attempt)
}

test "it agrees with a plain search after every turn off the hidden walk" {
  mystery = Mystery(hotel.parse(crowded), walk.parse_moves(crowded_walk))
  var attempt = Attempt(mystery), solver = Solver {}, verdicts = Set<Bool>()
  for step in mystery.hidden_walk {
    for choice in choices(attempt) {
      var strayed = copy attempt
      follow(edit strayed, choice)
      verdict = can_be_won(strayed)
      expect (solver.odds(edit strayed) > 0.0) == verdict
      verdicts.add(verdict)
    }

    expect attempt.advance(step.move) is none
  }

  expect verdicts.size == 2
}
