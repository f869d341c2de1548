import random { Rng }
import ./casebook
import ./grid { Direction }
import ./helpers { after }
import ./hotel

test "following its choices wins every written case" {
  var attempt = Attempt(casebook.open(each(1..=casebook.written_count)).mystery)
  var solver = Solver {}
  while solver.good_choice(edit attempt) is some(choice) { follow(edit attempt, choice) }
  expect attempt.is_won()
}

test "a hint points at the next print, door or strongbox" {
  mystery = casebook.blue_vase().mystery
  expect hint(after(mystery, "")) == :head_for(Cell { x: 13, y: 6 }, :go(:east))
  expect hint(after(mystery, "s3 e13 n2 s5 w12")) == :head_for(Cell { x: 7, y: 3 }, :bolt(:west))
  expect hint(after(mystery, "s3 e13 n2 s5 w12 n6 e3 bolt-w"))
    == :head_for(Cell { x: 10, y: 3 }, :go(:east))
}

test "a hint points to where the boots come off" {
  mystery = Mystery(hotel.parse("b@gkD B"), walk.parse_moves("w e5 bolt-w kick e"))
  expect hint(after(mystery, "w e5 bolt-w e")) == :head_for(Cell { x: 5, y: 0 }, :kick_off)
}

test "a hint finds the step that lost the case" {
  // She leaves the chapel without the key, and can't go back once she's on the snow.
  expect hint(after(casebook.blue_vase().mystery, "s3 e13 s3 w12")) == :go_back_to(23)
}

test "luck is measured, unless a case has too many positions" {
  // Her one real choice is whether to take the only print toward the suite before she has the key.
  expect odds_by_luck(Mystery(hotel.parse("k@: D B"), walk.parse_moves("w e5 bolt-w e")), 100)
    == 0.5
  expect odds_by_luck(casebook.blue_vase().mystery, 5) is none
}

fn every_move() -> List<Move> {
  Direction.all.flat_map(direction => [Move.go(direction), Move.bolt(direction)]) + [Move.kick_off]
}

// Tries every move from every position, one step at a time.
fn can_be_won(attempt: Attempt) -> Bool {
  var pending: List<Attempt> = [attempt], seen = Set<(Pose, List<Mark>)>()
  while pending.pop() is some(current) {
    if current.is_won() { return true }
    for move in every_move() {
      var next = copy current
      if next.advance(move) is none and not seen.has((next.pose(), next.owed())) {
        seen.add((next.pose(), next.owed()))
        pending.push(next)
      }
    }
  }

  false
}

const crowded = """
  ..######
  L.Wk#dV#
  =.###  #
  =@::  T#
  =.####D#
  =.W B  #
  =.W    #
  """

const crowded_walk = "w n2 e3 w2 s2 e4 n2 e s4 bolt-n w2 s w4 n3"

test "it agrees with a plain search on whether a case is lost" (kept: u8, strays: List<Move>) {
  mystery = Mystery(hotel.parse(crowded), walk.parse_moves(crowded_walk))
  var attempt = Attempt(mystery)
  for step in mystery.hidden_walk.first_items(kept % 40) { _ = attempt.advance(step.move) }
  for move in strays { _ = attempt.advance(move) }
  var solver = Solver {}
  expect (solver.odds(edit attempt) > 0.0) == can_be_won(attempt)
}

test "it agrees with a plain search after every turn off the hidden walk" {
  mystery = Mystery(hotel.parse(crowded), walk.parse_moves(crowded_walk))
  var attempt = Attempt(mystery), solver = Solver {}, verdicts = Set<Bool>()
  for step in mystery.hidden_walk {
    for choice in choices(attempt) {
      var strayed = copy attempt
      follow(edit strayed, choice)
      verdict = can_be_won(strayed)
      expect (solver.odds(edit strayed) > 0.0) == verdict
      verdicts.add(verdict)
    }

    expect attempt.advance(step.move) is none
  }

  expect verdicts.size == 2
}

// Checks the hint itself, and not only the odds behind it. Returns whether the case can be won.
fn check_hint(attempt: Attempt) -> Bool {
  var next = copy attempt
  match hint(attempt) {
    :head_for(cell, move) => {
      choice = choices(attempt).first_where(open => open.target == cell and open.step.move == move)
        else panic("a hint is one of the choices")
      follow(edit next, choice)
      expect can_be_won(next)
      true
    }
    :go_back_to(count) => {
      // It takes back the step that lost the case, and no more.
      next.rewind_to(count + 1)
      expect not can_be_won(next)
      next.rewind_to(count)
      expect can_be_won(next)
      false
    }
  }
}

// Checks the hints after each way to stray from the first `kept` steps of the hidden walk, and a
// step later. Returns the verdicts.
fn check_strays(mystery: Mystery, kept: Int) -> Set<Bool> {
  var attempt = Attempt(mystery), verdicts = Set<Bool>()
  for step in mystery.hidden_walk[..kept] { expect attempt.advance(step.move) is none }
  for choice in choices(attempt) {
    var strayed = copy attempt
    follow(edit strayed, choice)
    if choices(strayed).last() is some(further) { follow(edit strayed, further) }
    if not strayed.is_won() { verdicts.add(check_hint(strayed)) }
  }

  verdicts
}

test "hints agree with a plain search in real cases" {
  set_time_limit(120s)
  mystery = casebook.open(each(1, 2, 3, 4, 5, 6, 7, 9, 14)).mystery
  var verdicts = Set<Bool>()
  for kept in 0..mystery.hidden_walk.size by 7 { verdicts.add_all(check_strays(mystery, kept)) }
  expect verdicts.size == 2
}

// Each `?` becomes a tile at random, so walks here do things that the plotter's never would, such
// as opening a window with the ladder in hand, or bolting a second door.
const sketch = """
  =W B#?=??
  .#  ##W#?
  ?##D##d#?
  ???T?+???
  ?@k?LW=??
  ?V???#???
  """

// The same, with the boots at hand and the dog by the suite.
const sketch_with_boots = """
  =W B#?=??
  .#  ##W#?
  ?##D##d#?
  ???g?+???
  b@k?LW=??
  ?V?T?#???
  """

// Wanders a little, and then takes the fewest steps to the necklace, if she still can.
fn random_mystery(edit rng: Rng, outline: Str) -> Mystery? {
  tiles = "......:::=== V"
  plan =
    outline.bytes.map(symbol => if symbol == '?' { tiles[rng.below(tiles.size)] } else { symbol })
  site = hotel.parse(plan.utf8_lossy())
  moves = every_move()

  var wander = List<Step>()
  for _ in 0..rng.below(30) {
    if walk.next_step(site, wander, moves[rng.below(moves.size)]) is :done(step) {
      wander.push(step)
    }
  }

  var pending = Deque<List<Step>>(), seen = Set<(Pose, Bool)>()
  pending.push_back(wander)
  while pending.pop_front() is some(steps) {
    if walk.pose_after(site, steps).has_necklace {
      return Mystery(site, steps.map(step => step.move))
    }

    for move in moves {
      :done(step) = walk.next_step(site, steps, move) else continue
      position = (step.pose, walk.is_marked(steps + [step], site.suite_door))
      if not seen.has(position) {
        seen.add(position)
        pending.push_back(steps + [step])
      }
    }
  }

  none
}

test "hints agree with a plain search in random hotels" (seed: Int) {
  set_time_limit(120s)
  var rng = random.new(seed)
  mystery = random_mystery(edit rng, each(sketch, sketch_with_boots)) else return
  _ = check_strays(mystery, rng.below(mystery.hidden_walk.size))
}

test "most random hotels have a case, and both verdicts come up" {
  set_time_limit(120s)
  var rng = random.new(1), case_count = 0, verdicts = Set<Bool>()
  outline = each(sketch, sketch_with_boots)
  for _ in 0..10 {
    mystery = random_mystery(edit rng, outline) else continue
    case_count += 1
    verdicts.add_all(check_strays(mystery, 0))
  }

  expect case_count >= 5 and verdicts.size == 2
}
