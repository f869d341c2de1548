// Searches every way to finish an attempt.
import ./attempt { Attempt }
import ./grid { Cell }
import ./mystery { Mystery }
import ./walk { Mark, Move, Pose, Step }

// A way to the next step that matters, which is one that leaves a mark or picks something up.
data Choice { approach: List<Move>, step: Step, target: Cell }

// What it has worked out holds for every attempt at one case, and for no other case.
type Solver { known: Map<(Pose, List<Mark>), F64> = Map(), max_positions: Size? = none }

data TooManyPositions {}

fn choices(attempt: Attempt) -> List<Choice> {
  start = attempt.pose()

  // These are worked out once, so that a long walk doesn't slow every step of the search.
  owed = attempt.owed()
  past = attempt.steps.filter(step => step.mark is not none)

  var found = List<Choice>(), reached = Set.of([start.at])
  var pending = Deque<(Cell, List<Move>)>()
  pending.push_back((start.at, []))

  while pending.pop_front() is some((at, approach)) {
    for move in walk.all_moves {
      outcome = walk.step_from(attempt.mystery.hotel, past, Pose { ..start, at }, move)
      :done(step) = outcome else continue
      if step.mark is some(mark) and not owed.has(mark) { continue }

      if step.mark is not none or step.pose.differs_beyond_place(start) {
        if not found.any(
          choice => choice.step.pose == step.pose and choice.step.mark == step.mark
        ) {
          found.push(Choice { approach, step, target: move.target(at) })
        }
      } else if not reached.has(step.pose.at) {
        reached.add(step.pose.at)
        pending.push_back((step.pose.at, approach + [move]))
      }
    }
  }

  found
}

// The chance of winning from here by choosing at random. It's 0 just if the attempt can't be won.
// Unless it fails, the attempt is put back as it was.
fn Solver.odds(edit self, edit attempt: Attempt) -> F64 {
  position = (attempt.pose(), attempt.owed())
  if position.0.has_necklace and position.1.is_empty() { return 1.0 }
  if @known.get(position) is some(odds) { return odds }

  open = choices(attempt)
  var odds = 0.0
  for choice in open { odds += @odds_after(edit attempt, choice) / F64(open.size) }
  @known[position] = odds
  if @max_positions is some(limit) and @known.size > limit { fail TooManyPositions {} }
  odds
}

fn Solver.odds_after(edit self, edit attempt: Attempt, choice: Choice) -> F64 {
  size = attempt.steps.size
  follow(edit attempt, choice)
  odds = @odds(edit attempt)
  attempt.rewind_to(size)
  odds
}

fn follow(edit attempt: Attempt, choice: Choice) {
  for move in choice.approach + [choice.step.move] {
    if attempt.advance(move) is not none { panic("a choice is made of moves that are allowed") }
  }
}

// Of the choices that can win, it prefers to pick something up, and then to leave the mark that the
// hidden walk leaves first, since that walk has reasons for its order.
fn Solver.good_choice(edit self, edit attempt: Attempt) -> Choice? {
  owed = attempt.owed()
  for choice in choices(attempt)
      .sorted_by(open => owed.find_where(mark => mark == open.step.mark) else -1) {
    if @odds_after(edit attempt, choice) > 0.0 { return choice }
  }

  none
}

// The chance of solving a case by choosing at random, or none if it has more positions than that.
pub fn odds_by_luck(mystery: Mystery, max_positions: Size) -> F64? {
  var solver = Solver { max_positions }, attempt = Attempt(mystery)
  solver.odds(edit attempt) catch TooManyPositions(_) { none }
}

pub type Hint =
  // The next thing to do is in this cell, by this move. The cell alone isn't enough, since it may
  // hold two prints, of which only one can come first.
  | head_for(Cell, Move)
  // The attempt can't be won, but could be after this many of its steps.
  | go_back_to(Size)

pub fn hint(take attempt: Attempt) -> Hint {
  require not attempt.is_won()
  claim if result is :go_back_to(count) { count < old attempt.steps.size }

  search_for_hint(edit attempt) catch TooManyPositions(_) { panic("a hint's search has no limit") }
}

fn search_for_hint(edit attempt: Attempt) -> Hint {
  step_count = attempt.steps.size
  var solver = Solver {}
  if solver.good_choice(edit attempt) is some(choice) {
    return :head_for(choice.target, choice.step.move)
  }

  for count in reverse 0..step_count {
    attempt.rewind_to(count)
    if solver.odds(edit attempt) > 0.0 { return :go_back_to(count) }
  }

  panic("every case can be won from dawn")
}
