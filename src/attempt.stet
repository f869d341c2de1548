// The player's own walk through tomorrow, which may leave only the marks that were foreseen.
import ./mystery { Mystery }
import ./walk {
  Mark, Move, Obstacle, Pose, Step, is_legal, next_step, recovers_necklace, times_made,
}

pub type Attempt { pub readonly mystery: Mystery, pub readonly steps: List<Step> }
  // The walk so far is legal, and has left no mark more often than the hidden walk does.
  claim is_legal(@mystery.hotel, @steps)
  claim every mark: Mark {
    times_made(@steps, mark) <= times_made(@mystery.hidden_walk, mark)
  }

pub type Refusal = blocked(Obstacle) | unforeseen(Mark)

// The spec's winning condition.
pub spec fn is_solution(mystery: Mystery, steps: [Step]) -> Bool {
  is_legal(mystery.hotel, steps) and recovers_necklace(steps) and every mark: Mark {
    times_made(steps, mark) == times_made(mystery.hidden_walk, mark)
  }
}

pub fn Attempt.new(take mystery: Mystery) -> Attempt { Attempt { mystery, steps: [] } }

pub fn Attempt.pose(self) -> Pose { walk.pose_after(@mystery.hotel, @steps) }

// How many more times this mark has to be left.
pub fn Attempt.times_owed(self, mark: Mark) -> Int {
  claim result == times_made(@mystery.hidden_walk, mark) - times_made(@steps, mark)

  @mystery.traces.count(each => each == mark) - @steps.count(step => step.mark == some(mark))
}

// The traces that she has yet to leave.
pub fn Attempt.owed(self) -> List<Mark> {
  claim every mark: Mark {
    result.count(each => each == mark)
      == times_made(@mystery.hidden_walk, mark) - times_made(@steps, mark)
  }

  var owed = copy @mystery.traces
  made = walk.marks_of(@steps)
  for at, mark in made {
    invariant every other: Mark {
      owed.count(each => each == other)
        == @mystery.traces.count(each => each == other) - made[..at].count(each => each == other)
    }

    _ = owed.remove(owed.find(mark) else panic("every mark that's left was foreseen"))
  }

  owed
}

pub fn Attempt.is_won(self) -> Bool {
  claim result == is_solution(@mystery, @steps)

  @pose().has_necklace and @mystery.traces.all(mark => @times_owed(mark) == 0)
}

// Makes the move and returns none, or else says why it can't be made.
pub fn Attempt.advance(edit self, move: Move) -> Refusal? {
  claim @mystery == old @mystery
  claim if result is not none { @steps == old @steps }
  claim match next_step(@mystery.hotel, old @steps, move) {
    :blocked(obstacle) => result == some(:blocked(obstacle))
    :done(step) => {
      if step.mark is some(mark)
          and times_made(old @steps, mark) == times_made(@mystery.hidden_walk, mark) {
        result == some(:unforeseen(mark))
      } else {
        result is none and @steps == old @steps + [step]
      }
    }
  }

  match next_step(@mystery.hotel, @steps, move) {
    :blocked(obstacle) => :blocked(obstacle)
    :done(step) => {
      if step.mark is some(mark) and @times_owed(mark) == 0 { return :unforeseen(mark) }
      @steps.push(step)
      none
    }
  }
}

// Takes back all but the first `count` steps.
pub fn Attempt.rewind_to(edit self, count: Size) {
  require count <= @steps.size
  claim @mystery == old @mystery and @steps == (old @steps)[..count]

  @steps.truncate(count)
}

// Plays a whole walk a move at a time, and returns whether it wins. The game doesn't call this.
// It's here for its claim, which is about the rules alone and holds of any mystery. That of
// `app.wins_by_commands` is about the player's commands, and holds only of a playable one.
pub fn wins(mystery: Mystery, steps: [Step]) -> Bool {
  // No step of a solution is ever refused, whether or not it's the hidden one.
  claim if is_solution(mystery, steps) { result }

  var attempt = Attempt(mystery)
  for at, step in steps {
    invariant if is_solution(mystery, steps) { attempt.steps == steps[..at] }

    proof a_mark_is_owed_until_it_is_left(steps, at)
    if attempt.advance(step.move) is not none { return false }
  }

  attempt.is_won()
}

pub proof fn a_mark_is_owed_until_it_is_left(steps: [Step], at: Int) {
  require 0 <= at < steps.size
  claim steps[..at + 1] == steps[..at] + [steps[at]]
  claim if steps[at].mark is some(mark) { times_made(steps[..at], mark) < times_made(steps, mark) }
}

pub proof fn the_hidden_walk_wins(mystery: Mystery) { claim wins(mystery, mystery.hidden_walk) }
