// A game in progress, and what each of the player's commands does to it.
import ./attempt { Attempt, Refusal, is_solution }
import ./casebook { Case, Number }
import ./grid { Direction }
import ./hotel { Sign }
import ./playable { is_playable }
import ./solver { Hint }
import ./survey { Survey }
import ./walk { Mark, Move, Step, next_step, times_made }

pub type Day = today | tomorrow

// What the last command led to, which the screen puts into words.
pub type News = new_day | stepped | refused(Refusal) | rewound | resumed | hint(Hint)

// What she's being asked to confirm.
pub type Question = quit | skip_to(Number)

pub type Skip = forward | back

pub type App {
  pub readonly number: Number,
  pub readonly title: Text,
  pub readonly briefing: Text,
  pub readonly signs: List<Sign>,
  pub readonly survey: Survey,
  pub readonly attempt: Attempt,
  pub readonly day: Day = :today,
  pub readonly news: News = :new_day,
  // The walk that a restart threw away, for as long as undo can bring it back.
  pub readonly set_aside: Attempt? = none,
  // Whether she has moved in this case, on either day, even if that was taken back.
  pub readonly has_moved: Bool = false,
  // The question is kept apart from the news, which shows again once it's dismissed.
  pub readonly question: Question? = none,
  // The hidden walk so far, while it's being shown after a win.
  pub readonly replay: Attempt? = none,
}
  claim is_playable(@attempt.mystery)

  // No command changes tomorrow's walk today, or once the case is solved.
  claim every pub method except [leave_solved_case, skip, confirm_skip] {
    @number == old @number
      and @attempt.mystery == old @attempt.mystery
      and (is_under_way(old self) or @attempt == old @attempt)
  }

  // A walk is set aside only until she takes a new step, and it's an unfinished walk of this case.
  claim if @set_aside is some(earlier) {
    @attempt.steps.is_empty()
      and not earlier.steps.is_empty()
      and earlier.mystery == @attempt.mystery
      and not is_solved(earlier)
  }

  // Nothing but that step loses it.
  claim every pub method except [leave_solved_case, skip, confirm_skip, undo] {
    if old @set_aside is not none and @attempt.steps.is_empty() { @set_aside == old @set_aside }
  }

  // A change of place today or a step tomorrow is a move, nothing else is, and none is forgotten.
  claim every pub method except [leave_solved_case, skip, confirm_skip] {
    @has_moved
      == (old @has_moved
        or @survey.at != old @survey.at
        or @attempt.steps.size > old @attempt.steps.size)
  }

  // Until she has moved, there's no walk to lose.
  claim @has_moved or (@attempt.steps.is_empty() and @set_aside is none)

  // The hidden walk stays hidden until the case is solved.
  claim if @replay is not none { is_solved(@attempt) }

  // A contradiction is never shown today, nor for a mark that she still has to leave.
  claim if @news is :refused(:unforeseen(mark)) {
    @day == :tomorrow
      and times_made(@attempt.steps, mark) == times_made(@attempt.mystery.hidden_walk, mark)
  }

  // A hint's offer to go back is never stale.
  claim if @news is :hint(:go_back_to(count)) { count < @attempt.steps.size }

spec fn is_solved(attempt: Attempt) -> Bool { is_solution(attempt.mystery, attempt.steps) }

spec fn is_under_way(app: App) -> Bool { app.day == :tomorrow and not is_solved(app.attempt) }

// The move was added to the walk, or else the walk is as it was and the news says why.
spec fn has_tried(before: Attempt, move: Move, after: Attempt, news: News) -> Bool {
  match next_step(before.mystery.hotel, before.steps, move) {
    :blocked(obstacle) => after == before and news == :refused(:blocked(obstacle))
    :done(step) => {
      if step.mark is some(mark)
          and times_made(before.steps, mark) == times_made(before.mystery.hidden_walk, mark) {
        after == before and news == :refused(:unforeseen(mark))
      } else {
        after.steps == before.steps + [step] and news == :stepped
      }
    }
  }
}

pub fn App.new(number: Number) -> App {
  claim result.number == number and result.day == :today and result.attempt.steps.is_empty()
  claim not result.has_moved

  Case { title, briefing, signs, mystery } = casebook.open(number)
  App { number, title, briefing, signs, survey: Survey(mystery.hotel), attempt: Attempt(mystery) }
}

// After the largest number comes the first again, but nothing comes before the first.
fn neighbor(number: Number, skip: Skip) -> Number? {
  claim match skip {
    :forward => result is some(next)
      and next == if number == Int.max_value() { 1 } else { number + 1 }
    :back => if result is some(previous) { previous == number - 1 } else { number == 1 }
  }

  match skip {
    :forward => number.checked_add(1) else 1
    :back => Number.of(number - 1)
  }
}

// Goes on to the next case, as `skip` does, but only once this one is solved.
pub fn App.leave_solved_case(edit self) {
  claim if is_solved(old @attempt) {
    not @has_moved and @number == if old @number == Int.max_value() { 1 } else { old @number + 1 }
  } else {
    identical(self, old self)
  }

  if @attempt.is_won() { @skip(:forward) }
}

// Opens a neighboring case afresh, but asks first if that would lose her walk.
pub fn App.skip(edit self, skip: Skip) {
  claim if neighbor(old @number, skip) is some(number) {
    if has_unsolved_walk(old self) {
      identical(self, App { ..old self, question: some(:skip_to(number)) })
    } else {
      self == App(number)
    }
  } else {
    identical(self, old self)
  }

  // It never loses an unsolved walk, solves a case or shows a hidden walk.
  claim if has_unsolved_walk(old self) { @attempt == old @attempt and @set_aside == old @set_aside }
  claim identical(self, old self) or (not is_solved(@attempt) and @replay is none)

  number = neighbor(@number, skip) else return
  if @attempt.is_won() or (@attempt.steps.is_empty() and @set_aside is none) {
    self = App(number)
  } else {
    @question = :skip_to(number)
  }
}

spec fn has_unsolved_walk(app: App) -> Bool {
  not is_solved(app.attempt) and (not app.attempt.steps.is_empty() or app.set_aside is not none)
}

pub fn App.confirm_skip(edit self) {
  claim if old @question is some(:skip_to(number)) {
    self == App(number) and not is_solved(@attempt) and @replay is none
  } else {
    identical(self, old self)
  }

  if @question is some(:skip_to(number)) { self = App(number) }
}

fn App.can_change_walk(self) -> Bool {
  claim result == is_under_way(self)

  @day == :tomorrow and not @attempt.is_won()
}

// Tomorrow's walk is kept while she goes back for another look at today.
pub fn App.switch_day(edit self) {
  claim @attempt == old @attempt and @day != old @day

  @day = if @day == :today { :tomorrow } else { :today }
  @news = :new_day
}

pub fn App.go(edit self, direction: Direction) {
  claim if old @day == :today {
    hotel = @attempt.mystery.hotel
    ahead = (old @survey.at).toward(direction)
    if hotel.tile(ahead) is some(:carpet | :path | :snow | :dust) and ahead != hotel.thief {
      @survey.at == ahead
    }
  }

  claim if is_under_way(old self) { has_tried(old @attempt, :go(direction), @attempt, @news) }
  claim @day == old @day

  match @day {
    :today => {
      from = @survey.at
      @survey.go(@attempt.mystery, direction)
      if @survey.at != from { @has_moved = true }
      @news = :stepped
    }
    :tomorrow => @try_move(:go(direction))
  }
}

pub fn App.has_found_every_trace(self) -> Bool {
  @attempt.mystery.traces.all(mark => @survey.seen.has(mark.at))
}

// The mark that the last command would have left, if it was refused for that.
pub fn App.contradiction(self) -> Mark? {
  claim every mark: Mark { (result == mark) == (@news == :refused(:unforeseen(mark))) }

  if @news is :refused(:unforeseen(mark)) { mark } else { none }
}

// Bolts the door that she's next to.
pub fn App.bolt(edit self) {
  claim if is_under_way(old self) {
    has_tried(old @attempt, :bolt((old self).side_of_door()), @attempt, @news)
  }

  claim @day == old @day

  // Though she can't say which door, any bolt that she still owes from here is the one that's shot.
  claim every side: Direction {
    if is_under_way(old self) and owes_bolt(old @attempt, side) {
      has_tried(old @attempt, :bolt(side), @attempt, @news)
    }
  }

  @try_move(:bolt(@side_of_door()))
}

// If there's no door beside her, any side will do, since the move is then blocked.
fn App.side_of_door(self) -> Direction {
  claim every side: Direction {
    if has_door(@attempt, side) { has_door(@attempt, result) }
  }

  claim every side: Direction {
    if owes_bolt(@attempt, side) { result == side }
  } by {
    playable.a_foreseen_bolt_has_one_door(@attempt.mystery, @attempt.pose().at, side, result)
  }

  at = @attempt.pose().at
  Direction.all.first_where(side => @attempt.mystery.hotel.tile(at.toward(side)) == :door)
    else :north
}

spec fn has_door(attempt: Attempt, side: Direction) -> Bool {
  attempt.mystery.hotel.tile(attempt.pose().at.toward(side)) == :door
}

spec fn owes_bolt(attempt: Attempt, side: Direction) -> Bool {
  mark = Mark { at: attempt.pose().at.toward(side), kind: :bolt(side) }
  has_door(attempt, side)
    and times_made(attempt.steps, mark) < times_made(attempt.mystery.hidden_walk, mark)
}

pub fn App.kick_off(edit self) {
  claim if is_under_way(old self) { has_tried(old @attempt, :kick_off, @attempt, @news) }
  claim @day == old @day

  @try_move(:kick_off)
}

// Adds the move to tomorrow's walk, or else the news says why it was refused.
fn App.try_move(edit self, move: Move) {
  claim if is_under_way(old self) { has_tried(old @attempt, move, @attempt, @news) }

  if not @can_change_walk() { return }
  if @attempt.advance(move) is some(refusal) {
    @news = :refused(refusal)
  } else {
    @news = :stepped
    @set_aside = none
    @has_moved = true
  }

  @survey.look_from(@attempt.mystery.hotel, @attempt.pose().at)
}

// If the last hint said that the case is lost, this goes back to where it wasn't.
pub fn App.ask_for_hint(edit self) {
  claim if is_under_way(old self) {
    if old @news is :hint(:go_back_to(count)) {
      @attempt.steps == (old @attempt.steps)[..count] and @news == :rewound
    } else {
      @attempt == old @attempt and @news is :hint(_)
    }
  }

  if @news is :hint(:go_back_to(count)) {
    @rewind_to(count)
  } else if @can_change_walk() {
    @news = :hint(solver.hint(@attempt))
  }
}

pub fn App.undo(edit self) {
  claim if is_under_way(old self) {
    if old @set_aside is some(earlier) {
      @attempt == earlier and @news == :resumed
    } else {
      @attempt.steps == (old @attempt.steps)[..max(old @attempt.steps.size - 1, 0)]
    }
  } else {
    identical(self, old self)
  }

  if not @can_change_walk() { return }
  if @set_aside.take() is some(earlier) {
    @attempt = earlier
    @news = :resumed
  } else if Size.of(@attempt.steps.size - 1) is some(count) {
    @rewind_to(count)
  }
}

pub fn App.restart(edit self) {
  claim if is_under_way(old self) { @attempt.steps.is_empty() }
  claim if is_under_way(old self) and not old @attempt.steps.is_empty() {
    @set_aside == some(old @attempt)
  }

  claim @day == old @day

  if not @can_change_walk() { return }
  earlier = copy @attempt
  @rewind_to(0)
  if not earlier.steps.is_empty() { @set_aside = earlier }
}

fn App.rewind_to(edit self, count: Size) {
  if not @can_change_walk() { return }
  @attempt.rewind_to(count)
  @news = :rewound
}

// Returns true if the game can end at once, and otherwise asks her first.
pub fn App.request_quit(edit self) -> Bool {
  claim result == (is_solved(@attempt) or not @has_moved)
  claim identical(self, App { ..old self, question: if result { none } else { some(:quit) } })

  // It never ends unasked while she has an unsolved walk, even one that's set aside.
  claim if result {
    is_solved(@attempt) or (@attempt.steps.is_empty() and @set_aside is none)
  }

  @question = if @has_moved and not @attempt.is_won() { some(:quit) } else { none }
  @question is none
}

pub fn App.carry_on(edit self) {
  claim identical(self, App { ..old self, question: none })

  @question = none
}

pub fn App.toggle_replay(edit self) {
  // It goes back to her own walk, or else shows a solved case's hidden walk from dawn.
  claim if old @replay is none and is_solved(@attempt) {
    @replay is some(replay) and replay.mystery == @attempt.mystery and replay.steps.is_empty()
  } else {
    @replay is none
  }

  claim identical(self, App { ..old self, replay: @replay })

  @replay = if @replay is none and @attempt.is_won() { Attempt(@attempt.mystery) } else { none }
}

// It's still on the screen once its replay has come to the end.
pub fn App.shows_hidden_walk(self) -> Bool { @replay is not none }

pub fn App.is_replay_moving(self) -> Bool { @replay is some(replay) and not replay.is_won() }

pub fn App.advance_replay(edit self) {
  claim identical(self, App { ..old self, replay: @replay })
  claim (@replay is none) == (old @replay is none)

  if edit @replay is some(replay)
      and replay.mystery.hidden_walk.get(replay.steps.size) is some(step) {
    if replay.advance(step.move) is not none { panic("the hidden walk is never refused") }
  }
}

// The walk that's on the screen tomorrow.
pub fn App.shown(self) -> read Attempt {
  claim if not is_solved(@attempt) or @replay is none { result == @attempt }

  if @replay is some(replay) { replay } else { @attempt }
}

// Restarts tomorrow, plays a whole walk by the player's commands, and returns whether it wins.
// The game doesn't call this. It's here for its claim, which adds to that of `attempt.wins` that
// the commands can make every move, though the one for bolting doesn't say which door.
pub fn wins_by_commands(take app: App, steps: [Step]) -> Bool {
  // Whatever she has done so far, any solution can still be played, and wins.
  claim if is_solution(old app.attempt.mystery, steps) { result }

  spec mystery = app.attempt.mystery
  if app.day == :today { app.switch_day() }
  app.restart()
  for at, step in steps {
    invariant app.day == :tomorrow and app.attempt.mystery == mystery
    invariant if is_solution(mystery, steps) {
      is_solved(app.attempt) or app.attempt.steps == steps[..at]
    }

    proof attempt.a_mark_is_owed_until_it_is_left(steps, at)
    match step.move {
      :go(direction) => app.go(direction)
      :bolt(_) => app.bolt()
      :kick_off => app.kick_off()
    }
  }

  app.attempt.is_won()
}
