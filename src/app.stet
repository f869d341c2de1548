// A game in progress, and what each of the player's commands does to it.
import ./attempt { Attempt, Refusal }
import ./casebook { Case, Number }
import ./grid { Direction }
import ./hotel { Sign }
import ./solver { Hint }
import ./survey { Survey }
import ./walk { Mark, Move }

pub type Day = today | tomorrow

// What the last command led to, which the screen puts into words.
pub type News = new_day | stepped | refused(Refusal) | rewound | hint(Hint)

pub type App {
  pub readonly number: Number,
  pub readonly title: Text,
  pub readonly briefing: Text,
  pub readonly signs: List<Sign>,
  pub readonly survey: Survey,
  pub readonly attempt: Attempt,
  pub readonly day: Day = :today,
  pub readonly news: News = :new_day,
  // The hidden walk so far, while it's being shown after a win.
  pub readonly replay: Attempt? = none,
}

pub fn App.new(number: Number) -> App {
  Case { title, briefing, signs, mystery } = casebook.open(number)
  App { number, title, briefing, signs, survey: Survey(mystery.hotel), attempt: Attempt(mystery) }
}

// After the largest number comes the first again.
pub fn App.next_case(edit self) { self = App(@number.checked_add(1) else 1) }

// Tomorrow's walk is kept while she goes back for another look at today.
pub fn App.switch_day(edit self) {
  claim @attempt == old @attempt

  @day = if @day == :today { :tomorrow } else { :today }
  @news = :new_day
}

pub fn App.go(edit self, direction: Direction) {
  claim if old @day == :today { @attempt == old @attempt }

  match @day {
    :today => {
      @survey.go(@attempt.mystery, direction)
      @news = :stepped
    }
    :tomorrow => @make(:go(direction))
  }
}

// The mark that the last command would have left, if it was refused for that.
pub fn App.contradiction(self) -> Mark? {
  if @news is :refused(:unforeseen(mark)) { mark } else { none }
}

// Bolts the door that she's next to.
pub fn App.bolt(edit self) {
  at = @attempt.pose().at
  match Direction.all.first_where(side => @attempt.mystery.hotel.tile(at.toward(side)) == :door) {
    some(side) => @make(:bolt(side))
    none => @news = :refused(:blocked(:no_door))
  }
}

fn App.make(edit self, move: Move) {
  if @attempt.is_won() { return }
  @news = if @attempt.advance(move) is some(refusal) { :refused(refusal) } else { :stepped }
  @survey.look_from(@attempt.mystery.hotel, @attempt.pose().at)
}

// If the last hint said that the case is lost, this goes back to where it wasn't.
pub fn App.ask_for_hint(edit self) {
  if @news is :hint(:go_back_to(count)) {
    @rewind_to(count)
  } else if not @attempt.is_won() {
    @news = :hint(solver.hint(@attempt))
  }
}

pub fn App.undo(edit self) {
  claim @attempt.mystery == old @attempt.mystery
  claim @attempt.steps == (old @attempt.steps)[..max(old @attempt.steps.size - 1, 0)]

  if Size.of(@attempt.steps.size - 1) is some(count) { @rewind_to(count) }
}

pub fn App.restart(edit self) { @rewind_to(0) }

fn App.rewind_to(edit self, count: Size) {
  @attempt.rewind_to(count)
  @news = :rewound
}

pub fn App.start_replay(edit self) {
  if @attempt.is_won() { @replay = Attempt(@attempt.mystery) }
}

pub fn App.is_replaying(self) -> Bool { @replay is some(replay) and not replay.is_won() }

pub fn App.advance_replay(edit self) {
  if edit @replay is some(replay)
      and replay.mystery.hidden_walk.get(replay.steps.size) is some(step) {
    if replay.advance(step.move) is not none { panic("the hidden walk is never refused") }
  }
}

// The walk that's on the screen tomorrow.
pub fn App.shown(self) -> read Attempt {
  if @replay is some(replay) { replay } else { @attempt }
}
