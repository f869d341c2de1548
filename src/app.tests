// These call the commands directly, as a key that's bound later might.
import ./helpers { play }
import ./mystery { Mystery }
import ./screen { screen_of }
import ./walk

fn first_case_after(notation: Str) -> App {
  var app = App(1)
  app.switch_day()
  for move in walk.parse_moves(notation) { play(edit app, move) }

  app
}

// The commands that can change a walk.
type Command = move(Move) | undo | restart | hint

fn App.obey(edit self, command: Command) {
  match command {
    :move(move) => play(edit self, move)
    :undo => @undo()
    :restart => @restart()
    :hint => @ask_for_hint()
  }
}

fn every_command() -> List<Command> {
  walk.all_moves.map(move => Command.move(move)) + [Command.undo, :restart, :hint]
}

const up_to_the_bolt = "s3 e13 n2 s5 w12 n6 e3"

test "no command changes the walk today" {
  var app = first_case_after(up_to_the_bolt)
  app.switch_day()
  app.obey(each(every_command()))
  expect app.attempt == first_case_after(up_to_the_bolt).attempt and app.news is :new_day | :stepped
}

test "no command changes a solved case" {
  solved = first_case_after("{up_to_the_bolt} bolt-w e2 n e2 s e2 s3")
  var app = copy solved
  app.obey(each(every_command()))
  expect solved.attempt.is_won() and app == solved
}

test "Enter's command to go on needs a solved case" {
  var app = first_case_after("e")
  app.leave_solved_case()
  expect app == first_case_after("e")
}

test "with no door beside her, she's told so" {
  expect first_case_after("bolt-n").news == :refused(:blocked(:no_door))
}

test "the hidden walk wins after a false start, and half of it doesn't" {
  var app = App(each(1..=7))
  app.switch_day()
  app.go(:south)
  app.switch_day()
  solution = app.attempt.mystery.hidden_walk
  expect wins_by_commands(app, solution)
    and not wins_by_commands(app, solution[..solution.size / 2])
}

// Each leaves the traces of its case in another order. The first swaps the two prints of a cell.
const other_walks: List<(Number, Text)> = [
  (1, "e4 n e3 s e2 s3 w e5 n2 s5 w12 n6 e3 bolt-w e2"),
  (3, "e3 n e2 s e2 s5 w3 s3 e w n3 w16 n6 w e s3 e6 n2 e9 bolt-w e"),
  (5, "e8 n s5 w10 s3 w8 e6 n4 e2 n3 w6 n w2 s kick w e n e2 s bolt-e w n w2 s w2 s3 e"),
]

test "until the case is solved, only a hint depends on which walk left the traces" {
  set_time_limit(120s)
  (number, notation) = other_walks[each(0..other_walks.size)]
  var app = App(number)
  mystery = copy app.attempt.mystery
  other = Mystery(mystery.hotel, walk.parse_moves(notation))
  expect attempt.wins(mystery, other.hidden_walk) and other.traces != mystery.traces

  var twin = App { ..app, attempt: Attempt(other) }
  for direction in helpers.tour(mystery) {
    app.go(direction)
    twin.go(direction)
    expect screen_of(app) == screen_of(twin)
  }

  app.switch_day()
  twin.switch_day()
  for step in mystery.hidden_walk {
    for direction in Direction.all {
      var strayed = copy app, strayed_twin = copy twin
      strayed.go(direction)
      strayed_twin.go(direction)
      if not strayed.attempt.is_won() { expect screen_of(strayed) == screen_of(strayed_twin) }
    }

    play(edit app, step.move)
    play(edit twin, step.move)
  }
}
