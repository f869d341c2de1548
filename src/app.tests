// These call the commands directly, as a key that's bound later might.
import ./walk

type Command = go(Direction) | bolt | undo | restart | hint

fn App.obey(edit self, command: Command) {
  match command {
    :go(direction) => @go(direction)
    :bolt => @bolt()
    :undo => @undo()
    :restart => @restart()
    :hint => @ask_for_hint()
  }
}

fn after(notation: Str) -> App {
  var app = App(1)
  app.switch_day()
  for move in walk.parse_moves(notation) {
    app.obey(if move is :go(direction) { :go(direction) } else { :bolt })
  }

  app
}

const up_to_the_bolt = "s3 e13 n2 s5 w12 n6 e3"

test "no command changes the walk today" {
  var app = after(up_to_the_bolt)
  app.switch_day()
  app.obey(each(Command.go(:east), :bolt, :undo, :restart, :hint))
  expect app.attempt == after(up_to_the_bolt).attempt and app.news is :new_day | :stepped
}

test "no command changes a solved case" {
  solved = after("{up_to_the_bolt} bolt-w e2 n e2 s e2 s3")
  var app = copy solved
  app.obey(each(Command.go(:west), :bolt, :undo, :restart, :hint))
  expect solved.attempt.is_won() and app == solved
}

test "an unsolved case can't be left for the next" {
  var app = after("e")
  app.next_case()
  expect app == after("e")
}

test "with no door beside her, she's told so" {
  expect after("bolt-n").news == :refused(:blocked(:no_door))
}

test "the hidden walk wins after a false start, and half of it doesn't" {
  var app = App(each(1..=6))
  app.switch_day()
  app.go(:south)
  app.switch_day()
  solution = app.attempt.mystery.hidden_walk
  expect is_won_by(app, solution) and not is_won_by(app, solution[..solution.size / 2])
}
