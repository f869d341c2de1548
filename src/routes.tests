// Finds her ways about tomorrow, and follows hints off the screen. This search is kept apart from
// the solver's, which it checks.
import ./app { App }
import ./attempt { Attempt }
import ./grid { Cell }
import ./keyboard { keys_of }
import ./screen { press }
import ./walk { Mark, Move, Pose }

// A way to do something in a cell, without leaving a mark or taking anything before the last move.
pub data Route { moves: List<Move>, goal: Cell, mark: Mark? }

pub fn all_routes(attempt: Attempt) -> List<Route> {
  start = attempt.pose()
  var routes = List<Route>(), reached = Set.of([start.at])
  var pending: List<(Cell, List<Move>)> = [(start.at, [])]
  while pending.pop() is some((at, route)) {
    for move in walk.all_moves {
      pose = Pose { ..start, at }
      :done(step) = walk.step_from(attempt.mystery.hotel, attempt.steps, pose, move) else continue
      if step.mark is not none or Pose { ..step.pose, at } != pose {
        routes.push(Route { moves: route + [move], goal: move.target(at), mark: step.mark })
      } else if not reached.has(step.pose.at) {
        reached.add(step.pose.at)
        pending.push((step.pose.at, route + [move]))
      }
    }
  }

  routes
}

pub fn routes_to(attempt: Attempt, goal: Cell) -> List<List<Move>> {
  all_routes(attempt).filter(route => route.goal == goal).map(route => route.moves)
}

fn words_for(move: Move) -> Text {
  match move {
    :go(direction) => "heading {direction}"
    :bolt(side) => "from its {grid.opposite(side)} side"
    :kick_off => "kick off the boots"
  }
}

pub fn follow_hint(edit app: App) {
  screen = press(edit app, "i")
  words = screen.story()
  expect words.contains("It can all still come true") and not screen.is_cut_off()

  routes = routes_to(app.attempt, screen.hinted_cell(app.attempt.pose().at))
    .filter(route => words.contains(words_for(route[route.size - 1])))
  expect routes.size == 1

  step_count = app.attempt.steps.size
  _ = press(edit app, keys_of(routes[0]))
  expect app.attempt.steps.size == step_count + routes[0].size
}

pub fn follow_hints(edit app: App) {
  while not app.attempt.is_won() { follow_hint(edit app) }
}
