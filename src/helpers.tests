// Ways to play a case without a screen, and searches that are kept apart from the game's own.
import ./app { App }
import ./attempt { Attempt }
import ./grid { Cell, Direction }
import ./hotel { Hotel }
import ./mystery { Mystery }
import ./survey { Survey }
import ./walk { Mark, Move, Pose, Step }

// Gives the command that makes this move.
pub fn play(edit app: App, move: Move) {
  match move {
    :go(direction) => app.go(direction)
    :bolt(_) => app.bolt()
    :kick_off => app.kick_off()
  }
}

pub fn hidden_moves(mystery: Mystery) -> List<Move> { mystery.hidden_walk.map(step => step.move) }

// The attempt after these moves, none of which may be refused.
pub fn after(mystery: Mystery, notation: Str) -> Attempt {
  var attempt = Attempt(mystery)
  for move in walk.parse_moves(notation) { expect attempt.advance(move) is none }
  attempt
}

// The steps that take her everywhere that she can go today, and back.
pub fn tour(mystery: Mystery) -> List<Direction> {
  var survey = Survey(mystery.hotel), steps = List<Direction>()
  var visited = Set.of([survey.at]), way_back = List<Direction>()
  loop {
    from = survey.at
    for direction in Direction.all {
      if survey.at == from and not visited.has(from.toward(direction)) {
        survey.go(mystery, direction)
        if survey.at != from {
          steps.push(direction)
          way_back.push(grid.opposite(direction))
        }
      }
    }

    if survey.at == from {
      back = way_back.pop() else return steps
      survey.go(mystery, back)
      steps.push(back)
    }

    visited.add(survey.at)
  }
}

// Walks everywhere that she can today, and returns all that she sees.
pub fn survey_everything(mystery: Mystery) -> Survey {
  var survey = Survey(mystery.hotel)
  for direction in tour(mystery) { survey.go(mystery, direction) }
  survey
}

// Whether a legal walk gets the necklace with a crash fewer than the traces show, or without the
// hidden walk's ladder or boots. For each of those, it forbids that one thing and tries every step.
pub fn can_skip_a_twist(mystery: Mystery) -> Bool {
  crashes = mystery.traces.count(mark => mark.kind == :shards)
  can_rob(
    mystery.hotel,
    (_, lasting) => lasting.count(step => step.mark?.kind == :shards) < crashes,
  )
    or (mystery.traces.any(mark => mark.kind == :ladder)
      and can_rob(mystery.hotel, (pose, _) => pose.ladder != :placed))
    or (mystery.hidden_walk.any(step => step.pose.boots == :worn)
      and can_rob(mystery.hotel, (pose, _) => pose.boots == :stored))
}

pub fn can_rob(hotel: Hotel, is_allowed: fn(Pose, [Step]) -> Bool) -> Bool {
  var pending: List<(Pose, List<Step>)> = [(walk.pose_after(hotel, []), [])]
  var seen = Set<(Pose, List<Mark>)>()
  while pending.pop() is some((pose, past)) {
    doors = Direction.all.filter(side => pose.at.toward(side) == hotel.suite_door)
    for move in Direction.all.map(side => Move.go(side))
        + doors.map(side => Move.bolt(side))
        + [Move.kick_off] {
      :done(step) = walk.step_from(hotel, past, pose, move) else continue

      // Prints and boots that she has left make no difference to a later step.
      is_lasting = step.mark?.kind is some(:shards | :bolt(_) | :ladder | :open_window)
      lasting = if is_lasting { past + [step] } else { past }
      position = (step.pose, walk.marks_of(lasting))
      if seen.has(position) or not is_allowed(step.pose, lasting) { continue }
      if step.pose.has_necklace { return true }
      seen.add(position)
      pending.push((step.pose, lasting))
    }
  }

  false
}
