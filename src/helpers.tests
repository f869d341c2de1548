import ./grid { Cell, Direction }
import ./mystery { Mystery }
import ./survey { Survey }

// The steps that take her everywhere that she can go today, and back.
pub fn tour(mystery: Mystery) -> List<Direction> {
  var survey = Survey(mystery.hotel), steps = List<Direction>()
  var visited = Set.of([survey.at]), way_back = List<Direction>()
  loop {
    from = survey.at
    for direction in Direction.all {
      if survey.at == from and not visited.has(from.toward(direction)) {
        survey.go(mystery, direction)
        if survey.at != from {
          steps.push(direction)
          way_back.push(grid.opposite(direction))
        }
      }
    }

    if survey.at == from {
      back = way_back.pop() else return steps
      survey.go(mystery, back)
      steps.push(back)
    }

    visited.add(survey.at)
  }
}

// Walks everywhere that she can today, and returns all that she sees.
pub fn survey_everything(mystery: Mystery) -> Survey {
  var survey = Survey(mystery.hotel)
  for direction in tour(mystery) { survey.go(mystery, direction) }
  survey
}
