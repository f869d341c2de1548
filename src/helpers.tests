import ./grid { Cell, Direction }
import ./mystery { Mystery }
import ./survey { Survey }

// Walks everywhere that she can today, and returns all that she sees.
pub fn survey_everything(mystery: Mystery) -> Survey {
  var survey = Survey(mystery.hotel)
  var visited = Set.of([survey.at]), way_back = List<Direction>()
  loop {
    from = survey.at
    for direction in Direction.all {
      if survey.at == from and not visited.has(from.toward(direction)) {
        survey.go(mystery, direction)
        if survey.at != from { way_back.push(grid.opposite(direction)) }
      }
    }

    if survey.at == from { survey.go(mystery, way_back.pop() else return survey) }
    visited.add(survey.at)
  }
}
