import ./attempt
import ./helpers { survey_everything }

test "the first case has footprints, a broken vase and a door locked from within" {
  mystery = blue_vase().mystery
  expect mystery.traces.any(mark => mark.kind is :print(_))
  expect mystery.traces.any(mark => mark.kind is :shards)
  expect mystery.traces.has(walk.Mark { at: mystery.hotel.suite_door, kind: :bolt(:west) })
  expect attempt.wins(mystery, mystery.hidden_walk)
}

test "every written case can be explored, drawn and solved" {
  check_case(open(each(1..=written_count)))
}

fn check_case(case: Case) {
  mystery = case.mystery
  expect attempt.wins(mystery, mystery.hidden_walk)
  expect survey_everything(mystery).found(mystery.traces) == mystery.traces

  expect mystery.traces.any(mark => mark.kind is :print(_))
  expect mystery.traces.any(mark => mark.kind is :shards)
  expect mystery.traces.any(mark => mark.kind is :bolt(_))

  // The key for bolting doesn't say which door, so only one may be in reach.
  for step in mystery.hidden_walk {
    if step.move is :bolt(_) {
      expect grid.Direction.all.count(
        side => mystery.hotel.tile(step.pose.at.toward(side)) == :door
      ) == 1
    }
  }

  // A cell has room to show two prints, or one mark of another kind.
  for mark in mystery.traces {
    expect mystery.traces.count(other => other.at == mark.at)
      <= if mark.kind is :print(_) { 2 } else { 1 }
  }
}

test "invented cases can be explored, drawn and solved" {
  set_time_limit(120s)
  check_case(open(each(5..35)))
}

test "the largest number has a case too" { check_case(open(Int.max_value())) }

test "a number always gives the same case, and the next gives another" {
  expect open(5) == open(5)
  expect open(5).mystery.traces != open(6).mystery.traces
}

test "every written case is small enough for a quick hint" {
  // Searching this many positions takes under a fifth of a second in the built program.
  expect solver.odds_by_luck(open(each(1..=written_count)).mystery, 50_000) is not none
}
