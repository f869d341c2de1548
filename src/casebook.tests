import crc
import ./attempt
import ./helpers { survey_everything }

test "the first case has footprints, a broken vase and a door locked from within" {
  mystery = blue_vase().mystery
  expect mystery.traces.any(mark => mark.kind is :print(_))
  expect mystery.traces.any(mark => mark.kind is :shards)
  expect mystery.traces.has(walk.Mark { at: mystery.hotel.suite_door, kind: :bolt(:west) })
  expect attempt.wins(mystery, mystery.hidden_walk)
}

test "every written case can be explored, drawn and solved" {
  check_case(open(each(1..=written_count)))
}

fn check_case(case: Case) {
  mystery = case.mystery
  expect attempt.wins(mystery, mystery.hidden_walk)
  expect survey_everything(mystery).found(mystery.traces) == mystery.traces

  expect mystery.traces.any(mark => mark.kind is :print(_))
  expect mystery.traces.any(mark => mark.kind is :shards)
  expect mystery.traces.any(mark => mark.kind is :bolt(_))

  // The key for bolting doesn't say which door, so only one may be in reach.
  for step in mystery.hidden_walk {
    if step.move is :bolt(_) {
      expect grid.Direction.all.count(
        side => mystery.hotel.tile(step.pose.at.toward(side)) == :door
      ) == 1
    }
  }

  // A cell has room to show two prints, or one mark of another kind.
  for mark in mystery.traces {
    expect mystery.traces.count(other => other.at == mark.at)
      <= if mark.kind is :print(_) | :bootprint(_) { 2 } else { 1 }
  }
}

test "invented cases can be explored, drawn and solved" {
  set_time_limit(120s)
  check_case(open(each(6..36)))
}

test "the largest number has a case too" { check_case(open(Int.max_value())) }

test "a number always gives the same case, and the next gives another" {
  expect open(6) == open(6)
  expect open(6).mystery.traces != open(7).mystery.traces
}

// A checksum of all that a player can see of a case, in the order of its hidden walk.
fn fingerprint(case: Case) -> Text {
  plan = case.mystery.hotel
  var text = "{case.title}\n{case.briefing}\n"
  for sign in case.signs { text.add("{sign.at.x},{sign.at.y} {sign.text}\n") }
  for row in plan.rows { text.add("{row}\n") }
  for place in [some(plan.start), plan.suite_door, plan.key, plan.diary, plan.thief, plan.ladder] {
    text.add(if place is some(cell) { "{cell.x},{cell.y}\n" } else { "none\n" })
  }

  if plan.boots is some(cell) { text.add("boots {cell.x},{cell.y}\n") }
  if plan.dog is some(cell) { text.add("dog {cell.x},{cell.y}\n") }
  for step in case.mystery.hidden_walk { text.add("{step.move}\n") }
  for mark in case.mystery.traces { text.add("{mark.at.x},{mark.at.y} {mark.kind}\n") }
  crc.crc32(0, text).hex(8)
}

// A number is all that a player has to come back to a case by. So if an edit to the plotter, the
// pavilions or the solver's odds changes one of these, mend the edit and not the list.
const published: List<(Number, Text)> = [
  (1, "f48d8e04"),
  (2, "0ab5e6df"),
  (3, "25c5e3a4"),
  (4, "120b35ee"),
  (5, "0bea90e7"),
  (6, "e35176cd"),
  (7, "63f59385"),
  (8, "f7a5c6d7"),
  (9, "2f436326"),
  (10, "23d54b8b"),
  (11, "d78671ae"),
  (12, "759d5d25"),
  (13, "f12d81f0"),
  (14, "9866f482"),
  (15, "688e7e48"),
  (16, "c49fd916"),
  (17, "ef58a2bf"),
  (18, "dafbfae3"),
  (19, "d70ec565"),
  (20, "98c1dfda"),
  (100, "dd22423a"),
  (1000, "22c2f104"),
  (65_541, "6e683166"),
  (4_294_967_301, "86830e3e"),
  (Int.max_value(), "942a7c45"),
]

test "a number gives the case that it gave when the game was published" {
  set_time_limit(120s)
  (number, checksum) = published[each(0..published.size)]
  expect fingerprint(open(number)) == checksum
}

test "every written case is small enough for a quick hint" {
  // Searching this many positions takes under a fifth of a second in the built program.
  expect solver.odds_by_luck(open(each(1..=written_count)).mystery, 50_000) is not none
}
