import crc
import ./attempt
import ./helpers { survey_everything }
import ./plots { Twist }

test "the first case has footprints, a broken vase and a door locked from within" {
  mystery = blue_vase().mystery
  expect mystery.traces.any(mark => mark.kind is :print(_))
  expect mystery.traces.any(mark => mark.kind is :shards)
  expect mystery.traces.has(walk.Mark { at: mystery.hotel.suite_door, kind: :bolt(:west) })
  expect attempt.wins(mystery, mystery.hidden_walk)
}

test "every written case can be explored, drawn and solved" {
  check_case(open(each(1..=written_count)))
}

fn check_case(case: Case) {
  mystery = case.mystery
  expect attempt.wins(mystery, mystery.hidden_walk)
  expect survey_everything(mystery).found(mystery.traces) == mystery.traces

  expect mystery.traces.any(mark => mark.kind is :print(_))
  expect mystery.traces.any(mark => mark.kind is :shards)
  expect mystery.traces.any(mark => mark.kind is :bolt(_))

  // The key for bolting doesn't say which door, so only one may be in reach.
  for step in mystery.hidden_walk {
    if step.move is :bolt(_) {
      expect grid.Direction.all.count(
        side => mystery.hotel.tile(step.pose.at.toward(side)) == :door
      ) == 1
    }
  }

  // A cell has room to show two prints, or one mark of another kind.
  for mark in mystery.traces {
    expect mystery.traces.count(other => other.at == mark.at)
      <= if mark.kind is :print(_) | :bootprint(_) { 2 } else { 1 }
  }
}

test "invented cases can be explored, drawn and solved" {
  set_time_limit(120s)
  check_case(open(each(6..36)))
}

// The twists that a case's own hotel and traces show.
fn twists_in(mystery: Mystery) -> List<Twist> {
  crashes = mystery.traces.filter(mark => mark.kind == :shards)
  Twist.all.filter(twist => match twist {
    :key_in_vase => crashes.any(mark => mark.at == mystery.hotel.key)
    :thief => mystery.hotel.thief is not none
    :second_crash => crashes.size == 2
    :ladder => mystery.traces.any(mark => mark.kind == :ladder)
    :boots => mystery.traces.any(mark => mark.kind == :boots)
      and mystery.traces.any(mark => mark.kind is :bootprint(_))
  })
}

test "cases 6 to 45 have varied plots, and their titles and briefings don't tell which" {
  set_time_limit(120s)
  cases = List.filled_by(40, index => open(6 + index))
  run = cases.map(case => twists_in(case.mystery))
  expect Set.of(run).size >= 10 and run.all(plot => 2 <= plot.size <= 4)
  for twist in Twist.all { expect 8 <= run.count(plot => plot.has(twist)) <= 32 }
  for index, plot in run {
    expect plot == plots.at(index)
    expect plot != if index == 0 { twists_in(open(5).mystery) } else { run[index - 1] }
  }

  for case in cases {
    words = "{case.title} {case.briefing}".lower_ascii()
    expect not ["vase", "crash", "thief", "ladder", "boot", "dog"].any(word => words.contains(word))
    expect Set.of(
      cases.filter(other => other.briefing == case.briefing).map(other => twists_in(other.mystery))
    ).size >= 4
  }
}

test "in cases 6 to 45, every twist is needed" {
  set_time_limit(120s)
  mystery = open(each(6..=45)).mystery
  expect not helpers.can_skip_a_twist(mystery)
  expect helpers.can_rob(mystery.hotel, (_, _) => true)

  // A thief who never left his post would be as good as a wall.
  if mystery.hotel.thief is some(post) {
    var walled = hotel.Hotel { ..mystery.hotel, thief: none }
    walled.rows[post.y][post.x] = :wall
    expect not helpers.can_rob(walled, (_, _) => true)
  }
}

test "the largest number has a case too" { check_case(open(Int.max_value())) }

test "a number always gives the same case, and the next gives another" {
  expect open(6) == open(6)
  expect open(6).mystery.traces != open(7).mystery.traces
}

// A checksum of all that a player can see of a case, in the order of its hidden walk.
fn fingerprint(case: Case) -> Text {
  plan = case.mystery.hotel
  var text = "{case.title}\n{case.briefing}\n"
  for sign in case.signs { text.add("{sign.at.x},{sign.at.y} {sign.text}\n") }
  for row in plan.rows { text.add("{row}\n") }
  for place in [some(plan.start), plan.suite_door, plan.key, plan.diary, plan.thief, plan.ladder] {
    text.add(if place is some(cell) { "{cell.x},{cell.y}\n" } else { "none\n" })
  }

  if plan.boots is some(cell) { text.add("boots {cell.x},{cell.y}\n") }
  if plan.dog is some(cell) { text.add("dog {cell.x},{cell.y}\n") }
  for step in case.mystery.hidden_walk { text.add("{step.move}\n") }
  for mark in case.mystery.traces { text.add("{mark.at.x},{mark.at.y} {mark.kind}\n") }
  crc.crc32(0, text).hex(8)
}

// A number is all that a player has to come back to a case by. So if an edit to the plots, the
// plotter, the pavilions or the solver's odds changes one of these, mend the edit and not the list.
const published: List<(Number, Text)> = [
  (1, "f48d8e04"),
  (2, "0ab5e6df"),
  (3, "25c5e3a4"),
  (4, "120b35ee"),
  (5, "0bea90e7"),
  (6, "2300bbfc"),
  (7, "255156ec"),
  (8, "43d5d229"),
  (9, "fffab844"),
  (10, "fe475d05"),
  (11, "96a6a8f9"),
  (12, "72e384e3"),
  (13, "041431e1"),
  (14, "52c9e8fe"),
  (15, "c7e707e0"),
  (16, "170afef1"),
  (17, "38179919"),
  (18, "81e9433b"),
  (19, "291193ea"),
  (20, "5f76c4d2"),
  (21, "fc518b79"),
  (22, "6d4e8bad"),
  (23, "296c742e"),
  (24, "283648c7"),
  (25, "be5fce85"),
  (100, "02453ed9"),
  (1000, "331f955f"),
  (65_541, "b757f80f"),
  (4_294_967_301, "3fb91ae9"),
  (Int.max_value(), "cddb3e30"),
]

test "a number gives the case that it gave when the game was published" {
  set_time_limit(120s)
  (number, checksum) = published[each(0..published.size)]
  expect fingerprint(open(number)) == checksum
}

test "every written case is small enough for a quick hint" {
  // Searching this many positions takes under a fifth of a second in the built program.
  expect solver.odds_by_luck(open(each(1..=written_count)).mystery, 50_000) is not none
}
