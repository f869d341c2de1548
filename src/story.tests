import extra/tui { Run }
import ./casebook
import ./hotel

fn every_print() -> List<MarkKind> {
  Direction.all.flat_map(toes => [MarkKind.print(toes), MarkKind.bootprint(toes)])
}

fn sentence(found: [MarkKind], print: MarkKind) -> Text {
  (:print(toes) | :bootprint(toes)) = print else panic("it's a print")
  print_contradiction(found, "snow", print, toes)
}

test "a contradiction says which kind of print was found, and which would be left" {
  expect sentence([], :bootprint(:west))
    == "You found the snow here untouched, and that step would leave a bootprint pointing west."
  expect sentence([:bootprint(:west)], :bootprint(:west))
    == "You found 1 bootprint pointing west here, and that step would leave one too many."
  expect sentence([:print(:east)], :bootprint(:east))
    == "You found your own print pointing east, but would leave a bootprint pointing east."
  expect sentence([:bootprint(:east)], :print(:east))
    == "You found a bootprint pointing east, but would leave your own print pointing east."
  expect sentence([:print(:west), :print(:east)], :bootprint(:east))
    == "You found your own prints pointing east and west, but would leave a bootprint pointing east."
  expect sentence([:bootprint(:west), :bootprint(:east)], :bootprint(:north))
    == "You found bootprints pointing east and west, but would leave a bootprint pointing north."
  expect sentence([:bootprint(:east), :print(:west)], :print(:east))
    == "You found your own print pointing west and a bootprint east, but would leave your own print pointing east."
}

test "whatever prints a cell holds, the sentence fits at 40 by 16 and keeps their order to itself" {
  for print in every_print() {
    for first in every_print() {
      for second in every_print() {
        expect sentence([first, second], print) == sentence([second, first], print)
        for count in 0..=2 {
          text = sentence([first, second][..count], print)
          expect tui.wrap([Run { text }], 38).size <= 3
        }
      }
    }
  }
}

test "she's told of x where it's owed, even before she has the boots" {
  var attempt = Attempt(Mystery(hotel.parse("b @kD B"), walk.parse_moves("w2 e kick e4 bolt-w e")))
  _ = attempt.advance(:go(:west))
  expect walking(attempt).contains("Once you're wearing them, press x")
  for move in walk.parse_moves("w e") { _ = attempt.advance(move) }
  expect walking(attempt).contains("When you're ready, press x")
  _ = attempt.advance(:kick_off)
  expect not walking(attempt).contains("press x")
}

// Whether the thief, at his post, closes every way to this cell. A window needs its ladder.
fn is_watched(mystery: Mystery, cell: Cell) -> Bool {
  hotel = mystery.hotel
  var reached = Set.of([hotel.start]), pending: List<Cell> = [hotel.start]
  while pending.pop() is some(at) {
    for next in Direction.all.map(direction => at.toward(direction)) {
      tile = hotel.tile(next) else continue
      if tile is :wall | :fir | :furniture | :strongbox { continue }
      if tile is :window(_) and not mystery.traces.has(Mark { at: next, kind: :ladder }) {
        continue
      }

      if next == hotel.thief or reached.has(next) { continue }
      reached.add(next)
      pending.push(next)
    }
  }

  not reached.has(cell)
}

// Whether what this sentence foretells of this cell comes true. A new forecast has to be added
// here.
fn comes_true(sentence: Str, mystery: Mystery, cell: Cell) -> Bool {
  hotel = mystery.hotel
  visits = mystery.hidden_walk.filter(step => step.pose.at == cell)
  match sentence {
    "You can't take it until tomorrow" => not visits.is_empty()
    "Tomorrow you can take it unseen" => not visits.is_empty() and not is_watched(mystery, cell)
    "This vase is whole, so tomorrow you mustn't touch it" => visits.is_empty()
    "The ladder, where it will be in the morning" => cell == hotel.ladder
    "The thief's boots, where they will be in the morning" => cell == hotel.boots
    "Tomorrow it will be awake, and will let by only its master's boots" =>
      cell == hotel.dog and visits.all(step => step.pose.boots == :worn)
    else => not sentence.lower_ascii().contains("tomorrow") and not sentence.contains("will")
  }
}

test "whatever a remark today foretells comes true tomorrow" {
  set_time_limit(120s)
  mystery = casebook.open(each(1..=45)).mystery
  for y in 0..mystery.hotel.height() {
    for x in 0..mystery.hotel.width() {
      cell = Cell { x, y }
      remark = clue_at(mystery, cell) else continue
      sentences = remark.split('.').map(sentence => sentence.trim())
      expect sentences.filter(sentence => not comes_true(sentence, mystery, cell)) == []
    }
  }
}

test "she expects to take the diary unseen unless the thief guards it" {
  (number, forecast) =
    each((4, "Tomorrow you can take it unseen."), (31, "You can't take it until tomorrow."))
  mystery = casebook.open(number).mystery
  remark = clue_at(mystery, mystery.hotel.diary else panic("there's a diary")) else ""
  expect remark == "The thief's diary, which must have the strongbox's combination. {forecast}"
}
