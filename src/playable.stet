// What a case needs, beyond a legal hidden walk, for a player to be able to solve it.
import ./grid { Cell, Direction, opposite }
import ./hotel { Hotel }
import ./mystery { Mystery }
import ./survey
import ./walk { Mark, times_made }

pub fn is_playable(mystery: Mystery) -> Bool {
  fits_the_board(mystery.traces)
    and boots_lie_clear(mystery)
    and bolts_are_unambiguous(mystery)
    and can_all_be_found(mystery)
}

// The board gives a print of either kind one of a cell's two columns. Any other mark takes both.
pub const max_prints_in_a_cell = 2

fn fits_the_board(traces: [Mark]) -> Bool {
  traces.all(mark => {
    room = if mark.kind.is_print() { max_prints_in_a_cell } else { 1 }
    traces.count(other => other.at == mark.at) <= room
  })
}

// Kicked off on something else, they would hide it today, or be hidden. On the dog, they would also
// let her past it without them.
fn boots_lie_clear(mystery: Mystery) -> Bool {
  hotel = mystery.hotel
  taken = [some(hotel.key), hotel.diary, hotel.ladder, hotel.boots, hotel.thief, hotel.dog]
  mystery.traces.all(mark => mark.kind != :boots or not taken.has(mark.at))
}

// The key for bolting doesn't say which door, so only one may be in reach.
fn bolts_are_unambiguous(mystery: Mystery) -> Bool {
  mystery.traces.all(mark => match mark.kind {
    :bolt(facing) => doors_beside(mystery.hotel, mark.at.toward(opposite(facing))) == 1
    else => true
  })
}

fn doors_beside(hotel: Hotel, cell: Cell) -> Int {
  Direction.all.count(side => hotel.tile(cell.toward(side)) == :door)
}

fn can_all_be_found(mystery: Mystery) -> Bool {
  findable = survey.all_that_can_be_seen(mystery)
  mystery.traces.all(mark => findable.has(mark.at))
}

pub proof fn a_foreseen_bolt_has_one_door(
  mystery: Mystery,
  at: Cell,
  side: Direction,
  other: Direction,
) {
  spec mark = Mark { at: at.toward(side), kind: :bolt(side) }

  require is_playable(mystery) and times_made(mystery.hidden_walk, mark) > 0
  require mystery.hotel.tile(at.toward(side)) == :door
  require mystery.hotel.tile(at.toward(other)) == :door

  claim other == side

  prove mystery.traces.has(mark)
  prove doors_beside(mystery.hotel, at) == 1
}

// She steps onto the dog only in the boots, so this is what keeps her from passing it without them.
pub proof fn the_boots_are_never_foreseen_on_the_dog(mystery: Mystery, dog: Cell) {
  require is_playable(mystery) and mystery.hotel.dog == dog

  claim times_made(mystery.hidden_walk, Mark { at: dog, kind: :boots }) == 0
}
