// Today: she roams the hotel, where tomorrow's traces already lie, and remembers what she sees.
import ./grid { Cell, Direction }
import ./hotel { Hotel }
import ./mystery { Mystery }
import ./walk { Mark }

// In steps. She sees through windows and keyholes, and around corners, but not through walls.
const sight = 5

pub type Survey { pub readonly at: Cell, pub readonly seen: Set<Cell> }

pub fn Survey.new(hotel: Hotel) -> Survey {
  var survey = Survey { at: hotel.start, seen: Set() }
  survey.look_from(hotel, hotel.start)
  survey
}

fn can_enter(mystery: Mystery, cell: Cell) -> Bool {
  if cell == mystery.hotel.thief { return false }
  is_marked = mystery.traces.any(mark => mark.at == cell)
  tile = mystery.hotel.tile(cell) else return false
  match tile {
    :carpet | :path | :snow | :dust => true
    :wall | :fir | :furniture | :strongbox => false
    :window(_) => mystery.traces.has(Mark { at: cell, kind: :ladder })
    :door => not is_marked
    :vase => is_marked
  }
}

pub fn Survey.go(edit self, mystery: Mystery, direction: Direction) {
  // Today no ground is out of bounds, whatever prints it has, and she forgets nothing.
  claim {
    ahead = (old @at).toward(direction)
    if mystery.hotel.tile(ahead) is some(:carpet | :path | :snow | :dust)
        and ahead != mystery.hotel.thief {
      @at == ahead
    }
  }

  claim @seen.has_all(old @seen)

  target = @at.toward(direction)
  if not can_enter(mystery, target) { return }
  @at = target
  @look_from(mystery.hotel, target)
}

pub fn Survey.look_from(edit self, hotel: Hotel, cell: Cell) {
  @seen.add_all(in_sight_of(hotel, Set.of([cell])))
}

fn in_sight_of(hotel: Hotel, take cells: Set<Cell>) -> Set<Cell> {
  for _ in 0..sight {
    for from in cells.keys() {
      for direction in Direction.all {
        next = from.toward(direction)
        if hotel.tile(next) is some(tile) and tile != :wall { cells.add(next) }
      }
    }
  }

  cells
}

// What she would see today if she walked everywhere that she can.
pub fn all_that_can_be_seen(mystery: Mystery) -> Set<Cell> {
  var reached = Set.of([mystery.hotel.start]), pending: List<Cell> = [mystery.hotel.start]
  while pending.pop() is some(from) {
    for direction in Direction.all {
      next = from.toward(direction)
      if not reached.has(next) and can_enter(mystery, next) {
        reached.add(next)
        pending.push(next)
      }
    }
  }

  in_sight_of(mystery.hotel, reached)
}

pub fn Survey.found(self, marks: [Mark]) -> List<Mark> { marks.filter(mark => @seen.has(mark.at)) }
