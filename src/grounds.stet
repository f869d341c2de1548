// Lays out a hotel for a plot at random: six pavilions in two rows, with lanes between and around
// them. Nothing is ever put in a lane but a swept path, so she can get everywhere today.
import random { Rng }
import ./grid { Cell }
import ./hotel { Hotel, Sign }
import ./plots { Errand, Plot, Scheme }

const width = 27
const height = 17
const lot_width = 7
const lot_height = 6
const lot_count = 6

// A pavilion's name goes on the middle of its top or bottom wall, so those have no door there.
// Four symbols are slots, which are carpet unless something is put there: `?` is for what she comes
// for, `*` for another vase, `!` for a guard in the only way in, and `%` for a dog behind that.
// Today she can see all that's behind a guard. The suite's doorstep is swept, since she may have to
// cross it more often than a cell can hold prints.
table Pavilion | rows: [Str; lot_height] {
  lobby        | ["#####+#", "#o    #", "+  @  #", "#     +", "#o   o#", "#+#####"]
  suite        | ["#######", "#o B  W", "#     #", "#D#####", "#% !+==", "#####=="]
  loft         | [".#####.", ".#? *#.", ".#   W.", ".#####.", "^......", "^^.^..."]
  shed         | ["^^.....", "#####..", "#? *###", "#   ! +", "#######", "......."]
  porch        | [".......", "######^", "#?o*##.", "#   !+.", "######.", "^......"]
  chapel       | ["#+#####", "#  # o#", "#  ?  #", "#o #  #", "#####+#", ".^....."]
  salon        | ["#####+#", "#:::::#", "+::o::#", "#:::?:#", "#:::::#", "#+#####"]
  sauna        | [".......", ".#####^", ".+ ::#.", ".#:o?+.", ".#####.", "^......"]
  pantry       | ["#######", "#?::###", "#:::! +", "#*::###", "#######", "..^^..."]
  study        | ["#+#####", "#!#o o#", "#   ? #", "#o*  o#", "#######", ".^...^^"]
}

pub data Grounds {
  hotel: Hotel,
  signs: List<Sign>,
  // The cells that she has to go to, in this order, before she can rob the suite.
  stops: List<Cell>,
  strongbox: Cell,
  suite_window: Cell,
}

type Draft {
  rows: List<List<u8>>,
  signs: List<Sign> = [],
  places: Map<(Pavilion, u8), Cell> = Map(),
}

// A pavilion, the errand that brings her to it, and the symbols that go in its slots.
data Room { pavilion: Pavilion, errand: Errand? = none, slots: Map<u8, u8> = Map() }

pub fn lay_out(edit rng: Rng, plot: Plot) -> Grounds {
  // The lobby and the suite take two lots.
  scheme = plots.scheme(edit rng, plot, max_rooms: lot_count - 2)
  rooms = choose_rooms(edit rng, scheme)

  var draft = Draft { rows: List.filled(height, List.filled(width, u8('.'))) }
  for lot, room in rooms {
    corner = Cell { x: 1 + lot % 3 * (lot_width + 2), y: 1 + lot / 3 * (lot_height + 3) }
    draft.build(edit rng, room, corner)
  }

  draft.sweep_paths(edit rng)
  Grounds {
    hotel: draft.hotel(),
    signs: draft.signs,
    stops: scheme.errands.flat_map(errand => draft.stops_for(errand, scheme, rooms)),
    strongbox: draft.place(:suite, 'B'),
    suite_window: draft.place(:suite, 'W'),
  }
}

// Returns a room for each lot.
fn choose_rooms(edit rng: Rng, scheme: Scheme) -> List<Room> {
  var spares: List<Pavilion> = [:salon, :sauna, :pantry, :study]
  rng.shuffle(edit spares)

  var rooms: List<Room> = [Room { pavilion: :lobby }, suite(scheme)]
  for errand in scheme.errands_elsewhere() {
    slots = slots_for(errand, scheme)
    pavilion: Pavilion = match errand {
      _ if errand == scheme.in_loft => :loft
      :ladder => :shed
      :boots => :porch
      :vase => :chapel
      else => take_spare(edit spares, is_guarded: slots.has('!'))
    }

    rooms.push(Room { pavilion, errand, slots })
  }

  while rooms.size < lot_count {
    rooms.push(Room { pavilion: take_spare(edit spares, is_guarded: false) })
  }

  rng.shuffle(edit rooms)
  rooms
}

// The pantry and the study have only one way in, so they're kept for guards while there are others.
fn take_spare(edit spares: List<Pavilion>, is_guarded: Bool) -> Pavilion {
  spares.remove(spares.find_where(spare => (spare is :pantry | :study) == is_guarded) else 0)
}

fn suite(scheme: Scheme) -> Room {
  var slots = Map<u8, u8>()
  if scheme.has_vase_by_suite() { slots['!'] = 'V' }
  if scheme.behind_thief == :necklace { slots['!'] = 'T' }
  if scheme.behind_dog == :necklace { slots['%'] = 'g' }
  Room { pavilion: :suite, slots }
}

table symbol_of(errand: Errand) -> u8 {
  :key      => 'k'
  :diary    => 'd'
  :vase     => 'V'
  :ladder   => 'L'
  :boots    => 'b'
  :necklace => 'B'
}

fn slots_for(errand: Errand, scheme: Scheme) -> Map<u8, u8> {
  var slots = Map<u8, u8>()
  slots['?'] = symbol_of(errand)
  if errand == scheme.behind_dog { slots['!'] = 'g' }
  if errand == scheme.behind_thief { slots['!'] = 'T' }
  if has_second_vase(errand, scheme) { slots['*'] = 'V' }

  if errand == :key and scheme.plot.has(:key_in_vase) {
    slots['?'] = 'Y'

    // A vase beside it stays whole. It's left out where it could be taken for the second crash.
    if not scheme.plot.has(:second_crash) { slots['*'] = 'V' }
  }

  slots
}

fn has_second_vase(errand: Errand, scheme: Scheme) -> Bool {
  scheme.has_vase_by_suite() and errand == scheme.behind_thief
}

fn Draft.stops_for(self, errand: Errand, scheme: Scheme, rooms: [Room]) -> List<Cell> {
  if errand == :necklace { return [] }
  if errand == :vase and scheme.has_vase_by_suite() { return [@place(:suite, '!')] }

  room = rooms.first_where(other => other.errand == errand) else panic("the errand has a room")
  var stops: List<Cell> = [@place(room.pavilion, '?')]
  if errand == scheme.in_loft { stops.insert(0, @place(:loft, 'W')) }
  if has_second_vase(errand, scheme) { stops.push(@place(room.pavilion, '*')) }
  stops
}

// The pavilion may be mirrored either way.
fn Draft.build(edit self, edit rng: Rng, room: Room, corner: Cell) {
  pavilion = room.pavilion
  (flips_x, flips_y) = (rng.below(2) == 0, rng.below(2) == 0)
  for y, row in pavilion.rows {
    for x, symbol in row.bytes {
      cell = Cell {
        x: corner.x + if flips_x { lot_width - 1 - x } else { x },
        y: corner.y + if flips_y { lot_height - 1 - y } else { y },
      }

      @rows[cell.y][cell.x] = if symbol is '?' | '*' | '!' | '%' {
        room.slots.get(symbol) else ' '
      } else {
        symbol
      }

      @places[(pavilion, symbol)] = cell
    }
  }

  var top = corner.y
  while @rows[top][corner.x + 2] != '#' { top += 1 }
  @signs.push(Sign { at: Cell { x: corner.x + 2, y: top }, text: pavilion.name.upper_ascii() })
}

// The paths stop short of each other, so that each is an island where trails meet.
fn Draft.sweep_paths(edit self, edit rng: Rng) {
  middle = height / 2
  for first in [1, 15] {
    for x in first + rng.below(4)..first + 7 + rng.below(5) { @rows[middle][x] = '=' }
  }

  for lane in [lot_width + 1, 2 * lot_width + 3] {
    for first in [0, middle + 2] {
      if rng.below(3) == 0 { continue }
      column = lane + rng.below(2)
      for y in first + rng.below(3)..first + 5 + rng.below(3) { @rows[y][column] = '=' }
    }
  }
}

fn Draft.place(self, pavilion: Pavilion, symbol: u8) -> Cell {
  @places.get((pavilion, symbol)) else panic("the pavilion was built, and has that symbol")
}

fn Draft.hotel(self) -> Hotel {
  plan = @rows.map(row => row.utf8_lossy()).join("\n")
  hotel.parse(plan) catch _ { panic("the pavilions make a valid plan") }
}
