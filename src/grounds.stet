// Lays out a hotel at random: six pavilions in two rows, with lanes between and around them.
// Nothing is ever put in a lane but a swept path, so she can get everywhere today.
import random { Rng }
import ./grid { Cell }
import ./hotel { Hotel, Sign }

const width = 27
const height = 17
const lot_width = 7
const lot_height = 6

// A pavilion's name goes on the middle of its top or bottom wall, so those have no door there.
// `?` stands for the key or the diary.
table Pavilion | rows: [Str; lot_height] {
  lobby        | ["#####+#", "#o    #", "+  @  #", "#     +", "#o   o#", "#+#####"]
  suite        | ["#######", "#o B  W", "#     #", "###D###", "+  T  +", "#######"]
  loft         | [".#####.", ".#? V#.", ".#   W.", ".#####.", "^......", "^^.^..."]
  shed         | ["^^.....", "^......", ".#####.", ".#L  +.", ".#####.", "......."]
  chapel       | ["#+#####", "#  # o#", "#  V  #", "#o #  #", "#####+#", ".^....."]
  salon        | ["#####+#", "#:::::#", "+::o::#", "#:::?:#", "#:::::#", "#+#####"]
  sauna        | [".......", ".#####^", ".+ ::#.", ".#:o?+.", ".#####.", "^......"]
}

pub data Grounds {
  hotel: Hotel,
  signs: List<Sign>,
  // What she has to do before she can rob the suite, in any order. Each is some cells to go to.
  errands: List<List<Cell>>,
  strongbox: Cell,
  suite_window: Cell,
}

type Draft {
  rows: List<List<u8>>,
  signs: List<Sign> = [],
  places: Map<(Pavilion, u8), Cell> = Map(),
}

pub fn lay_out(edit rng: Rng) -> Grounds {
  var draft = Draft { rows: List.filled(height, List.filled(width, u8('.'))) }
  dusty = if rng.below(2) == 0 { Pavilion.salon } else { :sauna }
  in_loft = if rng.below(2) == 0 { u8('k') } else { 'd' }
  in_dust = if in_loft == 'k' { u8('d') } else { 'k' }

  var pavilions: List<Pavilion> = [:lobby, :suite, :loft, :shed, :chapel, dusty]
  rng.shuffle(edit pavilions)
  for lot, pavilion in pavilions {
    corner = Cell { x: 1 + lot % 3 * (lot_width + 2), y: 1 + lot / 3 * (lot_height + 3) }
    draft.build(edit rng, pavilion, corner, if pavilion == :loft { in_loft } else { in_dust })
  }

  draft.sweep_paths(edit rng)
  Grounds {
    hotel: draft.hotel(),
    signs: draft.signs,
    errands: [
      [draft.place(:shed, 'L'), draft.place(:loft, 'W'), draft.place(:loft, '?')],
      [draft.place(dusty, '?')],
      [draft.place(:chapel, 'V')],
    ],
    strongbox: draft.place(:suite, 'B'),
    suite_window: draft.place(:suite, 'W'),
  }
}

// The pavilion may be mirrored either way.
fn Draft.build(edit self, edit rng: Rng, pavilion: Pavilion, corner: Cell, item: u8) {
  (flips_x, flips_y) = (rng.below(2) == 0, rng.below(2) == 0)
  for y, row in pavilion.rows {
    for x, symbol in row.bytes {
      cell = Cell {
        x: corner.x + if flips_x { lot_width - 1 - x } else { x },
        y: corner.y + if flips_y { lot_height - 1 - y } else { y },
      }

      @rows[cell.y][cell.x] = if symbol == '?' { item } else { symbol }
      @places[(pavilion, symbol)] = cell
    }
  }

  var top = corner.y
  while @rows[top][corner.x + 2] != '#' { top += 1 }
  @signs.push(Sign { at: Cell { x: corner.x + 2, y: top }, text: pavilion.name.upper_ascii() })
}

// The paths stop short of each other, so that each is an island where trails meet.
fn Draft.sweep_paths(edit self, edit rng: Rng) {
  middle = height / 2
  for first in [1, 15] {
    for x in first + rng.below(4)..first + 7 + rng.below(5) { @rows[middle][x] = '=' }
  }

  for lane in [lot_width + 1, 2 * lot_width + 3] {
    for first in [0, middle + 2] {
      if rng.below(3) == 0 { continue }
      column = lane + rng.below(2)
      for y in first + rng.below(3)..first + 5 + rng.below(3) { @rows[y][column] = '=' }
    }
  }
}

fn Draft.place(self, pavilion: Pavilion, symbol: u8) -> Cell {
  @places.get((pavilion, symbol)) else panic("the pavilion was built, and has that symbol")
}

fn Draft.hotel(self) -> Hotel {
  plan = @rows.map(row => row.utf8_lossy()).join("\n")
  hotel.parse(plan) catch _ { panic("the pavilions make a valid plan") }
}
