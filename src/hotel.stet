// The hotel and its grounds as they stand at dawn tomorrow, before anything has been disturbed.
import ./grid { Cell, Direction }

pub type Tile =
  | carpet
  | path
  | snow
  | dust
  | wall
  | fir
  | furniture
  | door
  | window(outward: Direction)
  | vase
  | strongbox

pub fn Tile.holds_prints(self) -> Bool { self is :snow | :dust }

// The name of a room, which is written on its wall.
pub data Sign { at: Cell, text: Text }

pub data Hotel {
  rows: List<List<Tile>>,
  start: Cell,
  // The only door to the room with the strongbox.
  suite_door: Cell,
  key: Cell,
  // If there is one, the strongbox also needs the combination that's written in it.
  diary: Cell?,
  // Where the thief keeps watch, if he does.
  thief: Cell?,
  ladder: Cell?,
  // Where the thief has left his boots, and where his dog lies.
  boots: Cell?,
  dog: Cell?,
}

// Returns none beyond the edge of the grounds.
pub fn Hotel.tile(self, cell: Cell) -> Tile? { (try @rows.get(cell.y)).get(cell.x) }

pub fn Hotel.height(self) -> Size { @rows.size }

pub fn Hotel.width(self) -> Size { @rows.first()?.size else 0 }

pub type PlanError =
  | not_a_rectangle
  | unknown_symbol(Cell)
  | window_without_view(Cell)
  | missing(Text)

// Reads a floor plan, which has a symbol for each cell:
//
//     (space) carpet    = swept path    . snow          : dust
//     # wall            ^ fir           o furniture     W window
//     + door            D suite door    B strongbox     @ where she wakes
//     V vase            k the key       Y a vase with the key in it
//     T the thief       L a ladder      d the thief's diary
//     b his boots       g his dog
pub fn parse(plan: Str) -> Hotel {
  claim if succeeds { result.tile(result.suite_door) == :door }

  lines = plan.lines()
  if lines.any(line => line.size != lines[0].size) { fail PlanError.not_a_rectangle }

  var rows = List<List<Tile>>()
  for y, line in lines {
    invariant rows.size == y and every i in 0..y { has_the_door(rows[i], lines[i]) }

    var row = List<Tile>()
    for x in 0..line.size {
      invariant row.size == x and every j in 0..x {
        if line[j] == 'D' { row[j] == :door }
      }

      row.push(tile_at(lines, Cell { x, y }))
    }

    rows.push(row)
  }

  Hotel {
    rows,
    start: locate(lines, "@") else fail PlanError.missing("start"),
    suite_door: locate(lines, "D") else fail PlanError.missing("suite door"),
    key: locate(lines, "kY") else fail PlanError.missing("key"),
    diary: locate(lines, "d"),
    thief: locate(lines, "T"),
    ladder: locate(lines, "L"),
    boots: locate(lines, "b"),
    dog: locate(lines, "g"),
  }
}

spec fn has_the_door(row: [Tile], line: Str) -> Bool {
  row.size == line.size and every x in 0..row.size {
    if line[x] == 'D' { row[x] == :door }
  }
}

fn symbol_at(lines: [Str], cell: Cell) -> u8? { (try lines.get(cell.y)).get(cell.x) }

fn tile_at(lines: [Str], cell: Cell) -> Tile {
  match lines[cell.y][cell.x] {
    ' ' | '@' | 'k' | 'd' | 'T' | 'L' | 'b' | 'g' => :carpet
    '=' => :path
    '.' => :snow
    ':' => :dust
    '#' => :wall
    '^' => :fir
    'o' => :furniture
    '+' | 'D' => :door
    'W' => :window(outdoor_side(lines, cell) else fail PlanError.window_without_view(cell))
    'V' | 'Y' => :vase
    'B' => :strongbox
    else => fail PlanError.unknown_symbol(cell)
  }
}

fn outdoor_side(lines: [Str], cell: Cell) -> Direction? {
  Direction.all.first_where(side => symbol_at(lines, cell.toward(side)) is some('.' | '='))
}

// Finds the first cell that has one of these symbols.
fn locate(lines: [Str], symbols: Str) -> Cell? {
  claim if result is some(cell) {
    symbol_at(lines, cell) is some(symbol) and symbols.bytes.has(symbol)
  }

  for y, line in lines {
    if line.bytes.find_where(symbol => symbols.bytes.has(symbol)) is some(x) {
      return Cell { x, y }
    }
  }

  none
}
