// The board's colors, by their numbers out of 256.
import extra/tui { Color, Style }
import ./app { Day }
import ./grid { Cell }
import ./hotel { Tile }

const black = Color.numbered(16)
const white = Color.numbered(231)
const night = Color.numbered(234)
const charcoal = Color.numbered(236)
const slate = Color.numbered(243)
const gray = Color.numbered(244)
const stone = Color.numbered(246)
const silver = Color.numbered(250)
const snow_white = Color.numbered(255)

const ink = Color.numbered(19)
const deep_blue = Color.numbered(24)
const china_blue = Color.numbered(81)
const sky_blue = Color.numbered(117)
const cyan = Color.numbered(123)
const ice_blue = Color.numbered(153)
const lavender = Color.numbered(189)
const purple = Color.numbered(91)

const fir_green = Color.numbered(28)
const bright_green = Color.numbered(46)
const crimson = Color.numbered(52)
const bright_red = Color.numbered(160)

const timber = Color.numbered(94)
const rust = Color.numbered(130)
const oak = Color.numbered(137)
const khaki = Color.numbered(144)
const tan = Color.numbered(180)
const sand = Color.numbered(187)
const gold = Color.numbered(220)
const cream = Color.numbered(223)

pub const her = Style { color: black, background: gold, bold: true }
pub const thief = Style { color: white, background: purple, bold: true }
pub const dog = Style { color: white, background: rust, bold: true }
pub const refused = Style { color: white, background: bright_red, bold: true }
pub const hint = Style { color: black, background: bright_green, bold: true }
pub const unseen = Style { color: charcoal, background: night }
pub const sign = Style { color: cream, background: timber }

pub fn bare(tile: Tile, day: Day) -> Style {
  Style { color: tile_color(tile), background: floor_color(tile, day) }
}

// Something that she can pick up.
pub fn item(tile: Tile, day: Day) -> Style {
  Style { color: gold, background: floor_color(tile, day), bold: true }
}

// A mark that she has yet to make.
pub fn owed(tile: Tile, day: Day, cell: Cell) -> Style {
  if tile.holds_prints() {
    Style { color: ink, background: trail_color(tile, day, cell), bold: true }
  } else {
    Style { color: cyan, background: floor_color(tile, day), bold: true }
  }
}

// A mark that she has made, or the strongbox once she has emptied it.
pub fn done(tile: Tile, day: Day) -> Style {
  Style { color: gray, background: floor_color(tile, day) }
}

table tile_color(tile: Tile) -> Color {
  :carpet    => :usual
  :path      => slate
  :snow      => silver
  :dust      => khaki
  :wall      => timber
  :fir       => fir_green
  :furniture => oak
  :door      => tan
  :window(_) => ice_blue
  :vase      => china_blue
  :strongbox => gold
}

// She explores at dusk, when the snow is blue.
table floor_color(tile: Tile, day: Day) -> Color {
  :snow or :fir | :today    => ice_blue
  :snow or :fir | :tomorrow => snow_white
  :dust         | _         => sand
  :path         | _         => stone
  :window(_)    | _         => deep_blue
  _             | _         => crimson
}

// Trails are checkered, which shows where one cell's prints end and the next one's begin.
fn trail_color(tile: Tile, day: Day, cell: Cell) -> Color {
  if (cell.x + cell.y) % 2 == 0 { floor_color(tile, day) } else { trodden_color(tile, day) }
}

table trodden_color(tile: Tile, day: Day) -> Color {
  :dust | _         => tan
  _     | :today    => sky_blue
  _     | :tomorrow => lavender
}
