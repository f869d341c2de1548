// Draws the hotel. A cell is two columns wide, and can be told from the others without color.
import extra/tui { Color, Frame, Style }
import ./casebook { Sign }
import ./grid { Cell, Direction }
import ./hotel { Hotel, Tile }
import ./walk { Mark, Pose }

pub const cell_width = 2

// The hotel at one moment. `owed` has the foreseen marks that she hasn't yet left.
pub data Scene { hotel: read Hotel, pose: Pose, owed: List<Mark>, left: List<Mark> }

data Look { text: Text, style: Style }

const ink = Color.numbered(19)
const gold = Color.numbered(220)
const timber = Color.numbered(94)

table floor_color(tile: Tile) -> Color {
  :snow or :fir => :numbered(255)
  :dust         => :numbered(187)
  :path         => :numbered(246)
  :window(_)    => :numbered(24)
  else          => :numbered(52)
}

table bare(tile: Tile) -> (Str, Color) {
  :carpet                          => ("  ", :usual)
  :path                            => ("░░", :numbered(243))
  :snow                            => (". ", :numbered(252))
  :dust                            => (": ", :numbered(144))
  :wall                            => ("██", timber)
  :fir                             => ("/\\", :numbered(28))
  :furniture                       => ("╥╥", :numbered(137))
  :door                            => ("[]", :numbered(180))
  :window(:east) or :window(:west) => ("││", :numbered(153))
  :window(_)                       => ("══", :numbered(153))
  :vase                            => ("()", :numbered(81))
  :strongbox                       => ("$$", gold)
}

pub table owed_print(toes: Direction) -> Str {
  :north => "↑"
  :east  => "→"
  :south => "↓"
  :west  => "←"
}

table left_print(toes: Direction) -> Str {
  :north => "▴"
  :east  => "▸"
  :south => "▾"
  :west  => "◂"
}

fn glyph(mark: Mark, is_owed: Bool) -> Str {
  match mark.kind {
    :print(toes) => if is_owed { owed_print(toes) } else { left_print(toes) }
    :shards => if is_owed { "(!" } else { ";," }
    :bolt(_) => if is_owed { "[!" } else { "╪╪" }
    :open_window => if is_owed { "/!" } else { "//" }
  }
}

// How a cell looks with nobody in it.
fn Scene.ground(self, cell: Cell, tile: Tile) -> Look {
  background = floor_color(tile)
  owed = @owed.filter(mark => mark.at == cell).map(mark => glyph(mark, true))
  left = @left.filter(mark => mark.at == cell).map(mark => glyph(mark, false))

  if not owed.is_empty() {
    color = if tile.holds_prints() { ink } else { :numbered(123) }
    return Look { text: (owed + left).join(""), style: Style { color, background, bold: true } }
  }

  if not left.is_empty() {
    return Look { text: left.join(""), style: Style { color: :numbered(244), background } }
  }

  if cell == @hotel.key and tile != :vase and not @pose.has_key {
    return Look { text: "o¬", style: Style { color: gold, background, bold: true } }
  }

  if tile == :strongbox and @pose.has_necklace {
    return Look { text: "└┘", style: Style { color: :numbered(244), background } }
  }

  (text, color) = bare(tile)
  Look { text, style: Style { color, background } }
}

pub fn Scene.draw_cell(self, edit frame: Frame, column: Int, row: Int, cell: Cell) {
  tile = @hotel.tile(cell) else return
  look = @ground(cell, tile)
  frame.put(column, row, " ".repeat(cell_width), look.style)
  if cell == @pose.at {
    // She takes one column, so that a print which is still owed here shows beside her.
    frame.put(column, row, "@", Style { color: :numbered(16), background: gold, bold: true })
    if @owed.first_where(mark => mark.at == cell) is some(Mark { kind: :print(toes), .. }) {
      frame.put(column + 1, row, owed_print(toes), look.style)
    }
  } else {
    frame.put(column, row, look.text, look.style)
  }
}

// Where the board begins along one axis. It's centered if it fits, and otherwise follows her.
fn origin(board: Int, screen: Int, her: Int) -> Int {
  if board <= screen { (screen - board) / 2 } else { (screen / 2 - her).clamp(screen - board, 0) }
}

pub fn Scene.draw(self, edit frame: Frame, signs: [Sign]) {
  left = origin(@hotel.width() * cell_width, frame.columns, @pose.at.x * cell_width)
  top = origin(@hotel.height(), frame.rows, @pose.at.y)
  for y in 0..@hotel.height() {
    for x in 0..@hotel.width() {
      @draw_cell(edit frame, left + x * cell_width, top + y, Cell { x, y })
    }
  }

  for sign in signs {
    style = Style { color: :numbered(223), background: timber }
    frame.put(left + sign.at.x * cell_width, top + sign.at.y, sign.text, style)
  }
}
