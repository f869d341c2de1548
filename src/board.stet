// Draws the hotel.
import extra/tui { Frame, Run }
import ./app { App, Day }
import ./glyphs
import ./grid { Cell }
import ./hotel { Hotel, Sign, Tile }
import ./palette
import ./walk { Mark, Pose }

pub const cell_width = 2

// The hotel at one moment. `owed` has the foreseen marks that she hasn't yet made.
pub data Scene {
  hotel: read Hotel,
  seen: read Set<Cell>,
  day: Day,
  pose: Pose,
  owed: List<Mark>,
  made: List<Mark>,
  refused: Mark?,
  hinted: Cell?,
  shows_her: Bool = true,
}

pub fn scene_of(app: App, day: Day) -> Scene {
  // Today shows every trace as it was found, whatever she has done tomorrow.
  claim if day == :today {
    result.owed == app.attempt.mystery.traces and result.made.is_empty() and result.refused is none
  }

  // The mark that's crossed out is the one that was refused.
  claim if day == :tomorrow {
    every mark: Mark {
      (result.refused == mark) == (app.news == :refused(:unforeseen(mark)))
    }
  }

  mystery = app.attempt.mystery
  (pose, owed, made) = match day {
    :today => (Pose { at: app.survey.at, thief: mystery.hotel.thief }, mystery.traces, List<Mark>())
    :tomorrow => (app.shown().pose(), app.shown().owed(), walk.marks_of(app.shown().steps))
  }

  hinted = if app.news is :hint(:head_for(cell, _)) { some(cell) } else { none }
  refused = if day == :tomorrow { app.contradiction() } else { none }
  Scene { hotel: mystery.hotel, seen: app.survey.seen, day, pose, owed, made, refused, hinted }
}

pub fn Scene.draw_cell(self, edit frame: Frame, column: Int, row: Int, cell: Cell) {
  tile = @hotel.tile(cell) else return
  look = @look(cell, tile)
  frame.put(column, row, " ".repeat(cell_width), look.style)
  if @shows_her and cell == @pose.at {
    frame.put(column, row, glyphs.her, palette.her)
    if @beside_her(tile) is some(glyph) { frame.put(column + 1, row, glyph, look.style) }
  } else {
    frame.put(column, row, look.text, look.style)
  }
}

// What shows in the second column of the cell that she's in.
fn Scene.beside_her(self, tile: Tile) -> Text? {
  if @pose.at == @hinted {
    glyphs.beside_her(glyphs.hint)
  } else if @pose.at == @refused?.at {
    glyphs.cross
  } else if @owed.has(Mark { at: @pose.at, kind: :boots }) {
    glyphs.beside_her(glyphs.owed(:boots, @day))
  } else if tile.holds_prints() {
    @owed_glyphs(@pose.at).first().map(print => "{print}")
  } else {
    none
  }
}

// How a cell looks without her. Each of these layers hides those that come after it.
fn Scene.look(self, cell: Cell, tile: Tile) -> Run {
  @highlight(cell)
    else @darkness(cell, tile)
    else @guard(cell)
    else @marks(cell, tile)
    else @loot(cell, tile)
    else bare_tile(tile, @day)
}

fn Scene.highlight(self, cell: Cell) -> Run? {
  if @refused is some(mark) and mark.at == cell {
    Run { text: glyphs.refused(mark.kind), style: palette.refused }
  } else if cell == @hinted {
    Run { text: glyphs.hint, style: palette.hint }
  } else {
    none
  }
}

// She knows where the walls are without having seen them.
fn Scene.darkness(self, cell: Cell, tile: Tile) -> Run? {
  if tile == :wall or @seen.has(cell) { return none }
  Run { text: glyphs.unseen, style: palette.unseen }
}

fn Scene.guard(self, cell: Cell) -> Run? {
  if cell == @pose.thief {
    Run { text: glyphs.thief, style: palette.thief }
  } else if cell == @hotel.dog {
    Run { text: glyphs.dog, style: palette.dog }
  } else {
    none
  }
}

fn Scene.marks(self, cell: Cell, tile: Tile) -> Run? {
  owed = @owed_glyphs(cell)
  made = @made.filter(mark => mark.at == cell).map(mark => glyphs.made(mark.kind))
  if owed.is_empty() and made.is_empty() { return none }

  style = if owed.is_empty() { palette.done(tile, @day) } else { palette.owed(tile, @day, cell) }
  Run { text: (owed + made).join(""), style }
}

// They're sorted, so that two prints in a cell don't give away which comes first.
fn Scene.owed_glyphs(self, cell: Cell) -> List<Str> {
  @owed.filter(mark => mark.at == cell).map(mark => glyphs.owed(mark.kind, @day)).sorted()
}

// Something that she has yet to pick up, or the strongbox that she has emptied.
fn Scene.loot(self, cell: Cell, tile: Tile) -> Run? {
  match tile {
    :vase => none  // It hides a key that's inside it.
    :strongbox if @pose.has_necklace => Run {
      text: glyphs.empty_strongbox,
      style: palette.done(tile, @day),
    }
    else => Run { text: try @item_glyph(cell), style: palette.item(tile, @day) }
  }
}

fn Scene.item_glyph(self, cell: Cell) -> Str? {
  if cell == @hotel.key and not @pose.has_key { return glyphs.key }
  if cell == @hotel.diary and not @pose.has_diary { return glyphs.diary }
  if cell == @hotel.ladder and @pose.ladder == :stored { return glyphs.ladder }
  if cell == @hotel.boots and @pose.boots == :stored { return glyphs.boots }
  none
}

pub fn bare_tile(tile: Tile, day: Day) -> Run {
  Run { text: glyphs.of_tile(tile), style: palette.bare(tile, day) }
}

// Where the board begins along one axis. It's centered if it fits, and otherwise follows her.
fn origin(board: Int, screen: Int, her: Int) -> Int {
  if board <= screen { (screen - board) / 2 } else { (screen / 2 - her).clamp(screen - board, 0) }
}

// Moves the board's start no further than it takes to show the `size` places from `at` on.
fn scroll_to(start: Int, screen: Int, at: Int, size: Int) -> Int {
  claim if size <= screen { 0 <= result + at <= screen - size }
  claim if 0 <= start + at <= screen - size { result == start }

  max(min(start, screen - size - at), -at)
}

pub fn Scene.draw(self, edit frame: Frame, signs: [Sign]) {
  var left = origin(@hotel.width() * cell_width, frame.columns, @pose.at.x * cell_width)
  var top = origin(@hotel.height(), frame.rows, @pose.at.y)
  if @hinted is some(cell) {
    left = scroll_to(left, frame.columns, cell.x * cell_width, cell_width)
    top = scroll_to(top, frame.rows, cell.y, 1)
  }

  for y in 0..@hotel.height() {
    for x in 0..@hotel.width() {
      @draw_cell(edit frame, left + x * cell_width, top + y, Cell { x, y })
    }
  }

  for sign in signs {
    frame.put(left + sign.at.x * cell_width, top + sign.at.y, sign.text, palette.sign)
  }
}
