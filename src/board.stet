// Draws the hotel.
import extra/tui { Frame, Run }
import ./app { App, Day }
import ./glyphs
import ./grid { Cell }
import ./hotel { Hotel, Sign, Tile }
import ./palette
import ./walk { Mark, Pose }

pub const cell_width = 2

// The hotel at one moment. `owed` has the foreseen marks that she hasn't yet made.
pub data Scene {
  hotel: read Hotel,
  seen: read Set<Cell>,
  day: Day,
  pose: Pose,
  owed: List<Mark>,
  made: List<Mark>,
  refused: Mark?,
  hinted: Cell?,
  shows_her: Bool = true,
}

pub fn scene_of(app: App, day: Day) -> Scene {
  // Today shows every trace as it was found, whatever she has done tomorrow.
  claim if day == :today {
    result.owed == app.attempt.mystery.traces and result.made.is_empty() and result.refused is none
  }

  // The mark that's crossed out is the one that was refused.
  claim if day == :tomorrow {
    every mark: Mark {
      (result.refused == mark) == (app.news == :refused(:unforeseen(mark)))
    }
  }

  mystery = app.attempt.mystery
  (pose, owed, made) = match day {
    :today => (Pose { at: app.survey.at, thief: mystery.hotel.thief }, mystery.traces, List<Mark>())
    :tomorrow => (app.shown().pose(), app.shown().owed(), walk.marks_of(app.shown().steps))
  }

  hinted = if app.news is :hint(:head_for(cell, _)) { some(cell) } else { none }
  refused = if day == :tomorrow { app.contradiction() } else { none }
  Scene { hotel: mystery.hotel, seen: app.survey.seen, day, pose, owed, made, refused, hinted }
}

pub fn bare_tile(tile: Tile, day: Day) -> Run {
  Run { text: glyphs.of_tile(tile), style: palette.bare(tile, day) }
}

fn Scene.item_at(self, cell: Cell) -> Str? {
  if cell == @hotel.key and not @pose.has_key { return glyphs.key }
  if cell == @hotel.diary and not @pose.has_diary { return glyphs.diary }
  if cell == @hotel.ladder and @pose.ladder == :stored { return glyphs.ladder }
  if cell == @hotel.boots and @pose.boots == :stored { return glyphs.boots }
  none
}

// They're sorted, so that two prints in a cell don't give away which comes first.
fn Scene.owed_glyphs(self, cell: Cell) -> List<Str> {
  @owed.filter(mark => mark.at == cell).map(mark => glyphs.owed(mark.kind, @day)).sorted()
}

// How a cell looks with nobody in it.
fn Scene.ground(self, cell: Cell, tile: Tile) -> Run {
  if @refused is some(mark) and mark.at == cell {
    return Run { text: glyphs.refused(mark.kind), style: palette.refused }
  }

  if cell == @hinted { return Run { text: glyphs.hint, style: palette.hint } }

  if tile != :wall and not @seen.has(cell) {
    return Run { text: glyphs.unseen, style: palette.unseen }
  }

  if cell == @pose.thief { return Run { text: glyphs.thief, style: palette.thief } }

  if cell == @hotel.dog { return Run { text: glyphs.dog, style: palette.dog } }

  owed = @owed_glyphs(cell)
  made = @made.filter(mark => mark.at == cell).map(mark => glyphs.made(mark.kind))

  if not owed.is_empty() {
    return Run { text: (owed + made).join(""), style: palette.owed(tile, @day, cell) }
  }

  if not made.is_empty() {
    return Run { text: made.join(""), style: palette.done(tile, @day) }
  }

  if tile != :vase and @item_at(cell) is some(text) {
    return Run { text, style: palette.item(tile, @day) }
  }

  if tile == :strongbox and @pose.has_necklace {
    return Run { text: glyphs.empty_strongbox, style: palette.done(tile, @day) }
  }

  bare_tile(tile, @day)
}

pub fn Scene.draw_cell(self, edit frame: Frame, column: Int, row: Int, cell: Cell) {
  tile = @hotel.tile(cell) else return
  look = @ground(cell, tile)
  frame.put(column, row, " ".repeat(cell_width), look.style)
  if @shows_her and cell == @pose.at {
    // She takes one column, so that a hint, a refusal or what's still owed here shows beside her.
    if cell == @hinted {
      frame.put(column, row, glyphs.hint_underfoot, look.style)
    } else if cell == @refused?.at {
      frame.put(column + 1, row, glyphs.cross, look.style)
    } else if tile.holds_prints() and @owed_glyphs(cell).first() is some(print) {
      frame.put(column + 1, row, print, look.style)
    } else if @owed.has(Mark { at: cell, kind: :boots }) {
      frame.put(column, row, look.text, look.style)
    }

    frame.put(column, row, glyphs.her, palette.her)
  } else {
    frame.put(column, row, look.text, look.style)
  }
}

// Where the board begins along one axis. It's centered if it fits, and otherwise follows her.
fn origin(board: Int, screen: Int, her: Int) -> Int {
  if board <= screen { (screen - board) / 2 } else { (screen / 2 - her).clamp(screen - board, 0) }
}

// Moves the board's start no further than it takes to show the `size` places from `at` on.
fn scroll_to(start: Int, screen: Int, at: Int, size: Int) -> Int {
  claim if size <= screen { 0 <= result + at <= screen - size }
  claim if 0 <= start + at <= screen - size { result == start }

  max(min(start, screen - size - at), -at)
}

pub fn Scene.draw(self, edit frame: Frame, signs: [Sign]) {
  var left = origin(@hotel.width() * cell_width, frame.columns, @pose.at.x * cell_width)
  var top = origin(@hotel.height(), frame.rows, @pose.at.y)
  if @hinted is some(cell) {
    left = scroll_to(left, frame.columns, cell.x * cell_width, cell_width)
    top = scroll_to(top, frame.rows, cell.y, 1)
  }

  for y in 0..@hotel.height() {
    for x in 0..@hotel.width() {
      @draw_cell(edit frame, left + x * cell_width, top + y, Cell { x, y })
    }
  }

  for sign in signs {
    frame.put(left + sign.at.x * cell_width, top + sign.at.y, sign.text, palette.sign)
  }
}
