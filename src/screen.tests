// Plays the game with no terminal, and reads the parts of its screen back.
import extra/term_ui as ui
import extra/tui { Run }
import ./app { App }
import ./board { cell_width }
import ./grid { Cell }
import ./keyboard { bytes_of }
import ./notebook
import ./view { replay_pace, story_rows }

pub const full_size = (80, 24)
pub const smallest_size = (40, 16)
const title_rows = 1

pub data Screen { text: Text, runs: List<List<Run>>, has_quit: Bool }

// Presses these keys in a session of their own.
pub fn press(edit app: App, keys: Str, size: (Int, Int) = full_size) -> Screen {
  var session = ui.Session.new(size)
  press_in(edit session, edit app, keys)
}

// The session keeps the replay's timer from one call to the next.
pub fn press_in(edit session: ui.Session, edit app: App, keys: Str, wait: Duration = 0s) -> Screen {
  session.send_keys(bytes_of(keys))
  var time_left = wait
  loop {
    frame = session.render((edit provider) => with ui.View = edit provider { view.show(edit app) })
    if time_left < replay_pace {
      return Screen { text: frame.text(), runs: frame.runs(), has_quit: session.has_quit() }
    }

    session.advance(replay_pace)
    time_left -= replay_pace
  }
}

// How the game looks now.
pub fn screen_of(take app: App, size: (Int, Int) = full_size) -> Screen {
  press(edit app, "", size)
}

pub fn Screen.contains(self, text: Str) -> Bool { @text.contains(text) }

pub fn Screen.is_cut_off(self) -> Bool { @contains("…") }

// From the top, a screen has its title, the board and the notebook, the story, and the key help.
pub type Band = board | story | key_help

pub fn Screen.lines(self, band: Band) -> List<Text> {
  lines = @text.lines()
  help_row = lines.size - 1
  (first, end) = match band {
    :board => (title_rows, help_row - story_rows)
    :story => (help_row - story_rows, help_row)
    :key_help => (help_row, lines.size)
  }

  lines[first..end].map(line => "{line}")
}

// What a line has in these columns. It stops early if the line does.
pub fn columns_of(line: Str, first: Int, count: Int = Int.max_value()) -> Text {
  chars = line.char_list()
  chars[min(first, chars.size)..].first_items(count).map(char => "{char}").join("")
}

// The words from this column on, with one space between them.
fn Screen.words(self, band: Band, first_column: Int = 0) -> Text {
  @lines(band).map(line => columns_of(line, first_column)).join(" ").words().list().join(" ")
}

pub fn Screen.story(self, first_column: Int = 0) -> Text { @words(:story, first_column) }

pub fn Screen.key_help(self) -> Text { @words(:key_help) }

// On a screen of the full size.
pub fn Screen.notebook(self) -> Text { @words(:board, full_size.0 - notebook.columns) }

// The reasons that the notebook gives for her own walk.
pub fn Screen.summing_up(self) -> List<Text> {
  expect @contains("Solved!") and not @is_cut_off()
  page = @notebook()
  reasons = page.strip_prefix("Why I went that way") else panic("the page is hers")
  reasons.split('.').filter(reason => not reason.is_empty()).map(reason => "{reason.trim()}.")
}

// The column and the row of the board where this character first is.
pub fn Screen.find_on_board(self, wanted: Char) -> (Int, Int)? {
  for row, line in @lines(:board) {
    if line.char_list().find(wanted) is some(column) { return (column, row) }
  }

  none
}

fn Screen.her_place(self) -> (Int, Int) { @find_on_board('@') else panic("she's on the screen") }

// The cell that has a hint's mark, given the cell that she's in.
pub fn Screen.hinted_cell(self, her: Cell) -> Cell {
  (her_column, her_row) = @her_place()
  (column, row) = @find_on_board('*') else panic("the mark is on the board")
  Cell { x: her.x + (column - her_column).floor_div(cell_width), y: her.y + row - her_row }
}

// The two columns that the board has for this cell, given the cell that she's in.
pub fn Screen.glyphs_at(self, her: Cell, cell: Cell) -> Text {
  (her_column, her_row) = @her_place()
  line = @lines(:board)[her_row + cell.y - her.y]
  columns_of(line, her_column + (cell.x - her.x) * cell_width, cell_width).pad_end(cell_width)
}

// For each of these glyphs, where they first are on the board, the numbers of its color and of its
// background.
pub fn Screen.colors_of(self, glyphs: Str) -> List<(Int, Int)> {
  for row, line in @lines(:board) {
    (before, some(_)) = line.cut_text(glyphs) else continue
    styles = @runs[title_rows + row].flat_map(run => List.filled(run.text.char_count(), run.style))
    return styles[before.char_count()..][..glyphs.char_count()].map(
      style => (number_of(style.color), number_of(style.background))
    )
  }

  panic("the glyphs are on the board")
}

fn number_of(color: tui.Color) -> Int {
  :numbered(number) = color else panic("the board's colors are numbered")
  number
}
