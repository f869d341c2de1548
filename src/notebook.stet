// The page beside the board: the traces so far, what she still needs, and a legend.
// Once the case is solved, it has her summing up, or fate's while the hidden walk is shown.
import extra/term_ui as ui
import extra/tui { Run, Style }
import ./app { App }
import ./board
import ./glyphs
import ./hotel { Tile }
import ./reasons
import ./walk { Mark, MarkKind }

pub const columns = 25

table Heading | label: Str    | sample: MarkKind {
  prints      | "Footprints"  | :print(:north)
  bootprints  | "Bootprints"  | :bootprint(:north)
  vases       | "Broken vase" | :shards
  doors       | "Locked door" | :bolt(:north)
  windows     | "Open window" | :open_window
  ladders     | "Ladder up"   | :ladder
  boots       | "Boots off"   | :boots
}

table heading_of(kind: MarkKind) -> Heading {
  :print(_)     => :prints
  :bootprint(_) => :bootprints
  :shards       => :vases
  :bolt(_)      => :doors
  :open_window  => :windows
  :ladder       => :ladders
  :boots        => :boots
}

fn tally(marks: [Mark], heading: Heading) -> Int {
  marks.count(mark => heading_of(mark.kind) == heading)
}

pub fn show(app: App) {
  ui.column(width: :fixed(columns), () => {
    if app.attempt.is_won() {
      title(if app.shows_hidden_walk() { "Why fate went that way" } else { "Why I went that way" })
      for at, reason in reasons.of(app.shown()) {
        ui.text(reason, style: Style { color: if at % 2 == 0 { :yellow } else { :usual } })
      }
    } else {
      traces(app)
      errands(app)
      legend(app)
    }
  })
}

fn title(text: Str) { ui.label(text, style: Style { bold: true, underline: true }) }

fn entry(glyph: Str, text: Str, status: Str, is_done: Bool) {
  line =
    "{glyph.pad_end(2)} {text.pad_end(13)}{status.pad_start(6)} {if is_done { "✓" } else { "" }}"
  ui.label(line, style: Style { color: if is_done { :green } else { :usual } })
}

fn traces(app: App) {
  all = app.attempt.mystery.traces
  found = app.survey.found(all)
  title(if app.day == :today { "Traces found" } else { "Traces made true" })
  done = if app.day == :today { copy found } else { walk.marks_of(app.attempt.steps) }

  for heading in Heading.all {
    (count, total) = (tally(done, heading), tally(all, heading))
    if tally(found, heading) > 0 {
      entry(glyphs.owed(heading.sample, app.day), heading.label, "{count}/{total}", count == total)
    } else if total > 0 {
      entry("??", "Not found yet", "", false)
    }
  }

  ui.label("")
}

fn errands(app: App) {
  pose = board.scene_of(app, app.day).pose
  title(if app.day == :today { "To get tomorrow" } else { "To get" })
  entry(glyphs.key, "Key", "", pose.has_key)
  if app.attempt.mystery.hotel.diary is not none {
    entry(glyphs.diary, "Diary", "", pose.has_diary)
  }

  entry(glyphs.strongbox, "Necklace", "", pose.has_necklace)
  ui.label("")
}

fn legend(app: App) {
  legend_row(app, (:door, "door"), (:window(:east), "window"))
  ui.label("Hold prints Hold none", style: Style { dim: true })
  legend_row(app, (:snow, "snow"), (:carpet, "carpet"))
  legend_row(app, (:dust, "dust"), (:path, "swept path"))
}

fn legend_row(app: App, left: (Tile, Str), right: (Tile, Str)) {
  ui.styled_text(
    [
      board.bare_tile(left.0, app.day),
      Run { text: " {left.1.pad_end(9)}" },
      board.bare_tile(right.0, app.day),
      Run { text: " {right.1}" },
    ],
    wraps: false,
  )
}
