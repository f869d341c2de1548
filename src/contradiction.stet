// Shows why a step was refused: what she found in that place, beside what the step would leave,
// and a sentence that says how they differ.
import extra/term_ui as ui
import extra/tui { Frame, Run, Style }
import ./app { App }
import ./board { Scene, cell_width }
import ./grid { Cell, Direction }
import ./mystery { Mystery }
import ./walk { Mark, MarkKind }

// A picture has a caption, and then the cell with this many others on each side.
const margin = 1
const picture_columns = 10
const gap = 1

pub fn show(app: App, mark: Mark) {
  text = sentence(app.attempt.mystery, mark)
  ui.with_size((columns, rows) => ui.row(height: :fill, gap: gap, () => {
    // The pictures give way to the sentence, which has the rows below the heading.
    if fits(text, columns - 2 * (picture_columns + gap), rows - 1) { pictures(app, mark.at) }

    ui.column(width: :fill, () => {
      ui.label("Contradiction!", style: Style { color: :red, bold: true })
      ui.text(text)
    })
  }))
}

fn fits(text: Str, columns: Int, rows: Int) -> Bool {
  columns > 0 and tui.wrap([Run { text }], columns).size <= rows
}

fn pictures(app: App, center: Cell) {
  found = Scene { ..board.scene_of(app, :today), shows_her: false }
  ui.canvas(
    width: :fixed(picture_columns),
    (edit frame) => picture(edit frame, "You found", found, center),
  )

  // She would stand in front of boots that she kicked off.
  refused = Scene { ..board.scene_of(app, :tomorrow), shows_her: center != app.attempt.pose().at }
  ui.canvas(
    width: :fixed(picture_columns),
    (edit frame) => picture(edit frame, "This step", refused, center),
  )
}

fn picture(edit frame: Frame, caption: Str, scene: Scene, center: Cell) {
  frame.put(0, 0, caption, Style { dim: true })
  for dy in -margin..=margin {
    for dx in -margin..=margin {
      cell = Cell { x: center.x + dx, y: center.y + dy }
      scene.draw_cell(edit frame, 1 + (dx + margin) * cell_width, 1 + dy + margin, cell)
    }
  }
}

// Each sentence has to fit in three rows of 38 columns.
pub fn sentence(mystery: Mystery, mark: Mark) -> Text {
  match mark.kind {
    :print(toes) => about_ground(mystery, mark.at, Print { sole: :own, toes })
    :bootprint(toes) => about_ground(mystery, mark.at, Print { sole: :boot, toes })
    :shards => "You found this vase whole, and that step would smash it."
    :bolt(_) if mystery.traces.any(trace => trace.at == mark.at) =>
      "You found this door bolted from the other side."
    :bolt(_) => "You found this door unbolted, and a bolt once shot stays shot."
    :open_window => "You found this window shut, and you'd leave it hanging open."
    :ladder => "You found no ladder at this window, and climbing in would leave one."
    :boots if mark.at == mystery.hotel.boots =>
      "You found the boots here waiting to be put on, not kicked off."
    :boots => "You found no boots here, and kicking them off would leave them lying."
  }
}

// `one` and `several` are for a sentence that has to tell the two kinds apart.
table Sole | noun: Str   | one: Str         | several: Str {
  own      | "print"     | "your own print" | "your own prints"
  boot     | "bootprint" | "a bootprint"    | "bootprints"
}

data Print { sole: Sole, toes: Direction }

table print_of(kind: MarkKind) -> Print? {
  :print(toes)     => Print { sole: :own, toes }
  :bootprint(toes) => Print { sole: :boot, toes }
  else             => none
}

fn about_ground(mystery: Mystery, at: Cell, print: Print) -> Text {
  found = mystery.traces.filter(trace => trace.at == at).filter_map(trace => print_of(trace.kind))
  ground = if mystery.hotel.tile(at) == :dust { "dust" } else { "snow" }
  about_prints(found, ground, print)
}

fn about_prints(found: [Print], ground: Str, print: Print) -> Text {
  if found.is_empty() {
    untouched(ground, print)
  } else if found.has(print) {
    one_too_many(found.count(other => other == print), print)
  } else if print.sole == :own and found.all(other => other.sole == :own) {
    wrong_way(found, print.toes)
  } else {
    "You found {by_sole(found)}, but would leave {by_sole([print])}."
  }
}

fn untouched(ground: Str, print: Print) -> Text {
  "You found the {ground} here untouched, and that step would leave a {print.sole.noun} pointing {print.toes}."
}

fn one_too_many(count: Int, print: Print) -> Text {
  "You found {counted(count, print.sole)} pointing {print.toes} here, and that step would leave one too many."
}

fn wrong_way(found: [Print], toes: Direction) -> Text {
  "You found {counted(found.size, :own)} pointing {directions(found)} here, and that step would leave one pointing {toes}."
}

// Says whose these prints are. A cell holds two at most, so a mix has one of each.
fn by_sole(prints: [Print]) -> Text {
  own = prints.filter(print => print.sole == :own)
  his = prints.filter(print => print.sole == :boot)
  if not own.is_empty() and not his.is_empty() {
    return "{by_sole(own)} and {Sole.boot.one} {directions(his)}"
  }

  sole = prints[0].sole
  "{if prints.size == 1 { sole.one } else { sole.several }} pointing {directions(prints)}"
}

fn counted(count: Int, sole: Sole) -> Text { count.with_noun(sole.noun, "{sole.noun}s") }

// They're sorted, so that they don't give away which comes first.
fn directions(prints: [Print]) -> Text {
  prints.map(print => "{print.toes}").sorted().join(" and ")
}
