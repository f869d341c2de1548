// Shows why a step was refused: what she found in that place, beside what the step would leave.
import extra/term_ui as ui
import extra/tui { Frame, Run, Style }
import ./app { App }
import ./board { Scene, cell_width }
import ./grid { Cell }
import ./story
import ./walk { Mark }

// A picture has a caption, and then the cell with this many others on each side.
const margin = 1
const picture_columns = 10
const gap = 1

pub fn show(app: App, mark: Mark) {
  sentence = story.narrate(app)
  ui.with_size((columns, rows) => ui.row(height: :fill, gap: gap, () => {
    // The pictures give way to the sentence, which has the rows below the heading.
    if fits(sentence, columns - 2 * (picture_columns + gap), rows - 1) { pictures(app, mark.at) }

    ui.column(width: :fill, () => {
      ui.label("Contradiction!", style: Style { color: :red, bold: true })
      ui.text(sentence)
    })
  }))
}

fn fits(text: Str, columns: Int, rows: Int) -> Bool {
  columns > 0 and tui.wrap([Run { text }], columns).size <= rows
}

fn pictures(app: App, center: Cell) {
  found = Scene { ..board.scene_of(app, :today), shows_her: false }
  ui.canvas(
    width: :fixed(picture_columns),
    (edit frame) => picture(edit frame, "You found", found, center),
  )

  // She would stand in front of boots that she kicked off.
  refused = Scene { ..board.scene_of(app, :tomorrow), shows_her: center != app.attempt.pose().at }
  ui.canvas(
    width: :fixed(picture_columns),
    (edit frame) => picture(edit frame, "This step", refused, center),
  )
}

fn picture(edit frame: Frame, caption: Str, scene: Scene, center: Cell) {
  frame.put(0, 0, caption, Style { dim: true })
  for dy in -margin..=margin {
    for dx in -margin..=margin {
      cell = Cell { x: center.x + dx, y: center.y + dy }
      scene.draw_cell(edit frame, 1 + (dx + margin) * cell_width, 1 + dy + margin, cell)
    }
  }
}
