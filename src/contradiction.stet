// Shows why a step was refused: what she found in that place, beside what the step would leave.
import extra/term_ui as ui
import extra/tui { Frame, Style }
import ./app { App }
import ./board { Scene, cell_width }
import ./grid { Cell }
import ./story
import ./walk { Mark }

// A picture has a caption, and then the cell with this many others on each side.
const margin = 1
const picture_columns = 10

pub fn show(app: App, mark: Mark) {
  ui.row(height: :fill, gap: 1, () => {
    found = Scene { ..board.scene_of(app, :today), shows_her: false }
    ui.canvas(
      width: :fixed(picture_columns),
      (edit frame) => picture(edit frame, "You found", found, mark.at),
    )
    refused = board.scene_of(app, :tomorrow)
    ui.canvas(
      width: :fixed(picture_columns),
      (edit frame) => picture(edit frame, "This step", refused, mark.at),
    )
    ui.column(width: :fill, () => {
      ui.label("Contradiction!", style: Style { color: :red, bold: true })
      ui.text(story.narrate(app))
    })
  })
}

fn picture(edit frame: Frame, caption: Str, scene: Scene, center: Cell) {
  frame.put(0, 0, caption, Style { dim: true })
  for dy in -margin..=margin {
    for dx in -margin..=margin {
      cell = Cell { x: center.x + dx, y: center.y + dy }
      scene.draw_cell(edit frame, 1 + (dx + margin) * cell_width, 1 + dy + margin, cell)
    }
  }
}
