// What the screen shows, and what each key does.
import extra/term_ui as ui
import extra/tui { Style }
import ./app { App }
import ./board { Scene }
import ./grid { Direction }
import ./story
import ./walk

const story_rows = 4

// This runs again after every key or timer, so change the state only inside a handler.
pub fn show(edit app: App) {
  ui.label(" {app.title}", style: Style { bold: true, reverse: true })
  ui.canvas((edit frame) => scene_of(app).draw(edit frame, app.signs))
  ui.column(height: :fixed(story_rows), padding: (1, 0), () => ui.text(story.narrate(app)))

  for direction in Direction.all {
    for key in keys_for(direction) {
      if ui.is_pressed(key) { app.go(direction) }
    }
  }

  if ui.is_pressed(:char('b'), help: "bolt") { app.bolt() }
  if ui.is_pressed(:char('u'), help: "undo") or ui.is_pressed(:backspace) { app.undo() }
  if ui.is_pressed(:char('R'), help: "restart") { app.restart() }
  if ui.is_pressed(:char('q'), help: "quit") { ui.quit() }
  ui.key_help()
}

table keys_for(direction: Direction) -> [tui.Key; 3] {
  :north => [:up, :char('w'), :char('k')]
  :east  => [:right, :char('d'), :char('l')]
  :south => [:down, :char('s'), :char('j')]
  :west  => [:left, :char('a'), :char('h')]
}

fn scene_of(app: App) -> Scene {
  Scene {
    hotel: app.attempt.mystery.hotel,
    pose: app.attempt.pose(),
    owed: app.attempt.owed(),
    left: walk.marks_of(app.attempt.steps),
  }
}
