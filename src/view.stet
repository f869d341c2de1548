// What the screen shows, and what each key does.
import extra/term_ui as ui
import extra/tui { Run, Style }
import ./app { App, Question }
import ./board
import ./contradiction
import ./grid { Direction }
import ./notebook
import ./questions
import ./story

pub const story_rows = 4
pub const replay_pace = 120ms

// This runs again after every key or timer, so change the state only inside a handler.
pub fn show(edit app: App) {
  ui.label(" Case {app.number}: {app.title} · {app.day.name.upper_ascii()}", style: Style {
    bold: true,
    reverse: true,
  })

  ui.with_size((columns, _) => ui.row(height: :fill, gap: 1, () => {
    ui.canvas((edit frame) => board.scene_of(app, app.day).draw(edit frame, app.signs))

    // On a narrow screen, the board needs the room more.
    if columns >= 2 * notebook.columns { notebook.show(app) }
  }))

  ui.column(height: :fixed(story_rows), padding: (1, 0), () => {
    if app.question is some(question) {
      ui.text(questions.ask(question), style: Style { bold: true })
    } else if app.contradiction() is some(mark) {
      contradiction.show(app, mark)
    } else {
      ui.text(story.narrate(app))
    }
  })

  if app.question is some(question) {
    question_keys(edit app, question)
  } else {
    game_keys(edit app)
  }

  ui.row(height: :fixed(1), gap: 2, padding: (1, 0), () => {
    // The key for the boots needs this room.
    if app.question is none and not is_wearing_boots(app) {
      ui.styled_text([Run { text: "arrows" }, Run { text: " walk", style: Style { dim: true } }])
    }

    ui.key_help()
  })
}

fn is_wearing_boots(app: App) -> Bool { app.day == :tomorrow and app.attempt.pose().boots == :worn }

fn question_keys(edit app: App, question: Question) {
  if ui.is_pressed(:char('y'), help: questions.offer(question)) {
    match question {
      :quit => ui.quit()
      :skip_to(_) => app.confirm_skip()
    }
  }

  ui.on_event(event => {
    // Ctrl-C is passed on, so that it interrupts the game as it always does. A key that the library
    // has no name for, such as the keypad's 5, is `:unknown`.
    is_dismissal = event is :key(_, _) | :unknown(_) and event != :key(:char('c'), :ctrl)
    if is_dismissal { app.carry_on() }
    is_dismissal
  })
}

fn game_keys(edit app: App) {
  for direction in Direction.all {
    for key in keys_for(direction) {
      if ui.is_pressed(key) { app.go(direction) }
    }
  }

  match app.day {
    :today => if ui.is_pressed(:enter, help: "sleep until tomorrow") { app.switch_day() }
    :tomorrow if app.attempt.is_won() => solved_keys(edit app)
    :tomorrow => tomorrow_keys(edit app)
  }

  // Tomorrow's key help has no room for these.
  is_listed = app.day == :today
  if ui.is_pressed(:char('n'), help: if is_listed { "next case" } else { "" }) {
    app.skip(:forward)
  }

  if ui.is_pressed(:char('p'), help: if is_listed { "previous case" } else { "" }) {
    app.skip(:back)
  }

  if ui.is_pressed(:char('q'), help: "quit") and app.request_quit() { ui.quit() }
}

fn tomorrow_keys(edit app: App) {
  if ui.is_pressed(:char('b'), help: "bolt") { app.bolt() }
  if is_wearing_boots(app) and ui.is_pressed(:char('x'), help: "kick off") { app.kick_off() }

  if ui.is_pressed(:char('u'), help: "undo") or ui.is_pressed(:backspace) { app.undo() }
  if ui.is_pressed(:char('i'), help: "hint") { app.ask_for_hint() }
  if ui.is_pressed(:char('R'), help: "restart") { app.restart() }
  if ui.is_pressed(:enter, help: "today") { app.switch_day() }
}

fn solved_keys(edit app: App) {
  help = if app.shows_hidden_walk() { "back to your own walk" } else { "view the hidden walk" }
  if ui.is_pressed(:char('v'), help: help) { app.toggle_replay() }
  if app.is_replay_moving() and ui.every("replay", replay_pace) { app.advance_replay() }
  if ui.is_pressed(:enter, help: "next case") { app.leave_solved_case() }
}

table keys_for(direction: Direction) -> [tui.Key; 3] {
  :north => [:up, :char('w'), :char('k')]
  :east  => [:right, :char('d'), :char('l')]
  :south => [:down, :char('s'), :char('j')]
  :west  => [:left, :char('a'), :char('h')]
}
