// Chooses what's said below the board, from the day and the latest news.
import ./app { App }
import ./contradiction
import ./events
import ./hints
import ./remarks
import ./walk

pub fn narrate(app: App) -> Text {
  if app.day == :today {
    return if app.news is :new_day { app.briefing } else { remarks.of(app) }
  }

  if app.attempt.is_won() { return solved(app) }

  match app.news {
    :new_day if app.attempt.steps.is_empty() => morning(app)
    :new_day | :stepped => events.walking(app.attempt)
    :refused(:blocked(obstacle)) => events.blocked_by(obstacle)
    :refused(:unforeseen(mark)) => contradiction.sentence(app.attempt.mystery, mark)
    :hint(hint) => hints.tell(hint, app.attempt)
    :rewound => "No, that isn't how it went."
    :resumed => "You pick up where you left off."
  }
}

// The task and the warning come first, since a small screen cuts off the end.
fn morning(app: App) -> Text {
  task = "Recover the necklace, and leave every trace that you found, and no other."
  warning = if app.has_found_every_trace() {
    ""
  } else {
    " The traces that you missed bind you too."
  }

  "{task}{warning} Carpets and swept paths hold no prints. Fresh snow, and everything is whole again."
}

fn solved(app: App) -> Text {
  if app.shows_hidden_walk() {
    return "This is the hidden walk, which the traces came from."
  }

  verdict = if walk.marks_of(app.attempt.steps) == app.attempt.mystery.traces {
    "You left them in the very order that fate had in mind."
  } else {
    "Fate had another order in mind, but the snow can't tell the difference."
  }

  "Solved! You have the necklace, and every trace has come true. {verdict}"
}
