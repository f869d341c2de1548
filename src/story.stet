// Puts what happens into words.
import ./app { App, Question }
import ./board { hint_glyph, hint_underfoot_glyph }
import ./contradiction
import ./events
import ./grid { opposite }
import ./reasons
import ./remarks
import ./walk { Move }

// The task and the warning come first, since a small screen cuts off the end.
fn morning(app: App) -> Text {
  task = "Recover the necklace, and leave every trace that you found, and no other."
  warning = if app.has_found_every_trace() {
    ""
  } else {
    " The traces that you missed bind you too."
  }

  "{task}{warning} Carpets and swept paths hold no prints. Fresh snow, and everything is whole again."
}

fn solved(app: App) -> Text {
  if app.replay is not none {
    return "This is the hidden walk, which the traces came from."
  }

  verdict = if walk.marks_of(app.attempt.steps) == app.attempt.mystery.traces {
    "You left them in the very order that fate had in mind."
  } else {
    "Fate had another order in mind, but the snow can't tell the difference."
  }

  "Solved! You have the necklace, and every trace has come true. {verdict}"
}

fn instinct(move: Move, is_underfoot: Bool) -> Text {
  match move {
    :go(direction) if is_underfoot => "Your instinct is to step off the place that's marked {hint_underfoot_glyph}, and come back heading {direction}."
    :go(direction) =>
      "Your instinct is to walk into the place that's marked {hint_glyph}, heading {direction}."
    :bolt(side) if is_underfoot => "Your instinct is to leave the doorway that's marked {hint_underfoot_glyph}, and bolt it from its {opposite(side)} side."
    :bolt(side) => "Your instinct is to bolt the door that's marked {hint_glyph}, from its {opposite(side)} side."
    :kick_off if is_underfoot => "Your instinct is to stay in the place that's marked {hint_underfoot_glyph}, and press x to kick off the boots."
    :kick_off => "Your instinct is to go to the place that's marked {hint_glyph}, and press x to kick off the boots."
  }
}

pub fn ask(question: Question) -> Text {
  "Give up this case? Press y to {offer(question)}, or any other key to carry on."
}

// What `y` does.
pub fn offer(question: Question) -> Text {
  match question {
    :quit => "quit"
    :skip_to(number) => "open case {number}"
  }
}

pub fn narrate(app: App) -> Text {
  if app.day == :today {
    return if app.news is :new_day { app.briefing } else { remarks.of(app) }
  }

  if app.attempt.is_won() { return solved(app) }

  match app.news {
    :new_day if app.attempt.steps.is_empty() => morning(app)
    :new_day | :stepped => events.walking(app.attempt)
    :refused(:blocked(obstacle)) => events.blocked_by(obstacle)
    :refused(:unforeseen(mark)) => contradiction.sentence(app.attempt.mystery, mark)
    :hint(:head_for(cell, move)) =>
      "It can all still come true. {instinct(move, cell == app.attempt.pose().at)}"
    :hint(:go_back_to(count)) => {
      ago = (app.attempt.steps.size - count).with_noun("step", "steps")
      "No walk from here fits the evidence. You went wrong {ago} ago. Press i again to go back there."
    }
    :rewound => "No, that isn't how it went."
    :resumed => "You pick up where you left off."
  }
}
