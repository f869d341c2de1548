// Puts what happens into words.
import ./app { App, Question }
import ./attempt { Attempt }
import ./board { hint_glyph, hint_underfoot_glyph }
import ./contradiction
import ./grid { Direction, opposite }
import ./reasons
import ./remarks
import ./walk { Mark, Move, Obstacle }

table blocked_by(obstacle: Obstacle) -> Str {
  :solid           => "There's no way through."
  :thief           => "The thief is in the way, and only a fresh crash will move him."
  :dog             => "The dog growls, and won't let you by. It knows its master by his boots."
  :bolted_door     => "The door is bolted, and bolted is how you found it. It has to stay so."
  :high_window     => "The sill is too high to climb from outside without a ladder."
  :big_boots       => "You can't climb through a window in these boots. They're far too big."
  :no_door         => "There's no door beside you to bolt."
  :no_boots        => "You aren't wearing the thief's boots."
  :no_clean_ground => "You can kick off the boots only on a carpet or a swept path."
  :no_key          => "The strongbox is locked, and you haven't found its key."
  :no_combination  => "The key turns, but there's a dial too. He must have written the number down."
  :no_privacy      => "Its hinges will shriek, and the thief will come running. Not while the door is unbolted."
  :empty_box       => "The strongbox is empty now."
}

// It's empty if nothing much happened on that step.
fn event_at(attempt: Attempt, index: Size) -> Text {
  step = attempt.steps[index]
  before = walk.pose_after(attempt.mystery.hotel, attempt.steps[..index])

  var sentences = List<Str>()
  match step.mark?.kind {
    some(:shards) => sentences.push("The vase goes over with a crash, and lies just as you saw it.")
    some(:bolt(_)) => sentences.push(
      "You shoot the bolt. Nobody will disturb you now, and you can't leave this way. Walk into the strongbox to open it."
    )
    some(:open_window) => sentences.push("You push the window open and climb onto the sill.")
    some(:ladder) => sentences.push(
      "You prop the ladder under the window and climb up. You can face forward again."
    )
    some(:boots) => sentences.push(
      "You kick off the boots, and they lie just as you saw them. Your prints are your own again."
    )
    some(:print(_) | :bootprint(_)) | none => {}
  }

  if step.pose.ladder == :hauled and before.ladder == :stored {
    sentences.push(
      "The ladder is too heavy to carry, so you haul it, walking backward. Your prints now point the way you came."
    )
  }

  if step.pose.boots == :worn and before.boots == :stored {
    sentences.push(
      "You step into the thief's boots. So the stranger was you! You now leave bootprints in place of your own."
    )
  }

  if step.pose.thief != before.thief {
    sentences.push(
      "The thief is coming by the service stairs, and will stand over the shards once you've gone."
    )
  }

  if step.pose.has_key and not before.has_key { sentences.push("You pick up the strongbox's key.") }
  if step.pose.has_diary and not before.has_diary {
    sentences.push("You take the diary, and with it the combination.")
  }

  if step.pose.has_necklace and not before.has_necklace {
    sentences.push(
      "The lid shrieks open, and the necklace is yours! Now to leave the rest of the traces."
    )
  }

  sentences.join(" ")
}

// An event stays on the screen for this many steps, so that it can be read on the move.
const linger = 6

fn walking(attempt: Attempt) -> Text {
  pose = attempt.pose()
  if attempt.times_owed(Mark { at: pose.at, kind: :boots }) > 0 {
    when = if pose.boots == :worn { "When you're ready" } else { "Once you're wearing them" }
    return "This is where you found the boots lying. {when}, press x to kick them off."
  }

  for side in Direction.all {
    if attempt.times_owed(Mark { at: pose.at.toward(side), kind: :bolt(side) }) > 0 {
      return "This is the door that you found locked from within. When you're ready, press b to bolt it."
    }
  }

  size = attempt.steps.size
  for index in reverse max(size - linger, 0)..size {
    event = event_at(attempt, index)
    if not event.is_empty() { return event }
  }

  if pose.ladder == :hauled {
    noun = if pose.boots == :worn { "bootprint" } else { "print" }
    "You're walking backward with the ladder, so step onto each {noun} against its arrow."
  } else if pose.boots == :worn {
    "You're wearing the thief's boots, so step onto each bootprint in the direction of its arrow."
  } else {
    "Step onto each print in the direction of its arrow. A ! marks something else that you have yet to do."
  }
}

// The task and the warning come first, since a small screen cuts off the end.
fn morning(app: App) -> Text {
  task = "Recover the necklace, and leave every trace that you found, and no other."
  warning = if app.has_found_every_trace() {
    ""
  } else {
    " The traces that you missed bind you too."
  }

  "{task}{warning} Carpets and swept paths hold no prints. Fresh snow, and everything is whole again."
}

fn solved(app: App) -> Text {
  if app.replay is not none {
    return "This is the hidden walk, which the traces came from."
  }

  verdict = if walk.marks_of(app.attempt.steps) == app.attempt.mystery.traces {
    "You left them in the very order that fate had in mind."
  } else {
    "Fate had another order in mind, but the snow can't tell the difference."
  }

  "Solved! You have the necklace, and every trace has come true. {verdict}"
}

fn instinct(move: Move, is_underfoot: Bool) -> Text {
  match move {
    :go(direction) if is_underfoot => "Your instinct is to step off the place that's marked {hint_underfoot_glyph}, and come back heading {direction}."
    :go(direction) =>
      "Your instinct is to walk into the place that's marked {hint_glyph}, heading {direction}."
    :bolt(side) if is_underfoot => "Your instinct is to leave the doorway that's marked {hint_underfoot_glyph}, and bolt it from its {opposite(side)} side."
    :bolt(side) => "Your instinct is to bolt the door that's marked {hint_glyph}, from its {opposite(side)} side."
    :kick_off if is_underfoot => "Your instinct is to stay in the place that's marked {hint_underfoot_glyph}, and press x to kick off the boots."
    :kick_off => "Your instinct is to go to the place that's marked {hint_glyph}, and press x to kick off the boots."
  }
}

pub fn ask(question: Question) -> Text {
  "Give up this case? Press y to {offer(question)}, or any other key to carry on."
}

// What `y` does.
pub fn offer(question: Question) -> Text {
  match question {
    :quit => "quit"
    :skip_to(number) => "open case {number}"
  }
}

pub fn narrate(app: App) -> Text {
  if app.day == :today {
    return if app.news is :new_day { app.briefing } else { remarks.of(app) }
  }

  if app.attempt.is_won() { return solved(app) }

  match app.news {
    :new_day if app.attempt.steps.is_empty() => morning(app)
    :new_day | :stepped => walking(app.attempt)
    :refused(:blocked(obstacle)) => blocked_by(obstacle)
    :refused(:unforeseen(mark)) => contradiction.sentence(app.attempt.mystery, mark)
    :hint(:head_for(cell, move)) =>
      "It can all still come true. {instinct(move, cell == app.attempt.pose().at)}"
    :hint(:go_back_to(count)) => {
      ago = (app.attempt.steps.size - count).with_noun("step", "steps")
      "No walk from here fits the evidence. You went wrong {ago} ago. Press i again to go back there."
    }
    :rewound => "No, that isn't how it went."
    :resumed => "You pick up where you left off."
  }
}
