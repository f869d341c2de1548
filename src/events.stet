// What happens to her as she walks tomorrow, in words.
import ./attempt { Attempt }
import ./grid { Direction }
import ./walk { Mark, Obstacle }

pub table blocked_by(obstacle: Obstacle) -> Str {
  :solid           => "There's no way through."
  :thief           => "The thief is in the way, and only a fresh crash will move him."
  :dog             => "The dog growls, and won't let you by. It knows its master by his boots."
  :bolted_door     => "The door is bolted, and bolted is how you found it. It has to stay so."
  :high_window     => "The sill is too high to climb from outside without a ladder."
  :big_boots       => "You can't climb through a window in these boots. They're far too big."
  :no_door         => "There's no door beside you to bolt."
  :no_boots        => "You aren't wearing the thief's boots."
  :no_clean_ground => "You can kick off the boots only on a carpet or a swept path."
  :no_key          => "The strongbox is locked, and you haven't found its key."
  :no_combination  => "The key turns, but there's a dial too. He must have written the number down."
  :no_privacy      => "Its hinges will shriek, and the thief will come running. Not while the door is unbolted."
  :empty_box       => "The strongbox is empty now."
}

// An event stays on the screen for this many steps, so that it can be read on the move.
const linger = 6

// What she's told after a step: what she can do here, what has just happened, or how to go on.
pub fn walking(attempt: Attempt) -> Text {
  pose = attempt.pose()
  if attempt.times_owed(Mark { at: pose.at, kind: :boots }) > 0 {
    when = if pose.boots == :worn { "When you're ready" } else { "Once you're wearing them" }
    return "This is where you found the boots lying. {when}, press x to kick them off."
  }

  for side in Direction.all {
    if attempt.times_owed(Mark { at: pose.at.toward(side), kind: :bolt(side) }) > 0 {
      return "This is the door that you found locked from within. When you're ready, press b to bolt it."
    }
  }

  size = attempt.steps.size
  for index in reverse max(size - linger, 0)..size {
    event = event_at(attempt, index)
    if not event.is_empty() { return event }
  }

  if pose.ladder == :hauled {
    noun = if pose.boots == :worn { "bootprint" } else { "print" }
    "You're walking backward with the ladder, so step onto each {noun} against its arrow."
  } else if pose.boots == :worn {
    "You're wearing the thief's boots, so step onto each bootprint in the direction of its arrow."
  } else {
    "Step onto each print in the direction of its arrow. A ! marks something else that you have yet to do."
  }
}

// It's empty if nothing much happened on that step.
fn event_at(attempt: Attempt, index: Size) -> Text {
  step = attempt.steps[index]
  before = walk.pose_after(attempt.mystery.hotel, attempt.steps[..index])

  var sentences = List<Str>()
  match step.mark?.kind {
    some(:shards) => sentences.push("The vase goes over with a crash, and lies just as you saw it.")
    some(:bolt(_)) => sentences.push(
      "You shoot the bolt. Nobody will disturb you now, and you can't leave this way. Walk into the strongbox to open it."
    )
    some(:open_window) => sentences.push("You push the window open and climb onto the sill.")
    some(:ladder) => sentences.push(
      "You prop the ladder under the window and climb up. You can face forward again."
    )
    some(:boots) => sentences.push(
      "You kick off the boots, and they lie just as you saw them. Your prints are your own again."
    )
    some(:print(_) | :bootprint(_)) | none => {}
  }

  if step.pose.ladder == :hauled and before.ladder == :stored {
    sentences.push(
      "The ladder is too heavy to carry, so you haul it, walking backward. Your prints now point the way you came."
    )
  }

  if step.pose.boots == :worn and before.boots == :stored {
    sentences.push(
      "You step into the thief's boots. So the stranger was you! You now leave bootprints in place of your own."
    )
  }

  if step.pose.thief != before.thief {
    sentences.push(
      "The thief is coming by the service stairs, and will stand over the shards once you've gone."
    )
  }

  if step.pose.has_key and not before.has_key { sentences.push("You pick up the strongbox's key.") }
  if step.pose.has_diary and not before.has_diary {
    sentences.push("You take the diary, and with it the combination.")
  }

  if step.pose.has_necklace and not before.has_necklace {
    sentences.push(
      "The lid shrieks open, and the necklace is yours! Now to leave the rest of the traces."
    )
  }

  sentences.join(" ")
}
