// Puts what happens into words.
import ./app { App }
import ./attempt { Attempt }
import ./walk { Obstacle }

table blocked_by(obstacle: Obstacle) -> Str {
  :solid       => "There's no way through."
  :bolted_door => "The door is bolted, and bolted is how you found it. It has to stay so."
  :high_window => "The sill is too high to climb from outside."
  :no_door     => "There's no door beside you to bolt."
  :no_key      => "The strongbox is locked, and you haven't found its key."
  :no_privacy  => "Its hinges will shriek, and the thief will come running. Not while the door is unbolted."
  :empty_box   => "The strongbox is empty now."
}

fn last_step(attempt: Attempt) -> Text {
  step = attempt.steps.last() else return ""
  before = walk.pose_after(attempt.mystery.hotel, attempt.steps[..attempt.steps.size - 1])

  var sentences = List<Str>()
  match step.mark?.kind {
    some(:shards) => sentences.push("The vase goes over with a crash, and lies just as you saw it.")
    some(:bolt(_)) => sentences.push(
      "You shoot the bolt. Nobody will disturb you now, and you can't leave this way."
    )
    some(:open_window) => sentences.push("You push the window open and climb onto the sill.")
    some(:print(_)) | none => {}
  }

  if step.pose.has_key and not before.has_key { sentences.push("You pick up the strongbox's key.") }
  if step.pose.has_necklace and not before.has_necklace {
    sentences.push(
      "The lid shrieks open, and the necklace is yours! Now to leave the rest of the traces."
    )
  }

  sentences.join(" ")
}

pub fn narrate(app: App) -> Text {
  if app.attempt.is_won() {
    return "Solved! You have the necklace, and every trace has come true."
  }

  match app.news {
    :briefing => app.briefing
    :stepped => last_step(app.attempt)
    :refused(:blocked(obstacle)) => blocked_by(obstacle)
    :refused(:unforeseen(_)) => "That would leave a mark which you didn't foresee."
    :rewound => "No, that isn't how it went."
  }
}
