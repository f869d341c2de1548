// The detective's summing up: why she did each odd thing on a walk.
import ./attempt { Attempt }
import ./hotel { Hotel }
import ./walk { Step }
import ./ways { is_cut_off_by_thief, is_in_suite, is_kept_from_something }

pub fn of(attempt: Attempt) -> List<Text> {
  var reasons = List<Text>()
  for at, step in attempt.steps {
    if reason(attempt.mystery.hotel, attempt.steps[..at], step) is some(text) { reasons.push(text) }
  }

  reasons
}

fn reason(hotel: Hotel, past: [Step], step: Step) -> Str? {
  before = walk.pose_after(hotel, past)
  takes_key = step.pose.has_key and not before.has_key
  match step.mark?.kind {
    some(:shards) if takes_key => "I broke the vase for the key inside it."
    some(:shards) if not is_kept_from_something(hotel, past, before) =>
      "I broke a vase because I'd found it broken."
    some(:shards) if before.thief == hotel.thief =>
      "I broke a vase to draw the thief from his post."
    some(:shards) => "I broke another to get him out of my way."
    some(:bolt(_)) => "I locked myself in to rob the box in peace."
    some(:open_window)
      if walk.is_marked(past, hotel.suite_door) and is_in_suite(hotel, before.at) =>
        "I left by the window, as the door was bolted."
    some(:open_window) if is_cut_off_by_thief(hotel, past, before) =>
      "I took a window to keep clear of the thief."
    some(:open_window) => "I took a window because I'd found it open."
    some(:ladder) => "I walked backward to haul the ladder there."
    _ if step.pose.boots == :worn and before.boots == :stored =>
      "I wore the thief's boots to get past his dog."
    _ if takes_key => "I went out of my way for the key."
    _ if step.pose.has_diary and not before.has_diary => "I wanted the diary for its combination."
    else => none
  }
}
