// Puts the solver's hints into words.
import ./attempt { Attempt }
import ./glyphs
import ./grid { opposite }
import ./solver { Hint }
import ./walk { Move }

pub fn tell(hint: Hint, attempt: Attempt) -> Text {
  match hint {
    :head_for(cell, move) =>
      "It can all still come true. {instinct(move, cell == attempt.pose().at)}"
    :go_back_to(count) => {
      ago = (attempt.steps.size - count).with_noun("step", "steps")
      "No walk from here fits the evidence. You went wrong {ago} ago. Press i again to go back there."
    }
  }
}

fn instinct(move: Move, is_underfoot: Bool) -> Text {
  match move {
    :go(direction) if is_underfoot => "Your instinct is to step off the place that's marked {glyphs.hint_underfoot}, and come back heading {direction}."
    :go(direction) =>
      "Your instinct is to walk into the place that's marked {glyphs.hint}, heading {direction}."
    :bolt(side) if is_underfoot => "Your instinct is to leave the doorway that's marked {glyphs.hint_underfoot}, and bolt it from its {opposite(side)} side."
    :bolt(side) => "Your instinct is to bolt the door that's marked {glyphs.hint}, from its {opposite(side)} side."
    :kick_off if is_underfoot => "Your instinct is to stay in the place that's marked {glyphs.hint_underfoot}, and press x to kick off the boots."
    :kick_off => "Your instinct is to go to the place that's marked {glyphs.hint}, and press x to kick off the boots."
  }
}
