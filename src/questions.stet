// What she's asked before she gives up a case.
import ./app { Question }

pub fn ask(question: Question) -> Text {
  "Give up this case? Press y to {offer(question)}, or any other key to carry on."
}

// What `y` does.
pub fn offer(question: Question) -> Text {
  match question {
    :quit => "quit"
    :skip_to(number) => "open case {number}"
  }
}
