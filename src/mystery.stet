// A case: a hotel, a hidden walk through it, and the traces that the walk leaves.
import ./hotel { Hotel }
import ./walk { Mark, Move, Step, is_legal, recovers_necklace, times_made }

pub type Mystery {
  pub readonly hotel: Hotel,
  pub readonly hidden_walk: List<Step>,
  pub readonly traces: List<Mark>,
}
  // The traces are just those of a legal walk that recovers the necklace.
  claim is_legal(@hotel, @hidden_walk) and recovers_necklace(@hidden_walk)
  claim every mark: Mark {
    @traces.count(each => each == mark) == times_made(@hidden_walk, mark)
  }

pub data NecklaceNotRecovered {}

pub fn Mystery.new(take hotel: Hotel, moves: [Move]) -> Mystery {
  hidden_walk = walk.perform(hotel, moves)
  if not walk.pose_after(hotel, hidden_walk).has_necklace { fail NecklaceNotRecovered {} }
  Mystery { hotel, traces: walk.marks_of(hidden_walk), hidden_walk }
}
