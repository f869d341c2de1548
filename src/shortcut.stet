// Looks for a legal walk to the necklace that skips part of a case's plot. It ignores the evidence,
// so she may leave any marks.
import ./grid { Cell }
import ./hotel { Hotel }
import ./mystery { Mystery }
import ./walk { Mark, Pose, Step }

// What a walk has taken so far.
data Effort { crashes: Int, has_climbed: Bool, has_worn_boots: Bool }

fn effort_of(steps: [Step], pose: Pose) -> Effort {
  Effort {
    crashes: steps.count(step => step.mark?.kind == :shards),
    has_climbed: pose.ladder == :placed,
    has_worn_boots: pose.boots != :stored,
  }
}

fn Effort.skips_part_of(self, whole: Effort) -> Bool {
  @crashes < whole.crashes
    or (whole.has_climbed and not @has_climbed)
    or (whole.has_worn_boots and not @has_worn_boots)
}

// A pose, and those of the steps before it whose marks change what she can do.
data Position { pose: Pose, past: List<Step> }

// Whether she can get the necklace with fewer crashes than the hidden walk, or without a ladder or
// boots that it uses.
pub fn exists(mystery: Mystery) -> Bool {
  hotel = mystery.hotel
  whole = effort_of(mystery.hidden_walk, walk.pose_after(hotel, mystery.hidden_walk))

  // The cells that she has reached, for each state of everything else.
  var reached = Map<(Pose, List<Mark>), Set<Cell>>()
  var pending: List<Position> = [Position { pose: walk.pose_after(hotel, []), past: [] }]
  while pending.pop() is some(position) {
    // Effort never shrinks, so a walk that has made all of it is no shortcut.
    if not effort_of(position.past, position.pose).skips_part_of(whole) { continue }
    if position.pose.has_necklace { return true }

    state = (Pose { ..position.pose, at: hotel.start }, walk.marks_of(position.past))
    pending.append(roam(hotel, position, edit reached.get_or_insert(state, Set())))
  }

  false
}

// Goes everywhere new that she can without changing anything, and returns the positions that are
// one change further on.
fn roam(hotel: Hotel, from: Position, edit reached: Set<Cell>) -> List<Position> {
  var next = List<Position>(), pending: List<Cell> = [from.pose.at]
  while pending.pop() is some(at) {
    if reached.has(at) { continue }
    reached.add(at)

    pose = Pose { ..from.pose, at }
    for move in walk.all_moves {
      // Bolting any other door could only get in her way.
      if move is :bolt(_) and move.target(at) != hotel.suite_door { continue }
      :done(step) = walk.step_from(hotel, from.past, pose, move) else continue

      if step.mark?.kind is some(:shards | :bolt(_) | :ladder) {
        next.push(Position { pose: step.pose, past: from.past + [step] })
      } else if step.pose.differs_beyond_place(pose) {
        next.push(Position { pose: step.pose, past: from.past })
      } else {
        pending.push(step.pose.at)
      }
    }
  }

  next
}
