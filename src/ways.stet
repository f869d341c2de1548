// Where she could get to, and whether the thief stands in her way. The evidence is ignored.
import ./grid { Cell, Direction }
import ./hotel { Hotel }
import ./walk { Pose, Step }

pub fn is_in_suite(hotel: Hotel, at: Cell) -> Bool {
  can_reach(
    hotel,
    at,
    cell => hotel.tile(cell) == :strongbox,
    is_barred: cell => hotel.tile(cell) == :door,
  )
}

// Whether the thief stands in her only way to the strongbox, or to something that she has yet to
// pick up.
pub fn is_kept_from_something(hotel: Hotel, past: [Step], pose: Pose) -> Bool {
  if not pose.has_necklace
      and is_thief_in_only_way(hotel, past, pose, cell => hotel.tile(cell) == :strongbox) {
    return true
  }

  things = [
    (some(hotel.key), pose.has_key),
    (hotel.diary, pose.has_diary),
    (hotel.ladder, pose.ladder != :stored),
    (hotel.boots, pose.boots != :stored),
  ]
  things.any(
    ((place, is_taken)) => not is_taken
      and is_thief_in_only_way(hotel, past, pose, cell => cell == place)
  )
}

// Whether the thief, at his post, stands in her only way to this place.
pub fn is_guarded(hotel: Hotel, place: Cell) -> Bool {
  is_thief_in_only_way(hotel, [], walk.pose_after(hotel, []), cell => cell == place)
}

// Whether she could get outdoors without a window or passing the dog, but only through the place
// where he stands.
pub fn is_cut_off_by_thief(hotel: Hotel, past: [Step], pose: Pose) -> Bool {
  is_thief_in_only_way(
    hotel,
    past,
    pose,
    cell => hotel.tile(cell) is some(:snow | :path),
    avoiding: hotel.dog,
  )
}

fn is_thief_in_only_way(
  hotel: Hotel,
  past: [Step],
  pose: Pose,
  is_goal: fn(Cell) -> Bool,
  avoiding: Cell? = none,
) -> Bool {
  can_reach(
    hotel,
    pose.at,
    is_goal,
    is_barred: cell => cell == avoiding or is_bolted(hotel, past, cell),
  )
    and not can_reach(
      hotel,
      pose.at,
      is_goal,
      is_barred: cell => cell == pose.thief or cell == avoiding or is_bolted(hotel, past, cell),
    )
}

fn is_bolted(hotel: Hotel, past: [Step], cell: Cell) -> Bool {
  hotel.tile(cell) == :door and walk.is_marked(past, cell)
}

// Whether there's a way to such a cell that uses no window, whatever marks it would leave.
fn can_reach(
  hotel: Hotel,
  from: Cell,
  is_goal: fn(Cell) -> Bool,
  is_barred: fn(Cell) -> Bool,
) -> Bool {
  var reached = Set.of([from]), pending: List<Cell> = [from]
  while pending.pop() is some(at) {
    for direction in Direction.all {
      next = at.toward(direction)
      tile = hotel.tile(next) else continue
      if reached.has(next) or is_barred(next) { continue }
      if is_goal(next) { return true }
      if tile is :wall | :fir | :furniture | :strongbox | :window(_) { continue }
      reached.add(next)
      pending.push(next)
    }
  }

  false
}
