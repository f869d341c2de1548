// Invents a hidden walk. Each leg is a sensible way to somewhere that she needs to be, so that
// every trail has a reason.
import ./grid { Cell, Direction, opposite }
import ./grounds { Grounds }
import ./hotel { Hotel }
import ./playable { max_prints_in_a_cell }
import ./walk { Move, Pose, Step }

// She keeps out of the snow when she can, and crosses it in straight lines that are easy to read.
const clean_cost = 1
const print_cost = 5
const turn_cost = 3
const overlap_cost = 4

// Returns none if her own prints hem her in.
pub fn invent_walk(grounds: Grounds) -> List<Move>? {
  hotel = grounds.hotel
  var steps = List<Step>()
  for stop in grounds.stops { steps.append(try go_to(hotel, steps, stop)) }

  steps.append(try leg(hotel, steps, hotel.suite_door))
  some(:go(inward)) = steps.last()?.move else panic("she has just walked into the doorway")
  for move in [Move.go(inward), Move.bolt(opposite(inward))] {
    :done(step) =
      walk.next_step(hotel, steps, move) else panic("the suite is clear behind its door")
    steps.push(step)
  }

  for stop in [grounds.strongbox, grounds.suite_window, hotel.start] {
    steps.append(try go_to(hotel, steps, stop))
  }

  steps.map(step => step.move)
}

// She keeps the boots on until she has to climb, and then kicks them off as near as she can.
fn go_to(hotel: Hotel, past: [Step], stop: Cell) -> List<Step>? {
  pose = walk.pose_after(hotel, past)
  some(:window(outward)) = hotel.tile(stop) else return leg(hotel, past, stop)
  if pose.boots != :worn { return leg(hotel, past, stop) }

  is_leaving = pose.has_necklace
  var steps = try leg(
    hotel,
    past,
    if is_leaving { stop.toward(opposite(outward)) } else { nearest_path(hotel, stop) },
  )
  :done(kick) =
    walk.next_step(hotel, past + steps, :kick_off) else panic("she's on a carpet or a path")
  steps.push(kick)
  steps + try leg(hotel, past + steps, stop)
}

fn nearest_path(hotel: Hotel, to: Cell) -> Cell {
  var swept = List<Cell>()
  for y, row in hotel.rows {
    for x, tile in row {
      if tile == :path { swept.push(Cell { x, y }) }
    }
  }

  swept.min_by(cell => cell.distance(to)) else panic("some paths are always swept")
}

// One step of a route, which follows the one at `previous` in the list of those that were tried.
data Stride { cost: Int, step: Step, previous: Size? }

// Finds the cheapest steps that end by going toward `goal`, and disturb nothing else but the
// ground.
fn leg(hotel: Hotel, past: [Step], goal: Cell) -> List<Step>? {
  start = walk.pose_after(hotel, past)
  var prints = Map<Cell, Int>()
  for mark in walk.marks_of(past) { prints.increment(mark.at) }

  var tried = List<Stride>(), settled = Set<(Cell, Move)>(), pending = Heap<Stride>()
  var at = start.at, cost = 0, previous: Size? = none
  loop {
    for direction in Direction.all {
      :done(step) = walk.step_from(hotel, past, Pose { ..start, at }, :go(direction)) else continue
      if at.toward(direction) == goal { return route_to(tried, previous) + [step] }
      if step.pose.differs_beyond_place(start) { continue }

      is_turn = previous is some(index) and tried[index].step.move != step.move
      extra = cost_of(step, is_turn, prints.get(step.pose.at) else 0) else continue
      pending.push(Stride { cost: cost + extra, step, previous }, is_cheaper)
    }

    var next = try pending.pop(is_cheaper)
    while settled.has((next.step.pose.at, next.step.move)) { next = try pending.pop(is_cheaper) }
    settled.add((next.step.pose.at, next.step.move))
    (at, cost, previous) = (next.step.pose.at, next.cost, tried.size)
    tried.push(next)
  }
}

fn is_cheaper(a: Stride, b: Stride) -> Bool { a.cost < b.cost }

// Returns none for a step that she wouldn't take in passing.
fn cost_of(step: Step, is_turn: Bool, prints_there: Int) -> Int? {
  mark = step.mark else return clean_cost
  if not mark.kind.is_print() or prints_there >= max_prints_in_a_cell { return none }
  print_cost + prints_there * overlap_cost + if is_turn { turn_cost } else { 0 }
}

fn route_to(tried: [Stride], last: Size?) -> List<Step> {
  var steps = List<Step>(), next = last
  while next is some(index) {
    steps.push(tried[index].step)
    next = tried[index].previous
  }

  steps.reversed()
}
