import ./casebook
import ./grid { Cell, Direction }
import ./hotel { Tile }
import ./walk { Mark, Pose }

fn reasons_for(number: casebook.Number) -> List<Text> {
  mystery = casebook.open(number).mystery
  var attempt = Attempt(mystery)
  for step in mystery.hidden_walk { expect attempt.advance(step.move) is none }
  of(attempt)
}

test "each odd trace gets its reason, in the order of the walk" {
  expect reasons_for(1) == [
    "I broke the vase for the key inside it.",
    "I locked myself in to rob the box in peace.",
    "I left by the window, as the door was bolted.",
  ]
  expect reasons_for(2) == [
    "I went out of my way for the key.",
    "I broke a vase to draw the thief from his post.",
    "I locked myself in to rob the box in peace.",
    "I left by the window, as the door was bolted.",
  ]
  expect reasons_for(3) == [
    "I walked backward to haul the ladder there.",
    "I broke the vase for the key inside it.",
    "I locked myself in to rob the box in peace.",
    "I left by the window, as the door was bolted.",
  ]
  expect reasons_for(4) == [
    "I broke a vase to draw the thief from his post.",
    "I wanted the diary for its combination.",
    "I took a window to keep clear of the thief.",
    "I went out of my way for the key.",
    "I broke another to get him out of my way.",
    "I locked myself in to rob the box in peace.",
    "I left by the window, as the door was bolted.",
  ]
}

const post_reason = "I broke a vase to draw the thief from his post."
const another_reason = "I broke another to get him out of my way."
const broken_reason = "I broke a vase because I'd found it broken."

// The reason for the last of these moves.
fn last_reason(plan: Str, notation: Str) -> Text? {
  site = hotel.parse(plan)
  steps = walk.perform(site, walk.parse_moves(notation))
  reason(site, steps[..steps.size - 1], steps[steps.size - 1])
}

test "a vase is put down to a thief who keeps her from the strongbox or from something to pick up" {
  expect last_reason(each("V@TkDB", "V@kTDB", "V@TgDB\n#k####"), "w") == post_reason
  expect last_reason("BDk@T{each("d", "L", "b")}\n###V##", "s") == post_reason
}

test "a thief who's absent, guards nothing or can be walked around isn't why she broke a vase" {
  plan = each("V@kDB", "V@ T \n#kDB#", "V@T DB\n#k  ##", "V@T DB\n#kg ##")
  expect last_reason(plan, "w") == broken_reason
}

test "a window isn't a way around the thief, and a bolted door isn't either" {
  expect last_reason("V@TkDB\n#W#W##\n......", "w") == post_reason
  plan = "V@T DB\n#+k ##"
  expect last_reason(plan, "w") == broken_reason and last_reason(plan, "bolt-s w") == post_reason
}

test "a second vase is put down to him only if the first brought him into her way" {
  expect last_reason("V @VkDB\n##T####", "e w3") == another_reason
  expect last_reason("V @kDB\n#TV###", "s n w2") == broken_reason
}

test "he isn't blamed for keeping her from what she already has" {
  // She breaks the first vase on her way to the diary, and goes back by the window.
  plan = """
    dV@kDB
    W#V#T#
    ==+###
    """
  expect last_reason(plan, "w e s") == another_reason
  expect last_reason(plan, "w2 s2 e2 n") == broken_reason
}

const bolt_reason = "I left by the window, as the door was bolted."
const thief_reason = "I took a window to keep clear of the thief."
const plain_reason = "I took a window because I'd found it open."

// Tries real steps, other than onto a window. The thief stays put, whatever she breaks.
fn can_walk_outdoors(hotel: Hotel, past: [Step], pose: Pose) -> Bool {
  var reached = Set.of([pose.at]), pending: List<Cell> = [pose.at]
  while pending.pop() is some(at) {
    for direction in Direction.all {
      :done(step) = walk.step_from(hotel, past, Pose { ..pose, at }, :go(direction)) else continue
      tile = hotel.tile(step.pose.at)
      if tile is some(:snow | :path) { return true }
      if tile is some(:window(_)) or reached.has(step.pose.at) { continue }
      reached.add(step.pose.at)
      pending.push(step.pose.at)
    }
  }

  false
}

fn cells_where(hotel: Hotel, is_wanted: fn(Tile) -> Bool) -> List<Cell> {
  var cells = List<Cell>()
  for y, row in hotel.rows {
    for x, tile in row {
      if is_wanted(tile) { cells.push(Cell { x, y }) }
    }
  }

  cells
}

// Opens each window, with the thief in each place indoors or absent, and with each door bolted or
// none. Returns the reasons that came up.
fn check_every_window(hotel: Hotel, suite_window: Cell) -> Set<Text> {
  indoors = cells_where(hotel, tile => tile is :carpet | :dust | :door | :vase)
  doors = cells_where(hotel, tile => tile == :door)
  var given = Set<Text>()
  for window in cells_where(hotel, tile => tile is :window(_)) {
    some(:window(outward)) = hotel.tile(window) else panic("it's a window")
    for thief in indoors.map(cell => some(cell)) + [none] {
      for bolted in doors.map(cell => some(cell)) + [none] {
        pose = Pose { at: window.toward(grid.opposite(outward)), thief }
        mark = bolted.map(at => Mark { at, kind: :bolt(:north) })
        past = [Step { move: :bolt(:north), pose, mark }]
        :done(step) = walk.next_step(hotel, past, :go(outward)) else panic("she can open it")
        text = reason(hotel, past, step) else panic("every window has a reason")
        given.add(text)

        // Whatever is blamed was in her way: it shuts her in, and without it she could walk out.
        alone = Pose { ..pose, thief: none }
        is_thief_in_the_way =
          can_walk_outdoors(hotel, past, alone) and not can_walk_outdoors(hotel, past, pose)
        if text == thief_reason { expect is_thief_in_the_way }
        if text == bolt_reason {
          // The boots take her past any dog, as they did on her way in.
          booted = Pose { ..alone, boots: :worn }
          expect can_walk_outdoors(hotel, [], booted) and not can_walk_outdoors(hotel, past, booted)
        }

        expect text
          == if window == suite_window and bolted == hotel.suite_door {
            bolt_reason
          } else if is_thief_in_the_way {
            thief_reason
          } else {
            plain_reason
          }
      }
    }
  }

  given
}

test "a window's reason is the first that fits, wherever the thief is and whichever door is bolted" {
  set_time_limit(120s)
  mystery = casebook.open(each(1..=11)).mystery

  // Every hidden walk ends by leaving the suite.
  suite_window = mystery.traces.last_where(mark => mark.kind == :open_window)?.at
    else panic("she leaves by a window")
  expect check_every_window(mystery.hotel, suite_window)
    .has_all(Set.of([bolt_reason, plain_reason]))
}

test "the same holds of a hall with two windows and two ways out, one past a vase" {
  plan = """
    ...........
    .#W###W###.
    .#   # B##.
    .W @ D  k#.
    .#V#:#####.
    .#+#+#.....
    ..=........
    """
  expect check_every_window(hotel.parse(plan), Cell { x: 6, y: 1 }).size == 3
}

test "a way past the dog isn't a way outdoors" {
  // With the thief by the east door, the only other way out is past the dog.
  plan = """
    .....=.....
    .####W####.
    .+ g @   +.
    .####D####.
    .#Bbk    W.
    .#########.
    """
  expect check_every_window(hotel.parse(plan), Cell { x: 9, y: 4 }).has(thief_reason)
}
