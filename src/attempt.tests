import ./grid { Cell }
import ./helpers { after }
import ./hotel

const lodge_plan = """
  #k###B#
  #..=D #
  # .=###
  #@  V##
  """

// Out over the snow for the key, and on along the path.
const hidden = "n3 s e4 bolt-w n"

fn lodge() -> Mystery { Mystery(hotel.parse(lodge_plan), walk.parse_moves(hidden)) }

fn print(x: Int, y: Int, toes: grid.Direction) -> Mark {
  Mark { at: Cell { x, y }, kind: :print(toes) }
}

test "the hidden walk wins, but only on its last step" {
  expect after(lodge(), hidden).is_won()
  expect not after(lodge(), "n3 s e4 bolt-w").is_won()
}

test "detours over carpet and path change nothing" {
  expect after(lodge(), "e2 n s w2 n3 s e2 s2 n2 e2 bolt-w n").is_won()
}

test "the necklace isn't enough while a trace is still owed" {
  attempt = after(Mystery(hotel.parse(":@kD B"), walk.parse_moves("w e4 bolt-w e")), "e3 bolt-w e")
  expect attempt.pose().has_necklace and not attempt.is_won()
}

test "a print on clean snow, the wrong way round or once too often is refused" {
  (before, direction, mark) = each(
    ("n", grid.Direction.east, print(2, 2, :east)),
    ("e2 n2", grid.Direction.west, print(2, 1, :west)),
    ("n2 s", grid.Direction.north, print(1, 1, :north)),
  )
  var attempt = after(lodge(), before)
  expect attempt.advance(:go(direction)) == :unforeseen(mark)
  expect attempt.steps == after(lodge(), before).steps
}

test "a vase that was whole can't be broken, nor a door bolted from the wrong side" {
  var attempt = after(lodge(), "e2")
  expect attempt.advance(:go(:east)) == :unforeseen(Mark { at: Cell { x: 4, y: 3 }, kind: :shards })
  attempt = after(lodge(), "e2 n2")
  expect attempt.advance(:bolt(:east))
    == :unforeseen(Mark { at: Cell { x: 4, y: 1 }, kind: :bolt(:east) })
}

test "rewinding takes back the marks and the key" {
  var attempt = after(lodge(), "n3")
  expect attempt.pose().has_key and attempt.times_owed(print(1, 1, :north)) == 0
  attempt.rewind_to(1)
  expect not attempt.pose().has_key and attempt.times_owed(print(1, 1, :north)) == 1
}

test "a print and a bootprint don't stand in for each other" {
  porch = hotel.parse("b@:kD B")
  var attempt = Attempt(Mystery(porch, walk.parse_moves("w e5 bolt-w e")))
  expect attempt.advance(:go(:east)) == :unforeseen(print(2, 0, :east))

  attempt = after(Mystery(porch, walk.parse_moves("e4 bolt-w e")), "w e")
  expect attempt.advance(:go(:east))
    == :unforeseen(Mark { at: Cell { x: 2, y: 0 }, kind: :bootprint(:east) })
}
