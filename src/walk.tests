import ./hotel { parse }

const cabin = """
  #######..
  #@ D BW..
  #Y:#  #..
  ##+####.^
  ..=......
  """

fn walked(notation: Str, plan: Str = cabin) -> List<Step> {
  perform(parse(plan), parse_moves(notation))
}

fn marks(notation: Str, plan: Str = cabin) -> List<Mark> { marks_of(walked(notation, plan)) }

fn mark(x: Int, y: Int, kind: MarkKind) -> Mark { Mark { at: Cell { x, y }, kind } }

fn ending(notation: Str, plan: Str = cabin) -> Pose {
  pose_after(parse(plan), walked(notation, plan))
}

test "dust and snow take a print, and carpets, doors and paths don't" {
  expect marks("e s3 w") == [mark(2, 2, :print(:south)), mark(1, 4, :print(:west))]
}

test "every step onto soft ground leaves another print" {
  expect marks("e s n s") == [mark(2, 2, :print(:south)), mark(2, 2, :print(:south))]
}

test "a vase breaks once, and gives up what's in it" {
  expect marks("s n s") == [mark(1, 2, :shards)]
  expect ending("s").has_key and not ending("e").has_key
}

test "walls, firs and the edge of the grounds stop her" {
  expect walked(each("n", "e s4", "e s3 e6 n")) fails IllegalMove { obstacle: :solid, .. }
}

test "a bolted door stays shut" {
  expect marks("e3 bolt-w") == [mark(3, 1, :bolt(:west))]
  expect walked(each("e3 bolt-w w", "e3 bolt-w bolt-w")) fails IllegalMove {
    obstacle: :bolted_door,
    ..,
  }

  expect walked("bolt-e") fails IllegalMove { index: 0, obstacle: :no_door }
}

test "the strongbox needs its key and a bolted door" {
  expect walked("e3 bolt-w e") fails IllegalMove { obstacle: :no_key, .. }
  expect walked("s n e3 e") fails IllegalMove { obstacle: :no_privacy, .. }
  expect ending("s n e3 bolt-w e")
    == Pose { at: Cell { x: 4, y: 1 }, has_key: true, has_necklace: true, thief: none }
  expect walked("s n e3 bolt-w e e") fails IllegalMove { obstacle: :empty_box, .. }
}

test "if the thief keeps a diary, the strongbox needs that too" {
  plan = "d@kD B"
  expect walked("e3 bolt-w e", plan) fails IllegalMove { obstacle: :no_combination, .. }
  expect ending("w e4 bolt-w e", plan).has_necklace
}

test "a window lets her out but not in" {
  plan = "kD@W.."
  expect marks("e w e2", plan) == [mark(3, 0, :open_window), mark(4, 0, :print(:east))]
  expect walked("e2 w", plan) fails IllegalMove { index: 2, obstacle: :high_window }
}

test "the thief blocks her way until a crash draws him off, and then blocks that place" {
  plan = "V V@TDk"
  expect walked(each("e", "w2 e", "w e w"), plan) fails IllegalMove { obstacle: :thief, .. }
  expect ending("w e4", plan).has_key
  expect ending("w3 e6", plan).thief == Cell { x: 0, y: 0 }
}

test "her prints point backward from taking up the ladder until she climbs it" {
  plan = "DL@..Wk"
  expect marks("w e5 w2", plan) == [
    mark(3, 0, :print(:west)),
    mark(4, 0, :print(:west)),
    mark(5, 0, :ladder),
    mark(4, 0, :print(:west)),
  ]
  expect ending("w e5", plan).has_key
}

test "the ladder stays at its window, and lets her in again" {
  plan = "DL@.Wk"
  expect ending("w e3 w3 e4", plan).ladder == :placed
  expect marks("w e3 w3 e4", plan).count(left => left.kind == :ladder) == 1
  expect walked("w e3 w6", "kW.L@.WD") fails IllegalMove { obstacle: :high_window, .. }
}

test "in the boots she leaves bootprints, which point backward while she hauls the ladder" {
  expect marks("w2 e4", "b.@.LkD")
    == [mark(1, 0, :print(:west)), mark(1, 0, :bootprint(:east)), mark(3, 0, :bootprint(:east))]
  expect marks("w2 e3", "bL@:kD") == [mark(3, 0, :bootprint(:west))]
}

test "the dog stays put, and lets her by only in the boots" {
  plan = "bV@gkD"
  expect walked(each("e", "w e2"), plan) fails IllegalMove { obstacle: :dog, .. }
  expect ending("w2 e4", plan).has_key
}

test "in the boots, no window lets her by" {
  // A shut one, an open one, one that she brings the ladder to, and one that has it already.
  (plan, notation) =
    each(("kDb@W.", "w e2"), ("kDb@W.", "e w2 e2"), ("kDbL@.W", "w2 e4"), ("kDbL@.W", "w e3 w4 e4"))
  expect walked(notation, plan) fails IllegalMove { obstacle: :big_boots, .. }
}

test "the boots come off only on a carpet or a path, and can't be put on again" {
  plan = "b@=.:+VkD"
  expect marks("w e kick", plan) == [mark(1, 0, :boots)]
  expect marks("w e2 kick w2 e3", plan) == [mark(2, 0, :boots), mark(3, 0, :print(:east))]
  expect walked("w e{each(3..=6)} kick", plan) fails IllegalMove { obstacle: :no_clean_ground, .. }
  expect walked(each("kick", "w e kick kick"), plan) fails IllegalMove { obstacle: :no_boots, .. }
}

expect parse_moves("e2 n bolt-w") == [:go(:east), :go(:east), :go(:north), :bolt(:west)]
expect parse_moves(each("x", "ee", "bolt-", "é")) fails UnknownMove { .. }
