import ./attempt

test "the first case has footprints, a broken vase and a door locked from within" {
  mystery = blue_vase().mystery
  expect mystery.traces.any(mark => mark.kind is :print(_))
  expect mystery.traces.any(mark => mark.kind is :shards)
  expect mystery.traces.has(walk.Mark { at: mystery.hotel.suite_door, kind: :bolt(:west) })
  expect attempt.wins(mystery, mystery.hidden_walk)
}
