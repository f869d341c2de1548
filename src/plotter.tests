import random
import ./mystery { Mystery }
import ./plots

test "a leg goes a long way round by the path to save a few prints" {
  yard = hotel.parse("@...k\n=...=\n=====\nD####")
  expect leg(yard, [], yard.key)?.map(step => step.move) == some(walk.parse_moves("s2 e4 n2"))
}

test "a leg breaks no vase and picks nothing up on the way" {
  corridor = hotel.parse(each("@V kD", "@L kD", "@d kD"))
  expect leg(corridor, [], corridor.key) is none
}

test "a plotted walk is legal, and gets the necklace" (seed: Int) {
  var rng = random.new(seed)
  site = grounds.lay_out(edit rng, plots.at(seed))
  moves = invent_walk(site) else return
  mystery = Mystery(site.hotel, moves)
  expect walk.pose_after(site.hotel, mystery.hidden_walk).at == site.hotel.start
}

test "most hotels can be plotted" {
  var rng = random.new(1), plotted = 0
  for index in 0..50 {
    site = grounds.lay_out(edit rng, plots.at(index))
    if invent_walk(site) is not none { plotted += 1 }
  }

  expect plotted >= 25
}
