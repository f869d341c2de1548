test "a hotel has six named pavilions, and everything that its plot needs" (seed: Int) {
  var rng = random.new(seed)
  plot = plots.at(seed)
  grounds = lay_out(edit rng, plot)
  built = grounds.hotel
  expect built.width() == width and built.height() == height and grounds.signs.size == 6
  expect (built.thief is not none) == plot.has(:thief)
    and built.tile(grounds.strongbox) == :strongbox
  expect built.tile(grounds.suite_window) is some(:window(_))

  expect (built.tile(built.key) == :vase) == plot.has(:key_in_vase)
  expect (built.ladder is not none) == plot.has(:ladder)
  expect (built.boots is not none) == plot.has(:boots)
    and (built.dog is not none) == plot.has(:boots)

  for thing in [some(built.key), built.diary, built.ladder, built.boots] {
    if thing is some(cell) { expect grounds.stops.has(cell) }
  }

  expect grounds.stops.count(stop => built.tile(stop) == :vase)
    == if plot.has(:second_crash) { 2 } else { 1 }
}

test "a sign covers nothing but wall" (seed: Int) {
  var rng = random.new(seed)
  grounds = lay_out(edit rng, plots.at(seed))
  for sign in grounds.signs {
    for column in 0..sign.text.size {
      expect grounds.hotel.tile(Cell { x: sign.at.x + column / 2, y: sign.at.y }) == :wall
    }
  }
}
