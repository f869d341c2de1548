test "a hotel has six named pavilions, and everything that a case needs" (seed: Int) {
  var rng = random.new(seed)
  grounds = lay_out(edit rng)
  built = grounds.hotel
  expect built.width() == width and built.height() == height and grounds.signs.size == 6
  expect built.thief is not none and built.tile(grounds.strongbox) == :strongbox
  expect built.tile(grounds.suite_window) is some(:window(_))

  stops = grounds.errands.flat_map(errand => errand)
  expect stops.has(built.key)
  expect stops.any(stop => stop == built.diary) and stops.any(stop => stop == built.ladder)
  expect stops.any(stop => built.tile(stop) == :vase)
}

test "a sign covers nothing but wall" (seed: Int) {
  var rng = random.new(seed)
  grounds = lay_out(edit rng)
  for sign in grounds.signs {
    for column in 0..sign.text.size {
      expect grounds.hotel.tile(Cell { x: sign.at.x + column / 2, y: sign.at.y }) == :wall
    }
  }
}
