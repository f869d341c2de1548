test "a plan gives the tiles and the places" {
  hotel = parse("#@ D W.\n#Y:#B#=")
  expect hotel.width() == 7 and hotel.height() == 2
  expect hotel.start == Cell { x: 1, y: 0 } and hotel.suite_door == Cell { x: 3, y: 0 }
  expect hotel.tile(hotel.start) == :carpet and hotel.tile(hotel.suite_door) == :door
  expect hotel.tile(hotel.key) == :vase
}

test "a window faces the outdoors" {
  expect parse("@kD W.").tile(Cell { x: 4, y: 0 }) == :window(:east)
  expect parse("=W @kD").tile(Cell { x: 1, y: 0 }) == :window(:west)
}

test "there's nothing beyond the edge" {
  cell = each(Cell { x: -1, y: 0 }, Cell { x: 3, y: 0 }, Cell { x: 0, y: -1 }, Cell { x: 0, y: 1 })
  expect parse("@kD").tile(cell) is none
}

expect parse("@kD\n#") fails :not_a_rectangle
expect parse("@kD!") fails :unknown_symbol(Cell { x: 3, y: 0 })
expect parse("@kD W ") fails :window_without_view(Cell { x: 4, y: 0 })
expect parse("@D") fails :missing("key")
expect parse("") fails :missing("start")
