import ./grid { Cell }

fn mystery(notation: Str) -> Mystery { Mystery(hotel.parse("k:@D B"), walk.parse_moves(notation)) }

test "the traces are the hidden walk's marks" {
  expect mystery("w2 e4 bolt-w e").traces == [
    Mark { at: Cell { x: 1, y: 0 }, kind: :print(:west) },
    Mark { at: Cell { x: 1, y: 0 }, kind: :print(:east) },
    Mark { at: Cell { x: 3, y: 0 }, kind: :bolt(:west) },
  ]
}

test "a hidden walk has to be legal and recover the necklace" {
  expect mystery("w3") fails walk.IllegalMove { index: 2, .. }
  expect mystery("w2 e4 bolt-w") fails NecklaceNotRecovered {}
}
