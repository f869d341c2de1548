import ./helpers

fn has_shortcut(plan: Str, notation: Str) -> Bool {
  mystery = Mystery(hotel.parse(plan), walk.parse_moves(notation))
  expect exists(mystery) == helpers.can_skip_a_twist(mystery)
  exists(mystery)
}

test "a crash is needed for a key inside the vase, or for a thief in the way" {
  expect has_shortcut("V@kD B", "w e4 bolt-w e")
  expect not has_shortcut("Y@ D B", "w e4 bolt-w e")
  expect not has_shortcut("V@TkD B", "w e5 bolt-w e")
}

test "a second crash is needed only if one isn't enough" {
  expect not has_shortcut("VkT@V D B", "e w4 e7 bolt-w e")
  expect has_shortcut("VV@TkD B", "w2 e6 bolt-w e")
}

test "the boots are needed only if there's no way around the dog" {
  walked = "w e5 bolt-w e"
  expect not has_shortcut("b@gkD B\n#######", walked)
  expect has_shortcut("b@gkD B\n#:::###", walked)
}

test "the ladder is needed only if there's no other way in" {
  walked = "e w4 e7 bolt-w e"
  expect not has_shortcut("kW.@L D B\n#########", walked)
  expect has_shortcut("kW.@L D B\n+#..#####\n....#####", walked)
}

test "the ladder is a way around the dog, unless it's needed at another window" {
  spare = """
    b@g D B
    #L###W#
    k......
    """
  expect has_shortcut(spare, "s2 w e n2 w e5 bolt-w e")

  needed = """
    #b@g D B
    ##L###W#
    kW......
    """
  expect not has_shortcut(needed, "s2 w2 e2 n2 w e5 bolt-w e")
}
