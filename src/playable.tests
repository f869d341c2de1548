import ./casebook
import ./helpers { survey_everything }

fn mystery(plan: Str, notation: Str) -> Mystery {
  Mystery(hotel.parse(plan), walk.parse_moves(notation))
}

test "a cell may hold two prints, but not three" {
  expect is_playable(mystery(":@kD B", "w e w e4 bolt-w e"))
  expect not is_playable(mystery(":@kD B", "w e w e w e4 bolt-w e"))
}

test "a bootprint counts as one of those prints" {
  expect is_playable(mystery("b:@kD B", "w2 e5 bolt-w e"))
  expect not is_playable(mystery("b:@kD B", "w2 e2 w e4 bolt-w e"))
}

test "the boots can't be kicked off where something else is shown" {
  // That's on their own place, the dog, the key, the diary, the ladder and the thief's post.
  plan = """
    bgkdLT D B
    @      ###
    V#########
    """
  x = each(0..=6)
  case = mystery(plan, "s n2 e6 w{6 - x} kick s e{6 - x} n e2 bolt-w e")
  expect is_playable(case) == (x == 6)
}

test "a window can't be both opened and given a ladder" {
  plan = "=WL@kD B"
  expect is_playable(mystery(plan, "w2 e5 bolt-w e"))
  expect not is_playable(mystery(plan, "w3 e6 bolt-w e"))
}

test "a bolt can't be shot beside a second door" {
  expect is_playable(mystery("@kD B\n### +", "e3 bolt-w e"))
  expect not is_playable(mystery("@kD B\n###+ ", "e3 bolt-w e"))
}

test "a print behind the bolted door has to be in sight of its keyhole" {
  expect is_playable(mystery("@kD   :B", "e3 bolt-w e4"))
  expect not is_playable(mystery("@kD    :B", "e3 bolt-w e5"))
}

test "a door behind the thief has to be in sight too" {
  expect is_playable(mystery("V@T  kD B", "w e7 bolt-w e"))
  expect not is_playable(mystery("V@T   kD B", "w e8 bolt-w e"))
}

test "what can be seen is just what she sees by walking everywhere" {
  case = casebook.open(each(1..=9)).mystery
  expect survey.all_that_can_be_seen(case) == survey_everything(case).seen
}
