test "neighbors never share a plot, and any 40 in a row are varied" {
  // The plots repeat, so these are all the runs that there are.
  first = each(0..rota.size)
  run = List.filled_by(40, index => Set.of(at(first + index)))
  expect run[0] != run[1] and 2 <= run[0].size <= 4

  var distinct = List<Set<Twist>>()
  for plot in run { distinct.push_unique(plot) }
  expect distinct.size >= 10
  for twist in Twist.all { expect 8 <= run.count(plot => plot.has(twist)) <= 32 }
}

test "a scheme has a guard or a loft just for the twists of its plot" (seed: Int) {
  var rng = random.new(seed)
  for plot in rota {
    drawn = scheme(edit rng, plot, max_rooms: 4)
    expect drawn.errands.last() == :necklace and drawn.errands_elsewhere().size <= 4
    expect (drawn.behind_thief is not none) == plot.has(:thief)
    expect (drawn.behind_dog is not none) == plot.has(:boots)
    expect (drawn.in_loft is some(:key | :diary)) == plot.has(:ladder)
  }
}

test "one plot has many schemes" {
  var rng = random.new(1), guarded = Set<Errand?>()
  for _ in 0..100 {
    guarded.add(scheme(edit rng, [:key_in_vase, :ladder, :boots], max_rooms: 4).behind_dog)
  }

  expect guarded == Set.of([some(Errand.key), Errand.diary, Errand.ladder, Errand.necklace])
}
