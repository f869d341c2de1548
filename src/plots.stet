// The plots of the invented cases, and the ways in which a plot's twists can hang together.
import random { Rng }

pub type Twist = key_in_vase | thief | second_crash | ladder | boots

pub type Plot = List<Twist>

// The cases take these in turn. Each has a crash, for the key or for the thief, and only he makes a
// second one necessary. The three plots without him come twice, or he'd be missing too seldom.
const rota: List<Plot> = [
  [:thief, :ladder],
  [:key_in_vase, :thief, :boots],
  [:thief, :second_crash],
  [:key_in_vase, :ladder, :boots],
  [:key_in_vase, :thief],
  [:thief, :second_crash, :boots],
  [:key_in_vase, :ladder],
  [:thief, :ladder, :boots],
  [:key_in_vase, :thief, :second_crash],
  [:key_in_vase, :boots],
  [:thief, :second_crash, :ladder],
  [:key_in_vase, :thief, :ladder],
  [:thief, :boots],
  [:key_in_vase, :ladder, :boots],
  [:key_in_vase, :thief, :second_crash, :boots],
  [:key_in_vase, :ladder],
  [:thief, :second_crash, :ladder, :boots],
  [:key_in_vase, :thief, :ladder, :boots],
  [:key_in_vase, :boots],
  [:key_in_vase, :thief, :second_crash, :ladder],
]

// The plot of the invented case that has this many before it.
pub fn at(index: Int) -> Plot { rota[index.floor_mod(rota.size)] }

// Something that she goes for. The vase is one that she breaks only to draw the thief from his
// post.
pub type Errand = key | diary | vase | ladder | boots | necklace

// What stands in the way of each errand. That's always something that an earlier errand deals with.
pub data Scheme {
  plot: Plot,
  // In the order of the hidden walk, which ends with the necklace.
  errands: List<Errand>,
  // The key or the diary. So she can't spare the ladder to get into the suite past its guards.
  in_loft: Errand? = none,
  behind_dog: Errand? = none,
  behind_thief: Errand? = none,
}

// Whether the first vase stands in the way to the suite, so that the thief then blocks it. The
// second is in the room that he was guarding. Otherwise any second vase is the one with the key.
pub fn Scheme.has_vase_by_suite(self) -> Bool {
  @plot.has(:second_crash) and not @plot.has(:key_in_vase)
}

// The errands that need a room apart from the suite.
pub fn Scheme.errands_elsewhere(self) -> List<Errand> {
  @errands.filter(errand => errand != :necklace and (errand != :vase or not @has_vase_by_suite()))
}

// Picks a scheme at random, with at most this many errands away from the suite.
pub fn scheme(edit rng: Rng, plot: Plot, max_rooms: Int) -> Scheme {
  loop {
    draft = propose(edit rng, plot) else continue
    if draft.errands_elsewhere().size <= max_rooms { return draft }
  }
}

// Returns none if the errands fall in an order that leaves the dog or the thief nothing to guard.
fn propose(edit rng: Rng, plot: Plot) -> Scheme? {
  needs: List<Errand> = if rng.below(2) == 0 { [:key] } else { [:key, :diary] }
  var errands = copy needs
  if plot.has(:second_crash) or not plot.has(:key_in_vase) { errands.push(:vase) }
  if plot.has(:boots) { errands.push(:boots) }
  rng.shuffle(edit errands)

  var draft = Scheme { plot, errands: errands + [Errand.necklace] }
  if plot.has(:ladder) {
    in_loft = needs[rng.below(needs.size)]
    draft.in_loft = in_loft
    draft.errands.insert(draft.turn_of(in_loft), :ladder)
  }

  if plot.has(:thief) {
    draft.behind_thief = try rng.choice(draft.errands.filter(errand => draft.suits_thief(errand)))
  }

  if plot.has(:boots) {
    draft.behind_dog = try rng.choice(draft.errands.filter(errand => draft.suits_dog(errand)))
  }

  draft
}

fn Scheme.turn_of(self, errand: Errand) -> Size {
  @errands.find(errand) else panic("it's one of the errands")
}

fn Scheme.suits_thief(self, errand: Errand) -> Bool {
  first_crash = if @errands.has(:vase) { Errand.vase } else { :key }
  if @turn_of(errand) <= @turn_of(first_crash) or errand == @in_loft { return false }
  if not @plot.has(:second_crash) { return true }

  // He has to keep her from the second vase, or that one crash would do for both.
  if @has_vase_by_suite() {
    errand != :necklace
  } else {
    errand == if @in_loft == :key { Errand.ladder } else { :key }
  }
}

fn Scheme.suits_dog(self, errand: Errand) -> Bool {
  // Only the suite has room for two guards.
  if errand == :vase or errand == @in_loft or (errand == @behind_thief and errand != :necklace) {
    return false
  }

  // She would have to kick off the boots to climb into the loft on the way.
  (boots, dog) = (@turn_of(:boots), @turn_of(errand))
  boots < dog and not @errands[boots..dog].any(between => between == @in_loft)
}
