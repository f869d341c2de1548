// The laws of a step, as README.md tells them to a player. They're worded from the marks that a
// walk has left, and use none of the helpers that `next_step` is built from.
part of walk

spec fn was_left(past: [Step], at: Cell, kind: MarkKind) -> Bool {
  any step in past { step.mark == Mark { at, kind } }
}

spec fn is_bolted(past: [Step], door: Cell) -> Bool {
  any step in past {
    step.mark is some(Mark { at, kind: :bolt(_) }) and at == door
  }
}

spec fn has_been_to(steps: [Step], cell: Cell) -> Bool {
  any step in steps { step.pose.at == cell }
}

// Neither the thief nor his dog keeps her from this cell.
spec fn is_unguarded(hotel: Hotel, pose: Pose, cell: Cell) -> Bool {
  pose.thief != cell and (hotel.dog != cell or pose.boots == :worn)
}

spec fn leaves(outcome: Outcome, at: Cell, kind: MarkKind) -> Bool {
  outcome is :done(step) and step.mark == Mark { at, kind }
}

spec fn enters_cleanly(outcome: Outcome, cell: Cell) -> Bool {
  outcome is :done(step) and step.pose.at == cell and step.mark is none
}

spec fn enters_leaving(outcome: Outcome, cell: Cell, kind: MarkKind) -> Bool {
  outcome is :done(step) and step.pose.at == cell and step.mark == Mark { at: cell, kind }
}

spec fn fits_its_tile(hotel: Hotel, mark: Mark) -> Bool {
  match mark.kind {
    :print(_) | :bootprint(_) => hotel.tile(mark.at) is some(:snow | :dust)
    :shards => hotel.tile(mark.at) is some(:vase)
    :bolt(_) => hotel.tile(mark.at) is some(:door)
    :open_window | :ladder => hotel.tile(mark.at) is some(:window(_))
    :boots => hotel.tile(mark.at) is some(:carpet | :path)
  }
}

pub proof fn each_mark_is_on_its_own_kind_of_tile(hotel: Hotel, steps: [Step]) {
  require is_legal(hotel, steps)
  claim every step in steps {
    if step.mark is some(mark) { fits_its_tile(hotel, mark) }
  }
}

pub proof fn she_wakes_with_nothing(hotel: Hotel) {
  spec pose = pose_after(hotel, [])
  claim pose.at == hotel.start and pose.thief == hotel.thief and pose.ladder == :stored
  claim not pose.has_key and not pose.has_diary and not pose.has_necklace and pose.boots == :stored
}

pub proof fn a_print_points_the_way_she_faces(hotel: Hotel, past: [Step], direction: Direction) {
  spec before = pose_after(hotel, past)
  spec target = before.at.toward(direction)

  require hotel.tile(target) is some(:snow | :dust) and is_unguarded(hotel, before, target)

  // The toes point ahead of her, unless she's hauling the ladder, when they point at the cell that
  // she came from. It's a bootprint just if she's wearing the boots.
  claim next_step(hotel, past, :go(direction)) is :done(step)
    and step.pose.at == target
    and step.mark is some(Mark { at, kind })
    and at == target
    and kind is :print(toes) | :bootprint(toes)
    and (kind is :bootprint(_)) == (before.boots == :worn)
    and if before.ladder == :hauled { target.toward(toes) == before.at } else { toes == direction }
}

pub proof fn a_vase_breaks_once(hotel: Hotel, past: [Step], direction: Direction) {
  spec before = pose_after(hotel, past)
  spec vase = before.at.toward(direction)
  spec outcome = next_step(hotel, past, :go(direction))

  require is_legal(hotel, past) and hotel.tile(vase) == :vase and is_unguarded(hotel, before, vase)

  claim if was_left(past, vase, :shards) {
    enters_cleanly(outcome, vase)
  } else {
    enters_leaving(outcome, vase, :shards)
  }

  each_mark_is_on_its_own_kind_of_tile(hotel, past)
}

pub proof fn a_window_lets_her_out(hotel: Hotel, past: [Step], outward: Direction) {
  spec before = pose_after(hotel, past)
  spec window = before.at.toward(outward)
  spec outcome = next_step(hotel, past, :go(outward))

  require is_legal(hotel, past) and hotel.tile(window) == :window(outward)
  require is_unguarded(hotel, before, window) and before.boots != :worn

  // One that she has climbed in by is already open.
  claim if was_left(past, window, :open_window) or was_left(past, window, :ladder) {
    enters_cleanly(outcome, window)
  } else {
    enters_leaving(outcome, window, :open_window)
  }

  each_mark_is_on_its_own_kind_of_tile(hotel, past)
}

pub proof fn getting_in_takes_the_ladder(hotel: Hotel, past: [Step], direction: Direction) {
  spec before = pose_after(hotel, past)
  spec window = before.at.toward(direction)
  spec outcome = next_step(hotel, past, :go(direction))

  require hotel.tile(window) is some(:window(outward)) and direction != outward
  require is_unguarded(hotel, before, window) and before.boots != :worn

  claim if before.ladder == :hauled {
    enters_leaving(outcome, window, :ladder)
  } else if was_left(past, window, :ladder) {
    enters_cleanly(outcome, window)
  } else {
    outcome == :blocked(:high_window)
  }
}

pub proof fn an_unbolted_door_can_be_bolted(hotel: Hotel, past: [Step], side: Direction) {
  spec before = pose_after(hotel, past)
  spec door = before.at.toward(side)
  spec outcome = next_step(hotel, past, :bolt(side))

  require is_legal(hotel, past)

  claim if hotel.tile(door) != :door {
    outcome == :blocked(:no_door)
  } else if is_bolted(past, door) {
    outcome == :blocked(:bolted_door)
  } else {
    leaves(outcome, door, :bolt(side))
  }

  claim if outcome is :done(step) { step.pose == before }

  each_mark_is_on_its_own_kind_of_tile(hotel, past)
}

pub proof fn a_door_lets_her_by_until_bolted(hotel: Hotel, past: [Step], direction: Direction) {
  spec before = pose_after(hotel, past)
  spec door = before.at.toward(direction)
  spec outcome = next_step(hotel, past, :go(direction))

  require is_legal(hotel, past) and hotel.tile(door) == :door and is_unguarded(hotel, before, door)

  claim if is_bolted(past, door) {
    outcome == :blocked(:bolted_door)
  } else {
    enters_cleanly(outcome, door)
  }

  each_mark_is_on_its_own_kind_of_tile(hotel, past)
}

pub proof fn solid_things_and_the_thief_stop_her(hotel: Hotel, past: [Step], direction: Direction) {
  spec before = pose_after(hotel, past)
  spec target = before.at.toward(direction)

  require hotel.tile(target) is none | some(:wall | :fir | :furniture) or before.thief == target

  claim next_step(hotel, past, :go(direction)) is :blocked(_)
}

pub proof fn the_dog_and_the_boots_stop_her(hotel: Hotel, past: [Step], direction: Direction) {
  spec before = pose_after(hotel, past)
  spec target = before.at.toward(direction)
  spec outcome = next_step(hotel, past, :go(direction))

  claim if hotel.dog == target and before.boots != :worn { outcome is :blocked(_) }
  claim if hotel.tile(target) is some(:window(_)) and before.boots == :worn {
    outcome is :blocked(_)
  }
}

pub proof fn the_boots_come_off_on_clean_ground(hotel: Hotel, past: [Step]) {
  spec before = pose_after(hotel, past)
  spec outcome = next_step(hotel, past, :kick_off)

  claim (outcome is :done(_))
    == (before.boots == :worn and hotel.tile(before.at) is some(:carpet | :path))
  claim if outcome is :done(step) {
    step.pose == Pose { ..before, boots: :kicked_off } and leaves(outcome, before.at, :boots)
  }
}

pub proof fn only_a_crash_moves_the_thief(hotel: Hotel, past: [Step], move: Move) {
  spec before = pose_after(hotel, past)

  claim if next_step(hotel, past, move) is :done(step) {
    if step.mark is some(Mark { at, kind: :shards }) and before.thief is not none {
      step.pose.thief == at
    } else {
      step.pose.thief == before.thief
    }
  }
}

pub proof fn she_takes_what_she_walks_into(hotel: Hotel, past: [Step], move: Move) {
  spec before = pose_after(hotel, past)

  claim if next_step(hotel, past, move) is :done(step) {
    after = step.pose
    has_moved = after.at != before.at
    after.has_key == (before.has_key or (has_moved and after.at == hotel.key))
      and after.has_diary == (before.has_diary or (has_moved and after.at == hotel.diary))
      and after.ladder
        == if step.mark?.kind == :ladder {
          Ladder.placed
        } else if before.ladder == :stored and has_moved and after.at == hotel.ladder {
          Ladder.hauled
        } else {
          before.ladder
        }
      and after.boots
        == if move == :kick_off {
          Boots.kicked_off
        } else if before.boots == :stored and has_moved and after.at == hotel.boots {
          Boots.worn
        } else {
          before.boots
        }
  }
}

pub proof fn the_strongbox_needs_all_three(hotel: Hotel, past: [Step], direction: Direction) {
  spec before = pose_after(hotel, past)
  spec box = before.at.toward(direction)
  spec outcome = next_step(hotel, past, :go(direction))

  require is_legal(hotel, past) and hotel.tile(hotel.suite_door) == :door
  require hotel.tile(box) == :strongbox and is_unguarded(hotel, before, box)

  claim (outcome is :done(_))
    == (not before.has_necklace
      and before.has_key
      and (before.has_diary or hotel.diary is none)
      and is_bolted(past, hotel.suite_door))
  claim if outcome is :done(step) {
    step.pose == Pose { ..before, has_necklace: true } and step.mark is none
  }

  each_mark_is_on_its_own_kind_of_tile(hotel, past)
}

// The harm that the laws are there to prevent: a way to the necklace that skips the puzzle.
pub proof fn there_is_no_short_cut(hotel: Hotel, steps: [Step]) {
  require is_legal(hotel, steps) and hotel.tile(hotel.suite_door) == :door

  spec pose = pose_after(hotel, steps)
  claim if pose.has_key { has_been_to(steps, hotel.key) }
  claim if pose.has_diary { hotel.diary is some(diary) and has_been_to(steps, diary) }
  claim if pose.boots != :stored { hotel.boots is some(boots) and has_been_to(steps, boots) }
  claim if pose.has_necklace {
    pose.has_key and (pose.has_diary or hotel.diary is none) and is_bolted(steps, hotel.suite_door)
  }

  if steps.last() is some(last) {
    past = steps[..steps.size - 1]
    prove is_legal(hotel, past)
    prove next_step(hotel, past, last.move) == :done(last)
    there_is_no_short_cut(hotel, past)
    each_mark_is_on_its_own_kind_of_tile(hotel, past)
  }
}
