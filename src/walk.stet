// What the detective can do tomorrow, and the marks that it leaves. These are the laws of the
// hotel alone, and know nothing about what was foreseen.
import ./grid { Cell, Direction, opposite }
import ./hotel { Hotel }

part laws

// Going toward the strongbox opens it.
pub type Move = go(Direction) | bolt(Direction) | kick_off

pub const all_moves: List<Move> =
  Direction.all.flat_map(side => [Move.go(side), Move.bolt(side)]) + [Move.kick_off]

// The cell that this move acts on, if she makes it from `at`.
pub fn Move.target(self, at: Cell) -> Cell {
  if self is :go(side) | :bolt(side) { at.toward(side) } else { at }
}

pub type MarkKind =
  | print(toes: Direction)
  | bootprint(toes: Direction)
  | shards
  | bolt(facing: Direction)
  | open_window
  | ladder
  | boots

// Whether it's a print of either kind.
pub fn MarkKind.is_print(self) -> Bool { self is :print(_) | :bootprint(_) }

pub data Mark { at: Cell, kind: MarkKind }

// She takes up the ladder by walking into it, and can only put it down at a window.
pub type Ladder = stored | hauled | placed

// She puts on the thief's boots by walking into them, but only once.
pub type Boots = stored | worn | kicked_off

// Where she is, what she has, and where the thief is.
pub data Pose {
  at: Cell,
  has_key: Bool = false,
  has_diary: Bool = false,
  has_necklace: Bool = false,
  ladder: Ladder = :stored,
  boots: Boots = :stored,
  thief: Cell?,
}

// Whether they differ in more than where she is, as they do once she has picked something up.
pub fn Pose.differs_beyond_place(self, other: Pose) -> Bool {
  Pose { ..self, at: other.at } != other
}

// A move, the pose that it ends in, and the mark that it leaves.
pub data Step { move: Move, pose: Pose, mark: Mark? }

pub type Obstacle =
  | solid
  | thief
  | dog
  | bolted_door
  | high_window
  | big_boots
  | no_door
  | no_boots
  | no_clean_ground
  | no_key
  | no_combination
  | no_privacy
  | empty_box

pub type Outcome = done(Step) | blocked(Obstacle)

pub fn pose_after(hotel: Hotel, steps: [Step]) -> Pose {
  if steps.last() is some(step) { step.pose } else { Pose { at: hotel.start, thief: hotel.thief } }
}

// Each step is just what its move does after the steps before it. A move that would overflow a
// coordinate has no outcome, so it isn't legal.
pub spec fn is_legal(hotel: Hotel, steps: [Step]) -> Bool {
  every i in 0..steps.size {
    next_step(hotel, steps[..i], steps[i].move) returns _
      and next_step(hotel, steps[..i], steps[i].move) is :done(step)
      and step == steps[i]
  }
}

pub spec fn times_made(steps: [Step], mark: Mark) -> Int {
  steps.count(step => step.mark == some(mark))
}

pub spec fn recovers_necklace(steps: [Step]) -> Bool {
  steps.last() is some(step) and step.pose.has_necklace
}

pub fn marks_of(steps: [Step]) -> List<Mark> {
  claim every mark: Mark {
    result.count(each => each == mark) == times_made(steps, mark)
  }

  steps.filter_map(step => step.mark)
}

// Whether something has been done to this cell: a vase broken, a door bolted or a window opened.
pub fn is_marked(past: [Step], cell: Cell) -> Bool {
  past.any(step => step.mark is some(mark) and mark.at == cell)
}

fn has_ladder(past: [Step], window: Cell) -> Bool {
  past.any(step => step.mark == Mark { at: window, kind: :ladder })
}

pub fn next_step(hotel: Hotel, past: [Step], move: Move) -> Outcome {
  claim if result is :done(step) { step.move == move }

  // Each step onto snow or dust leaves a print or a bootprint there, and no other step leaves
  // either anywhere.
  claim if result is :done(step) {
    if step.pose.at != pose_after(hotel, past).at
        and hotel.tile(step.pose.at) is some(:snow | :dust) {
      step.mark is some(Mark { at, kind: :print(_) | :bootprint(_) }) and at == step.pose.at
    } else {
      step.mark?.kind is not some(:print(_) | :bootprint(_))
    }
  }

  // She can always walk onto a carpet or a swept path that nobody keeps her from, and it leaves no
  // mark.
  claim if move is :go(direction) {
    before = pose_after(hotel, past)
    target = before.at.toward(direction)
    if hotel.tile(target) is some(:carpet | :path) and is_unguarded(hotel, before, target) {
      result is :done(step) and step.pose.at == target and step.mark is none
    }
  }

  // She never gets into a wall, past the thief or through a door that she has bolted.
  claim if result is :done(step) and step.pose.at != pose_after(hotel, past).at {
    step.pose.at.distance(pose_after(hotel, past).at) == 1
      and hotel.tile(step.pose.at) is some(tile)
      and tile != :wall
      and step.pose.at != pose_after(hotel, past).thief
      and (tile != :door or every side: Direction {
        times_made(past, Mark { at: step.pose.at, kind: :bolt(side) }) == 0
      })
  }

  // She never gets past the dog without the boots, or through a window with them.
  claim if result is :done(step) and step.pose.at != pose_after(hotel, past).at {
    is_booted = pose_after(hotel, past).boots == :worn
    (is_booted or step.pose.at != hotel.dog)
      and (not is_booted or hotel.tile(step.pose.at) is not some(:window(_)))
  }

  // The necklace comes only from the strongbox, with its key, and is never lost again.
  claim if result is :done(step)
      and step.pose.has_necklace != pose_after(hotel, past).has_necklace {
    step.pose.has_necklace
      and step.pose.has_key
      and move is :go(direction)
      and hotel.tile(step.pose.at.toward(direction)) == :strongbox
  }

  step_from(hotel, past, pose_after(hotel, past), move)
}

// What a move would do if she were in this pose, with the marks of `past` around her.
pub fn step_from(hotel: Hotel, past: [Step], pose: Pose, move: Move) -> Outcome {
  match move {
    :go(direction) => go(hotel, past, pose, direction)
    :bolt(direction) => bolt(hotel, past, pose, direction)
    :kick_off => kick_off(hotel, pose)
  }
}

fn go(hotel: Hotel, past: [Step], pose: Pose, direction: Direction) -> Outcome {
  target = pose.at.toward(direction)
  tile = hotel.tile(target) else return :blocked(:solid)
  if pose.thief == target { return :blocked(:thief) }
  if hotel.dog == target and pose.boots != :worn { return :blocked(:dog) }

  kind: MarkKind? = match tile {
    :carpet | :path => none
    :snow | :dust => print_of(pose, direction)
    :wall | :fir | :furniture => return :blocked(:solid)
    :strongbox => return open_strongbox(hotel, past, pose, direction)
    :door if is_marked(past, target) => return :blocked(:bolted_door)
    :door => none
    :window(_) if pose.boots == :worn => return :blocked(:big_boots)
    :window(outward) if direction == outward => if is_marked(past, target) {
      none
    } else {
      :open_window
    }
    :window(_) if pose.ladder == :hauled => :ladder
    :window(_) if has_ladder(past, target) => none
    :window(_) => return :blocked(:high_window)
    :vase => if is_marked(past, target) { none } else { :shards }
  }

  :done(Step {
    move: :go(direction),
    pose: arrive(hotel, pose, target, kind),
    mark: if kind is some(made) { Mark { at: target, kind: made } } else { none },
  })
}

fn print_of(pose: Pose, direction: Direction) -> MarkKind {
  // She walks backward while she hauls the ladder.
  toes = if pose.ladder == :hauled { opposite(direction) } else { direction }
  if pose.boots == :worn { :bootprint(toes) } else { :print(toes) }
}

fn arrive(hotel: Hotel, before: Pose, at: Cell, made: MarkKind?) -> Pose {
  var pose = Pose { ..before, at }
  if at == hotel.key { pose.has_key = true }
  if at == hotel.diary { pose.has_diary = true }
  if at == hotel.ladder and pose.ladder == :stored { pose.ladder = :hauled }
  if made == :ladder { pose.ladder = :placed }
  if at == hotel.boots and pose.boots == :stored { pose.boots = :worn }

  // A crash brings the thief to the shards, and there he stays until the next one.
  if made == :shards and pose.thief is not none { pose.thief = at }
  pose
}

fn open_strongbox(hotel: Hotel, past: [Step], pose: Pose, direction: Direction) -> Outcome {
  if pose.has_necklace { return :blocked(:empty_box) }
  if not pose.has_key { return :blocked(:no_key) }
  if hotel.diary is not none and not pose.has_diary { return :blocked(:no_combination) }
  if not is_marked(past, hotel.suite_door) { return :blocked(:no_privacy) }

  :done(Step { move: :go(direction), pose: Pose { ..pose, has_necklace: true }, mark: none })
}

fn bolt(hotel: Hotel, past: [Step], pose: Pose, direction: Direction) -> Outcome {
  door = pose.at.toward(direction)
  if hotel.tile(door) != :door { return :blocked(:no_door) }
  if is_marked(past, door) { return :blocked(:bolted_door) }

  :done(Step { move: :bolt(direction), pose, mark: Mark { at: door, kind: :bolt(direction) } })
}

fn kick_off(hotel: Hotel, pose: Pose) -> Outcome {
  if pose.boots != :worn { return :blocked(:no_boots) }
  if hotel.tile(pose.at) is not some(:carpet | :path) { return :blocked(:no_clean_ground) }

  :done(Step {
    move: :kick_off,
    pose: Pose { ..pose, boots: :kicked_off },
    mark: Mark { at: pose.at, kind: :boots },
  })
}

pub data IllegalMove { index: Size, obstacle: Obstacle }

// Makes these moves from dawn.
pub fn perform(hotel: Hotel, moves: [Move]) -> List<Step> {
  claim if succeeds { is_legal(hotel, result) }

  var steps = List<Step>()
  for index, move in moves {
    match next_step(hotel, steps, move) {
      :done(step) => steps.push(step)
      :blocked(obstacle) => fail IllegalMove { index, obstacle }
    }
  }

  steps
}

pub data UnknownMove { word: Text }

// Reads moves such as "e3 n bolt-w kick", which goes east three times and north once, bolts the
// door to the west, and kicks off the boots.
pub fn parse_moves(notation: Str) -> List<Move> {
  var moves = List<Move>()
  for word in notation.words() {
    moves.append(parse_word(word) else fail UnknownMove { word })
  }

  moves
}

fn parse_word(word: Str) -> List<Move>? {
  if word == "kick" { return [:kick_off] }
  if word.strip_prefix("bolt-") is some(side) { return [:bolt(try direction_named(side))] }

  letter = word.first_bytes(1)
  digits = word.trim_prefix(letter)
  count = if digits.is_empty() { 1 } else { try u8.of(try digits.parse_digits(10)) }
  List.filled(count, Move.go(try direction_named(letter)))
}

table direction_named(letter: Str) -> Direction? {
  "n"  => :north
  "e"  => :east
  "s"  => :south
  "w"  => :west
  else => none
}
