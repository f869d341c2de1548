// The cases. The first few are written by hand, and each brings in one idea. The rest are invented
// from their numbers.
import random
import ./grid { Cell }
import ./grounds
import ./hotel { Sign }
import ./mystery { Mystery }
import ./playable { is_playable }
import ./plots
import ./plotter
import ./shortcut
import ./solver
import ./walk

pub data Case { title: Text, briefing: Text, signs: List<Sign>, mystery: Mystery }

fn sign(x: Int, y: Int, text: Str) -> Sign { Sign { at: Cell { x, y }, text } }

fn written(plan: Str, hidden_walk: Str) -> Mystery {
  claim is_playable(result)

  mystery = Mystery(hotel.parse(plan), walk.parse_moves(hidden_walk)) catch _ {
    panic("a written case has a bad plan or an illegal walk")
  }

  if not is_playable(mystery) { panic("a written case can't be played") }
  mystery
}

pub const written_count = 5

// The first case is number 1.
pub type Number = Int where it >= 1

pub fn open(number: Number) -> Case {
  claim is_playable(result.mystery)
  claim if number > written_count { not shortcut.exists(result.mystery) }

  match number {
    1 => blue_vase()
    2 => nervous_man()
    3 => no_way_out()
    4 => second_crash()
    5 => strangers_boots()
    else => invent(number)
  }
}

// The hardest of this many drafts is kept.
const draft_count = 4

// With some plots, most layouts are too tangled. After this many, one draft will do, so that the
// case still opens quickly.
const patience = 30

// A case with more positions than this is a tangle to read, and would make hints slow.
const max_positions = 1500

const adjectives = [
  "Frozen", "Silent", "Crooked", "Midnight", "Borrowed", "Patient", "Hollow", "Early",
]

const nouns = ["Alibi", "Heel", "Guest", "Latch", "Witness", "Errand", "Detour", "Confession"]

const invented_briefings = [
  "Another hotel, another blizzard, and the Countess has packed the necklace again. Your prints got here before you did.",
  "The porter says that nobody has been out since the snow stopped. The grounds say that you'll be all over them.",
  "You came here for a rest. Then you looked out of the window, and saw what sort of day you're going to have.",
  "The manager has already added the damage to your bill. You had better find out what it was for.",
]

fn invent(number: Number) -> Case {
  claim is_playable(result.mystery) and not shortcut.exists(result.mystery)

  // The title and the briefing are drawn by lot, so that they say nothing of the plot.
  var rng = random.new(number)
  title = "The {adjectives[rng.below(adjectives.size)]} {nouns[rng.below(nouns.size)]}"
  briefing = invented_briefings[rng.below(invented_briefings.size)]
  plot = plots.at(number - written_count - 1)

  var drafts = List<(F64, Case)>(), layouts = 0
  while drafts.size < if layouts < patience { draft_count } else { 1 } {
    invariant every draft in drafts {
      is_playable(draft.1.mystery) and not shortcut.exists(draft.1.mystery)
    }

    layouts += 1
    site = grounds.lay_out(edit rng, plot)
    moves = plotter.invent_walk(site) else continue
    mystery = Mystery(site.hotel, moves) catch _ {
      panic("a plotted walk is legal, and gets the necklace")
    }

    odds = solver.odds_by_luck(mystery, max_positions) else continue
    if not is_playable(mystery) or shortcut.exists(mystery) { continue }
    drafts.push((odds, Case { title, briefing, signs: site.signs, mystery }))
  }

  (_, hardest) = drafts.min_by(draft => draft.0) else panic("there are drafts")
  hardest
}

pub fn blue_vase() -> Case {
  Case {
    title: "The Blue Vase",
    briefing: "The pass is closed and the Countess's necklace is gone. At this hotel, evidence turns up a day before its cause, and the prints in the snow are from your own boots.",
    signs: [sign(3, 1, "LOBBY"), sign(8, 1, "SUITE"), sign(16, 2, "CHAPEL")],
    mystery: written(
      """
        ^^...................^^
        ^.###########.........^
        ..#o   #    #..######..
        ..# @  D  B W..#    #..
        ..#    #    #..# Y V#..
        ..#    ######..#    #..
        ..#o        +..+    #..
        ..###+#######..##+###..
        .....=...........=.....
        ^....=====...=====..^.^
        ^^.^................^^^
        """,
      "s3 e13 n2 s5 w12 n6 e3 bolt-w e2 n e2 s e2 s3",
    ),
  }
}

fn nervous_man() -> Case {
  Case {
    title: "The Nervous Man",
    briefing: "Stolen again, and this time the thief stands guard. Your trails cross and double back, and each can be walked only once. Which comes first?",
    signs: [
      sign(4, 1, "SUITE"),
      sign(11, 1, "LOBBY"),
      sign(19, 1, "BALLROOM"),
      sign(8, 11, "SAUNA"),
    ],
    mystery: written(
      """
        ^^.......................^^
        ^..#####################..^
        ...#   ###o   o###:::::#...
        ...W B D T      V :::::#...
        ...#   ###  @  ###:::::#...
        ...#######V    #.#o::::#...
        .........###+###.#:::::#...
        ..^..............###+###...
        ...........................
        ......===============......
        ..^...........=.........^..
        .^^....#####..=........^^^.
        ^^.....#k  +..=.......^^^^^
        ^^^....#####.........^^^^^^
        """,
      "s5 e2 s3 w6 e4 n3 e8 n6 w14 bolt-e w n w2 s w2 s3 e4 s3 e7 n2 w",
    ),
  }
}

fn no_way_out() -> Case {
  Case {
    title: "No Way Out",
    briefing: "Here's an odd thing. Every trail that you'll find leads toward the lobby, and none leads away. So how do you mean to leave it?",
    signs: [
      sign(3, 1, "HAYLOFT"),
      sign(16, 1, "LOBBY"),
      sign(20, 1, "SUITE"),
      sign(20, 12, "SHED"),
    ],
    mystery: written(
      """
        ^^.......................^^
        ^.######.......#########..^
        ..# Y  #.......#o  #   #...
        ..#   V#.......+ @ D B W...
        ..###W##.......#   #   #...
        ...............##+######...
        ...........=.....=.........
        ..^........=.....=.........
        .....=======.....=====.....
        .....=...............=.....
        .....=.....^^......##+##..^
        ^.........^^^^.....#  L#..^
        ^^.........^.......#####.^^
        """,
      "s5 e4 s3 e w n3 w16 n6 w e s3 e6 n2 e9 bolt-w e n e2 s e2 s5 w2",
    ),
  }
}

fn second_crash() -> Case {
  Case {
    title: "The Second Crash",
    briefing: "The strongbox now has a dial as well as a lock, and two vases lie broken. One crash would draw the thief from his post. Why would you need another?",
    signs: [
      sign(3, 1, "SUITE"),
      sign(12, 1, "LOBBY"),
      sign(20, 1, "PANTRY"),
      sign(7, 8, "STUDY"),
      sign(3, 11, "CHAPEL"),
    ],
    mystery: written(
      """
        ^^.......................^^
        ^.######################..^
        ..#   # ###o   o####:::#...
        ..W B D  V   @    T+::k#...
        ..#   # ###     ####:::W...
        ..#####+###     #..#o::#...
        ....#d   ###+##+#..#####...
        ....#   o#.................
        ....##W###..............^..
        ...........=========.......
        ...........=.......=.......
        ..#####....=..^^...=...^...
        ..# V +....=..^....=..^^^..
        ^.#####...............^^^^^
        """,
      """
        w6 s3 w2 e s4 e5 n e n6 e10 s w2 n w5 s6 w4 s3 w7
        e3 s e4 n4 e5 n2 w n4 w10 bolt-e w n w2 s w2 s6 e9
        """,
    ),
  }
}

fn strangers_boots() -> Case {
  Case {
    title: "A Stranger's Boots",
    briefing: "The thief has left his dog on guard, and this time yours aren't the only prints in the snow. Who is the stranger in the big boots, and what does he want here?",
    signs: [sign(3, 1, "SUITE"), sign(11, 1, "LOBBY"), sign(20, 1, "CHAPEL"), sign(3, 9, "PORCH")],
    mystery: written(
      """
        ^^.......................^^
        ^.###############..######.^
        ..#   ####o    o#..# Y V#..
        ..W B D g    @  +..+    #..
        ..#   ####      #..##+###..
        ..#########+#####....=.....
        ...=========.........=.....
        ..^........===....====..^..
        ...........=...............
        ..######...=....^^........^
        ..#b   +...=...^^^^.....^^^
        ^.#o   #........^......^^^^
        ^^######..............^^^^^
        """,
      "e8 n s5 w10 s3 w8 e6 n4 e2 n3 w6 bolt-e w n w2 s kick w2 s3 e",
    ),
  }
}
