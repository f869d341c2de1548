// The cases. Those written by hand each bring in one idea.
import ./grid { Cell }
import ./hotel { Sign }
import ./mystery { Mystery }
import ./walk

pub data Case { title: Text, briefing: Text, signs: List<Sign>, mystery: Mystery }

fn sign(x: Int, y: Int, text: Str) -> Sign { Sign { at: Cell { x, y }, text } }

fn written(plan: Str, hidden_walk: Str) -> Mystery {
  Mystery(hotel.parse(plan), walk.parse_moves(hidden_walk)) catch _ {
    panic("a written case has a bad plan or an illegal walk")
  }
}

pub const written_count = 4

// The first case is number 1.
pub type Number = Int where it >= 1

pub fn open(number: Number) -> Case {
  match number {
    1 => blue_vase()
    2 => nervous_man()
    3 => no_way_out()
    else => second_crash()
  }
}

pub fn blue_vase() -> Case {
  Case {
    title: "The Blue Vase",
    briefing: "The pass is closed and the Countess's necklace is gone. At this hotel, evidence turns up a day before its cause, and the prints in the snow are from your own boots.",
    signs: [sign(3, 1, "LOBBY"), sign(8, 1, "SUITE"), sign(16, 2, "CHAPEL")],
    mystery: written(
      """
        ^^...................^^
        ^.###########.........^
        ..#o   #    #..######..
        ..# @  D  B W..#    #..
        ..#    #    #..# Y V#..
        ..#    ######..#    #..
        ..#o        +..+    #..
        ..###+#######..##+###..
        .....=...........=.....
        ^....=====...=====..^.^
        ^^.^................^^^
        """,
      "s3 e13 n2 s5 w12 n6 e3 bolt-w e2 n e2 s e2 s3",
    ),
  }
}

fn nervous_man() -> Case {
  Case {
    title: "The Nervous Man",
    briefing: "Stolen again, and this time the thief stands guard. Your trails cross and double back, and each can be walked only once. Which comes first?",
    signs: [
      sign(4, 1, "SUITE"),
      sign(11, 1, "LOBBY"),
      sign(19, 1, "BALLROOM"),
      sign(8, 11, "SAUNA"),
    ],
    mystery: written(
      """
        ^^.......................^^
        ^..#####################..^
        ...#   ###o   o###:::::#...
        ...W B D T      V :::::#...
        ...#   ###  @  ###:::::#...
        ...#######V    #.#o::::#...
        .........###+###.#:::::#...
        ..^..............###+###...
        ...........................
        ......===============......
        ..^...........=.........^..
        .^^....#####..=........^^^.
        ^^.....#k  +..=.......^^^^^
        ^^^....#####.........^^^^^^
        """,
      "s5 e2 s3 w6 e4 n3 e8 n6 w14 bolt-e w n w2 s w2 s3 e4 s3 e7 n2 w",
    ),
  }
}

fn no_way_out() -> Case {
  Case {
    title: "No Way Out",
    briefing: "Here's an odd thing. Every trail that you'll find leads toward the lobby, and none leads away. So how do you mean to leave it?",
    signs: [
      sign(3, 1, "HAYLOFT"),
      sign(16, 1, "LOBBY"),
      sign(20, 1, "SUITE"),
      sign(20, 12, "SHED"),
    ],
    mystery: written(
      """
        ^^.......................^^
        ^.######.......#########..^
        ..# Y  #.......#o  #   #...
        ..#   V#.......+ @ D B W...
        ..###W##.......#   #   #...
        ...............##+######...
        ...........=.....=.........
        ..^........=.....=.........
        .....=======.....=====.....
        .....=...............=.....
        .....=.....^^......##+##..^
        ^.........^^^^.....#  L#..^
        ^^.........^.......#####.^^
        """,
      "s5 e4 s3 e w n3 w16 n6 w e s3 e6 n2 e9 bolt-w e n e2 s e2 s5 w2",
    ),
  }
}

fn second_crash() -> Case {
  Case {
    title: "The Second Crash",
    briefing: "The strongbox now has a dial as well as a lock, and two vases lie broken. One crash would draw the thief from his post. Why would you need another?",
    signs: [
      sign(3, 1, "SUITE"),
      sign(12, 1, "LOBBY"),
      sign(20, 1, "PANTRY"),
      sign(7, 8, "STUDY"),
      sign(3, 11, "CHAPEL"),
    ],
    mystery: written(
      """
        ^^.......................^^
        ^.######################..^
        ..#   # ###o   o####:::#...
        ..W B D  V   @    T+::k#...
        ..#   # ###     ####:::W...
        ..#####+###     #..#o::#...
        ....#d   ###+##+#..#####...
        ....#   o#.................
        ....##W###..............^..
        ...........=========.......
        ...........=.......=.......
        ..#####....=..^^...=...^...
        ..# V +....=..^....=..^^^..
        ^.#####...............^^^^^
        """,
      """
        w6 s3 w2 e s4 e5 n e n6 e10 s w2 n w5 s6 w4 s3 w7
        e3 s e4 n4 e5 n2 w n4 w10 bolt-e w n w2 s w2 s6 e9
        """,
    ),
  }
}
