// The cases. Those written by hand each bring in one idea.
import ./grid { Cell }
import ./hotel
import ./mystery { Mystery }
import ./walk

// The name of a room, which is written on its wall.
pub data Sign { at: Cell, text: Text }

pub data Case { title: Text, briefing: Text, signs: List<Sign>, mystery: Mystery }

pub fn sign(x: Int, y: Int, text: Str) -> Sign { Sign { at: Cell { x, y }, text } }

fn written(plan: Str, hidden_walk: Str) -> Mystery {
  Mystery(hotel.parse(plan), walk.parse_moves(hidden_walk)) catch _ {
    panic("a written case has a bad plan or an illegal walk")
  }
}

pub fn blue_vase() -> Case {
  Case {
    title: "The Blue Vase",
    briefing: "The pass is closed and the Countess's necklace is gone. At this hotel, evidence turns up a day before its cause, and the prints in the snow are from your own boots.",
    signs: [sign(3, 1, "LOBBY"), sign(8, 1, "SUITE"), sign(16, 2, "CHAPEL")],
    mystery: written(
      """
        ^^...................^^
        ^.###########.........^
        ..#o   #    #..######..
        ..# @  D  B W..#    #..
        ..#    #    #..# Y V#..
        ..#    ######..#    #..
        ..#o        +..+    #..
        ..###+#######..##+###..
        .....=...........=.....
        ^....=====...=====..^.^
        ^^.^................^^^
        """,
      "s3 e13 n2 s5 w12 n6 e3 bolt-w e2 n e2 s e2 s3",
    ),
  }
}
