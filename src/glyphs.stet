// The characters that stand for each thing. A cell is two columns wide, and can be told from the
// others without color. She and a print take one column each, and so can share a cell.
import ./app { Day }
import ./hotel { Tile }
import ./walk { MarkKind }

pub const her = "@"
pub const thief = "Th"
pub const dog = "Dg"
pub const key = "o¬"
pub const diary = "≡≡"
pub const ladder = "╞╡"
pub const boots = "▙▙"
pub const strongbox = "$$"
pub const empty_strongbox = "└┘"
pub const unseen = "▒▒"
pub const cross = "✗"
pub const hint = "**"
pub const hint_underfoot = "{her}{beside_her(hint)}"

// She takes a cell's first column, and leaves the second to be seen.
pub fn beside_her(glyph: Str) -> Text { "{glyph.char_list()[1]}" }

pub table of_tile(tile: Tile) -> Str {
  :carpet                          => "  "
  :path                            => "░░"
  :snow                            => ". "
  :dust                            => ": "
  :wall                            => "██"
  :fir                             => "/\\"
  :furniture                       => "╥╥"
  :door                            => "[]"
  :window(:east) or :window(:west) => "││"
  :window(_)                       => "══"
  :vase                            => "()"
  :strongbox                       => strongbox
}

// A mark as she finds it today, as it's owed tomorrow, and once she has made it.
table stages(kind: MarkKind) -> (Str, Str, Str) {
  :print(:north)     => ("↑", "↑", "▴")
  :print(:east)      => ("→", "→", "▸")
  :print(:south)     => ("↓", "↓", "▾")
  :print(:west)      => ("←", "←", "◂")
  :bootprint(:north) => ("⇑", "⇑", "△")
  :bootprint(:east)  => ("⇒", "⇒", "▷")
  :bootprint(:south) => ("⇓", "⇓", "▽")
  :bootprint(:west)  => ("⇐", "⇐", "◁")
  :shards            => (";,", "(!", ";,")
  :bolt(_)           => ("╪╪", "[!", "╪╪")
  :open_window       => ("//", "/!", "//")
  :ladder            => (ladder, "╞!", ladder)
  :boots             => (boots, "▙!", boots)
}

// A mark that she has yet to make, as it shows on this day.
pub fn owed(kind: MarkKind, day: Day) -> Str {
  (today, tomorrow, _) = stages(kind)
  if day == :today { today } else { tomorrow }
}

pub fn made(kind: MarkKind) -> Str { stages(kind).2 }

// Only a print leaves room for the cross.
pub fn refused(kind: MarkKind) -> Text {
  "{owed(kind, :today)}{if kind.is_print() { cross } else { "" }}"
}
