// What she makes of the things that she comes across today.
import ./app { App }
import ./grid { Cell }
import ./hotel { Hotel }
import ./mystery { Mystery }
import ./walk { Mark }
import ./ways

pub fn of(app: App) -> Text {
  underfoot = app.attempt.mystery.traces.filter(mark => mark.at == app.survey.at)
  if underfoot.any(mark => mark.kind is :bootprint(_)) {
    return "A stranger's bootprint, much bigger than yours. A double arrow shows which way its toes point. But who else will be out here?"
  }

  if nearest_clue(app) is some(clue) { return clue }
  if not underfoot.is_empty() {
    return "Your own boot, down to the mended heel. An arrow shows which way the toes point. Where were you going, and why?"
  }

  if app.has_found_every_trace() {
    "You've found every trace. When you can see why you'd walk that way, press Enter to sleep."
  } else {
    "Go wherever you like. Whatever you disturb today turned up yesterday, and has been tidied away."
  }
}

// She remarks on the nearest clue that's within this many steps.
const reach = 2

fn nearest_clue(app: App) -> Text? {
  at = app.survey.at
  mystery = app.attempt.mystery
  near = app.survey.seen.keys()
    .filter(cell => cell.distance(at) <= reach and clue_at(mystery, cell) is not none)
  nearest = try near.min_by(cell => cell.distance(at))

  // Boots that lie inside a window are never nearer than it is, so she remarks on both.
  boots =
    near.filter(cell => cell != nearest and mystery.traces.has(Mark { at: cell, kind: :boots }))
  ([nearest] + boots).filter_map(cell => clue_at(mystery, cell)).join(" ")
}

fn clue_at(mystery: Mystery, cell: Cell) -> Text? {
  about_guard(mystery.hotel, cell)
    else about_trace(mystery, cell)
    else about_thing(mystery.hotel, cell)
}

fn about_guard(hotel: Hotel, cell: Cell) -> Text? {
  if cell == hotel.thief {
    "The thief, keeping watch on a door. He's a nervous man: he'd run to any crash, and then stand over it all day."
  } else if cell == hotel.dog {
    "The thief's dog, so fast asleep that you can step over it. Tomorrow it will be awake, and will let by only its master's boots."
  } else {
    none
  }
}

fn about_trace(mystery: Mystery, cell: Cell) -> Text? {
  trace = try mystery.traces.first_where(mark => mark.at == cell)
  match trace.kind {
    :shards if cell == mystery.hotel.key => "A vase in pieces, with a scrape of brass inside one shard. Why would you break it? Was something hidden in it?"
    :shards => "A vase in pieces. It must have made a tremendous crash. Why would you want that?"
    :bolt(_) => "The door is locked from within, yet the room is empty. Why would you shut yourself in, and how would you get out?"
    :open_window =>
      "A window left open, with your own thread caught on the sill. Why not use the door?"
    :ladder => "A ladder under a window. You'll have to bring it here yourself, but along which trail, and facing which way?"
    :boots => "The thief's boots, kicked off and left lying. But that isn't where he keeps them. Who'd take them off here, and why?"
    // She remarks on a print only when she's standing on it.
    :print(_) | :bootprint(_) => none
  }
}

const not_today = "You can't take it until tomorrow."

fn about_thing(hotel: Hotel, cell: Cell) -> Text? {
  match try hotel.tile(cell) {
    :strongbox => "The thief's strongbox. The necklace must be inside."
    :vase => "This vase is whole, so tomorrow you mustn't touch it."
    _ if cell == hotel.ladder => "The ladder, where it will be in the morning. It's so heavy that you could only haul it by walking backward."
    _ if cell == hotel.boots => "The thief's boots, where they will be in the morning. They're far too big for you, and you could never climb in them."
    _ if cell == hotel.diary => {
      forecast = if ways.is_guarded(hotel, cell) {
        not_today
      } else {
        "Tomorrow you can take it unseen."
      }

      "The thief's diary, which must have the strongbox's combination. {forecast}"
    }
    _ if cell == hotel.key => "The strongbox's key. {not_today}"
    else => none
  }
}
