# Footprints from Tomorrow

A puzzle for the terminal. At a snowed-in hotel, evidence appears a day before its cause. **Today** you explore freely, and find your own footprints, a broken vase and a door locked from within. **Tomorrow** you have to recover a stolen necklace while leaving exactly those traces. The puzzle is why you would ever take such a route.

    stet build
    tmp/main              # begins with the first case
    tmp/main 12           # cases 1 to 4 teach the game, and the rest are invented from their numbers

It's best on a terminal of at least 80 by 24 with 256 colors. Nothing is saved, so note your case's number.

## How to play
| Key | |
|-|-|
| Arrows, WASD or HJKL | Walk. Walk into a thing to take, break, climb or open it |
| Enter | Go from today to tomorrow or back, or on to the next case once this one is solved |
| b | Bolt the door beside you |
| u or Backspace | Take back a step |
| Shift-R | Start tomorrow again |
| i | Ask for a hint, which also tells you if you can no longer win |
| v | Watch the hidden walk, once you've solved the case |
| q | Quit |

- Each step onto snow or dust leaves a print, which points the way that you stepped. `→` is a print that you have yet to leave, and `▸` is one that you've left. A cell may hold two.
- Carpets and swept paths hold no prints, so go as you like on those.
- A step that would leave an unforeseen mark is refused, and you're shown what you found there beside what the step would leave.
- The strongbox `$$` needs its key `o¬`, the diary `≡≡` if there is one, and the suite's door bolted. A bolted door stays bolted.
- The thief `Th` blocks your way. When a vase `()` breaks, he goes and stands there.
- A window lets you out, but getting in takes the ladder `╞╡`. You haul that backward, so your prints point the other way.

## What's proved
- A case's traces are exactly the marks of a legal hidden walk that recovers the necklace.
- No step of a legal walk that leaves the same traces and recovers the necklace is refused, and the walk wins. Nothing else wins.
- A step that's physically possible is refused just when its mark wasn't foreseen, or has already been left as often as it was foreseen. The refusal names that mark, and the walk stays as it was.
- Each step onto snow or dust leaves a print there, and no other step leaves one. She can always step onto a carpet or a path that the thief isn't on, and that leaves no mark.
- She never steps into a wall, onto the thief or through a door that she has bolted. The necklace comes only from the strongbox, with its key.
- Walking today and changing the day leave tomorrow's walk alone, and undo takes back just the last step.

## What's only tested
- The other rules for the thief, vases, windows, the ladder and the diary, and which way a print points.
- That the keys make the right moves, and all that's drawn or said, including the contradictions.
- That inventing a case finishes, and that every trace can be found today. An invented walk is checked on every call before it becomes a case.
- Hints, whose verdict on a lost case is compared with a plain search.
