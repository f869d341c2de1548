# Footprints from Tomorrow

A puzzle for the terminal. At a snowed-in hotel, evidence appears a day before its cause. **Today** you explore freely, and find your own footprints, a broken vase and a door locked from within. **Tomorrow** you have to recover a stolen necklace while leaving exactly those traces. The puzzle is why you would ever take such a route.

    stet build
    tmp/main              # begins with the first case
    tmp/main 12           # cases 1 to 5 teach the game, and the rest are invented from their numbers

It's best on a terminal of at least 80 by 24 with 256 colors. The smallest that has to work is 40 by 16. From there up, a contradiction's whole sentence is on the screen, and its two pictures are left out only where they leave it no room. The morning's task and its warning about missed traces are whole too. Other text may be cut short under 80 by 24. Nothing is saved, so note your case's number.

## How to play
| Key | |
|-|-|
| Arrows, WASD or HJKL | Walk. Walk into a thing to take, break, climb or open it |
| Enter | Go from today to tomorrow or back, or on to the next case once this one is solved |
| b | Bolt the door beside you |
| x | Kick off the thief's boots, on a carpet or a swept path |
| u or Backspace | Take back a step, or a restart |
| Shift-R | Start tomorrow again. Until you take a new step tomorrow, undo brings back the whole walk |
| i | Ask for a hint, which marks a place and says how to come at it. If you can no longer win it says so, and a second press goes back to where you could |
| v | Watch the hidden walk, once you've solved the case. Press it again to go back to your own walk, reasons and verdict |
| n, p | Open the next case, or the one before, from its beginning. After the largest number comes case 1, and in case 1 `p` does nothing. If that would lose an unsolved walk through tomorrow, it asks first: `y` goes ahead, and any other key carries on |
| q | Quit. If you've moved in this case and it's unsolved, it asks first: `y` quits, and any other key carries on |
| Ctrl-C | Quit at once |

Alt with a letter is one key, which dismisses a question and otherwise does nothing. A terminal sends it as Esc and that letter, so an Esc and a letter that arrive together, within 50 ms, count as it too.

- Each step onto snow or dust leaves a print, which points the way that you stepped. `→` is a print that you have yet to leave, and `▸` is one that you've left. A cell may hold two.
- Carpets and swept paths hold no prints, so go as you like on those.
- A step that would leave an unforeseen mark is refused, and you're shown what you found there beside what the step would leave.
- The strongbox `$$` needs its key `o¬`, the diary `≡≡` if there is one, and the suite's door bolted. A bolted door stays bolted.
- The thief `Th` blocks your way. When a vase `()` breaks, he goes and stands there.
- A window lets you out, but getting in takes the ladder `╞╡`. You haul that backward, so your prints point the other way.
- His dog `Dg` never moves. Today it sleeps, and tomorrow it blocks you unless you're wearing his boots `▙▙`. Walk into them to put them on.
- In the boots you leave bootprints in place of your own prints: `⇒` is one that you have yet to leave, and `▷` is one that you've left. Neither kind stands in for the other.
- No window lets you by in the boots. Once you kick them off they lie there as a trace, and can't be put on again. Today shows them both where they'll be in the morning and where you'll leave them.

An invented case has a plot, which is two to four of five twists: the key is in a vase, a crash must draw off the thief, a second crash, the ladder, and the boots. Each of them is needed to get the necklace.

Once you've solved a case, she sums up why she went that way. Her motive for a window can't always be known, so as she opens one, the reason is the first of these that fits:
1. It's the suite's window, and she has bolted the suite's door: "I left by the window, as the door was bolted."
2. From the room that she's leaving, she could get outdoors without a window or passing the dog, but only through the place where the thief now stands: "I took a window to keep clear of the thief." Which prints or shards that way would leave doesn't matter.
3. Otherwise: "I took a window because I'd found it open."

A vase without the key is put down to the thief only if he stood in her only way, windows aside, to the strongbox or to something that she had yet to pick up. Otherwise: "I broke a vase because I'd found it broken."

## What's proved
The proofs cover the laws of a step and the player's commands, such as undo, but not the keys or the screen. They don't rule out a hang or a panic. "She" is the detective whom you play.

**Winning and refusing**
- A case's traces are exactly the marks of a legal hidden walk that recovers the necklace.
- After any mistakes, she can restart and play any legal walk that leaves the same traces and recovers the necklace, and it wins. Nothing else wins.
- A step that's physically possible is refused just when its mark wasn't foreseen, or has already been left as often as it was foreseen. The walk stays as it was, and that mark is the one that the screen is asked to show. What the screen then draws and says about it is only tested.

**The laws of a step**
- Each step onto snow or dust leaves a print there, and no other step leaves one. It points the way that she stepped, or backward while she hauls the ladder, and it's a bootprint just if she's wearing the boots. She can always step onto a carpet or a path, unless the thief is there or the dog keeps her off, and that leaves no mark.
- A vase breaks the first time that she walks into it. Out of the boots, a shut window opens as she goes out. Getting in takes the ladder, which leaves its mark and stays there. A bolt marks its door, and the side that it was shot from.
- She never steps into a wall, a fir or furniture, onto the thief or through a door that she has bolted. The thief goes to each crash, and nothing else moves him.
- She never steps onto the dog without the boots, or onto a window in them. They come off just on a carpet or a path, where they leave their mark, and never go on again. No case has that mark on the dog, so she can't kick them off there.
- She gets the key, the diary, the ladder and the boots just by walking into them. The necklace comes only from the strongbox, which opens just when she has the key, has the diary if there is one, and has bolted the suite's door.

**The commands**
- While she's looking at today, and once the case is solved, nothing changes tomorrow's walk but opening another case.
- She has to solve a case before she can watch its hidden walk, or go on by Enter's command.
- In a solved case, the command to watch begins a replay at dawn, or if one is showing, goes back to her own walk. Neither it nor a step of the replay changes anything else. That the replay follows the hidden walk, and whose heading, reasons and verdict are on the screen, are only tested.
- Tomorrow, in an unsolved case, a restart takes back all of her steps and sets that walk aside. Until the game ends, nothing loses it but a new step tomorrow, or a skip that she has confirmed. Undo brings it back whole. If no walk is set aside, undo takes back just the last step.
- If she stands where she still has to bolt a door, the command to bolt picks that door.
- Asking for a hint leaves the walk alone, unless a hint has just offered to go back. Then it goes back to just that step, which is an earlier one. Whether a hint is right is only tested.
- The command to quit asks first just when the case is unsolved and she has moved in it, so it never ends the game unasked while she has an unsolved walk, even one that's set aside. Asking, and carrying on, change nothing else. Which key answers is only tested.
- A skip goes to the next number or the one before. From the largest it goes on to 1, and going back from 1 changes nothing. It asks first just when she has an unsolved walk, even one that's set aside, and asking changes nothing else. Otherwise, or once she confirms, the whole game is just as if it had been started with that number: the case is unsolved, and its hidden walk isn't being shown.
- A step today can always go onto a carpet, a path, snow or dust that the thief isn't on.

## What's checked on every case
It's proved that no case reaches the player without passing these checks. The first check is proved to be right. The other two are only tested, on cases that should pass and cases that shouldn't.
- Its hidden walk is legal, and recovers the necklace.
- Every trace can be found today, no cell holds more marks than the board can show, the kicked-off boots lie on nothing else, and only one door is in reach wherever she has to bolt one.
- If it's invented, a search that ignores the evidence finds no walk to the necklace with fewer crashes, or without the hidden walk's ladder or boots. A plain search agrees in cases 6 to 45.

## What's only tested
- That the keys give the right commands, and all that's drawn or said. Tests read every trace off the board in cases 1 to 11, and every refused step beside the hidden walk in cases 1 to 6. In cases 1, 3 and 5, they check that the screen doesn't give away the hidden walk's order. Each sentence that a refusal gets beside the hidden walk in cases 1 to 11 is read at every width from 40 to 80, and so are the morning's task and warning in cases 1, 5 and 6. The notebook and the summing up are read at 80 by 24 in cases 1 to 45.
- That no single key loses her walk, and that any key but `y` and Ctrl-C only dismisses a question about quitting or skipping. Every other ASCII key and ten more are tried: for quitting at several points in case 1, for skipping in case 5, and for losing the walk in both. Both questions are also tried on a simulated terminal in case 1, with each ASCII key with and without Alt, and five keys with each mix of Shift, Alt, Ctrl and Super. So is Alt with no question up, on either day and once the case is solved.
- That a contradiction's sentence is true of the cell in its "You found" picture, for every refusal that she can stray into from the hidden walk in cases 1 to 25.
- That what a remark today says of tomorrow comes true, at every cell of cases 1 to 45.
- That the hidden walk's reasons are headed as fate's, and that `v` gives back the very screen that she had on solving the case. That's tried in case 2, with random keys and waits.
- The reasons in the summing up. Those for a window are checked at every window of cases 1 to 11, with the thief in each place indoors and each door bolted in turn. Those for a vase are checked in small hotels.
- That inventing a case finishes, and that a number keeps its case. Checksums pin the cases of 30 numbers.
- That the plots vary, which is tested on every run of 40. That a case has its number's plot, and that its thief has to be drawn off, are tested in cases 6 to 45.
- That a case opens and a first hint answers within a second, in the built program, in cases 4 to 25 and the last.
- Hints. They're compared with a plain search in nine cases and in small random hotels, and followed from the screen to a win in 47 cases. In five cases, their marks are looked for at every step, on five sizes of screen.
- Reading a floor plan, how far she sees, and how doors, vases and windows stop her today.
