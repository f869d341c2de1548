# Footprints from Tomorrow

This is a puzzle game for the terminal. You play a detective at a snowed-in hotel, where evidence appears a day before its cause. **Today** you explore freely, and find your own footprints, a broken vase and a door locked from within. **Tomorrow** you have to recover a stolen necklace while leaving exactly those traces. The puzzle is why you would ever take such a route.

## Building and starting it
The game is written in Stet. These commands build it, and start it in case 1:

    stet build
    tmp/main

To start in another case, give its number, as in `tmp/main 12`. Cases 1 to 5 teach the game, and the rest are invented from their numbers. Nothing is saved, so note your case's number.

The game is best on a terminal of at least 80 by 24 with 256 colors. The smallest that has to work is 40 by 16. From there up, a contradiction's whole sentence is on the screen, and its two pictures are left out only where they leave it no room. The morning's task and its warning about missed traces are whole too. Other text may be cut short under 80 by 24.

## A first case
You are the `@`, and `w`, `a`, `s` and `d` walk north, west, south and east. Below, `s3` means pressing `s` three times.

1. Start case 1, and press `s3 d13 w s5 a12`. That takes you through the chapel and back across the snow, and finds every trace.
2. Press `Enter` to sleep. You wake where you began, and have all of those traces to leave.
3. Press `s3 d9 s`. The last of those steps would leave a print where you found none, so it's refused. At 80 by 24, you see this:

```
 Case 1: The Blue Vase · TOMORROW
                                                       Traces made true
                                                       ↑  Footprints      1/9
                                                       (! Broken vase     0/1
    ▒▒▒▒▒▒▒▒▒▒▒▒▒▒▒▒▒▒▒▒▒▒▒▒▒▒▒▒▒▒▒▒▒▒▒▒▒▒▒▒▒▒▒▒▒▒     [! Locked door     0/1
    ▒▒▒▒██LOBBY█████SUITE█████. . ▒▒▒▒▒▒▒▒▒▒▒▒▒▒▒▒     /! Open window     0/1
    ▒▒▒▒██╥╥      ██  ▒▒▒▒▒▒██. . ██CHAPEL████▒▒▒▒
    ▒▒▒▒██        [!    ▒▒  /!→ . ██        ██▒▒▒▒     To get
    ▒▒▒▒██        ██  ▒▒▒▒▒▒██↓ . ██  (!  ()██▒▒▒▒     o¬ Key
    ▒▒▒▒██        ████████████↓ . ██        ██▒▒▒▒     $$ Necklace
    ▒▒▒▒██╥╥                []@↓→ []        ██▒▒▒▒
    ▒▒▒▒██████[]██████████████↓✗. ████[]██████. ▒▒     [] door     ││ window
    ▒▒▒▒. . . ░░. . . . . . . . . . . ░░. . . . .      Hold prints Hold none
    ▒▒. . . . ░░░░░░░░░░← ← ← ░░░░░░░░░░. . /\. /\     .  snow        carpet
    /\/\. /\. . . . . . . . . . . . . . . . /\/\/\     :  dust     ░░ swept path




 You found  This step  Contradiction!
  []→↓→      []@↓→     You found the snow here untouched, and that step would
  ██. .      ██↓✗.     leave a print pointing south.
  . . .      . . .
 arrows walk  b bolt  u undo  i hint  shift+r restart  enter today  q quit
```

4. Press `d4 w2 s5 a12 w6 d3 b d2 w d2 s d2 s3`. You break the vase for the key inside it, bolt yourself into the suite, open the strongbox and leave by the window. That solves the case.

## Keys
| Key | What it does |
|-|-|
| Arrows, WASD or HJKL | Walk. Walk into a thing to take, break, climb or open it |
| Enter | Go from today to tomorrow or back, or on to the next case once this one is solved |
| b | Bolt the door beside you |
| x | Kick off the thief's boots, on a carpet or a swept path |
| u or Backspace | Take back a step, or a restart |
| Shift-R | Start tomorrow again. Until you take a new step tomorrow or open another case, undo brings back the whole walk |
| i | Ask for a hint, which marks a place and says how to come at it. If you can no longer win it says so, and a second press goes back to where you could |
| v | Watch the hidden walk, once you've solved the case. Press it again to go back to your own walk, reasons and verdict |
| n, p | Open the next case, or the one before, from its beginning. After the largest number comes case 1, and in case 1 `p` does nothing. If that would lose an unsolved walk through tomorrow, it asks first: `y` goes ahead, and any other key carries on |
| q | Quit. If you've moved in this case and it's unsolved, it asks first: `y` quits, and any other key carries on |
| Ctrl-C | Quit at once |

Alt with a letter is one key, which dismisses a question and otherwise does nothing. A terminal sends it as Esc and that letter, so an Esc and a letter that arrive together, within 50 ms, count as it too.

## Rules
- Each step onto snow or dust leaves a print, which points the way that you stepped. `→` is a print that you have yet to leave, and `▸` is one that you've left. A cell may hold two.
- Carpets and swept paths hold no prints, so go as you like on those.
- A step that would leave an unforeseen mark is refused, and you're shown what you found there beside what the step would leave.
- The strongbox `$$` needs its key `o¬`, the diary `≡≡` if there is one, and the suite's door bolted. A bolted door stays bolted.
- The thief `Th` blocks your way. When a vase `()` breaks, he goes and stands there.
- A window lets you out, but getting in takes the ladder `╞╡`. You haul that backward, so your prints point the other way.
- His dog `Dg` never moves. Today it sleeps, and tomorrow it blocks you unless you're wearing his boots `▙▙`. Walk into them to put them on.
- In the boots you leave bootprints in place of your own prints: `⇒` is one that you have yet to leave, and `▷` is one that you've left. Neither kind stands in for the other.
- No window lets you by in the boots. Once you kick them off they lie there as a trace, and can't be put on again. Today shows them both where they'll be in the morning and where you'll leave them.

An invented case has a plot, which is two to four of five twists: the key is in a vase, a crash must draw off the thief, a second crash, the ladder, and the boots. Each of them is needed to get the necklace.

Once you've solved a case, the detective sums up why she went that way. Her motive for a window can't always be known, so as she opens one, the reason is the first of these that fits:
1. It's the suite's window, and she has bolted the suite's door: "I left by the window, as the door was bolted."
2. From the room that she's leaving, she could get outdoors without a window or passing the dog, but only through the place where the thief now stands: "I took a window to keep clear of the thief." Which prints or shards that way would leave doesn't matter.
3. Otherwise: "I took a window because I'd found it open."

A vase without the key is put down to the thief only if he stood in her only way, windows aside, to the strongbox or to something that she had yet to pick up. Otherwise: "I broke a vase because I'd found it broken."

## What's proved, and what's only tested
`stet prove --thorough` checks the proofs, and `stet test --thorough --scripts` runs the tests. The proofs cover the rules and the commands, such as undo, but not the keys or the screen. They don't rule out a hang or a panic.

These things are proved:
- Any legal walk that leaves the same traces and recovers the necklace wins, and nothing else does. After any mistakes, you can restart and play such a walk.
- A step that's physically possible is refused just when its mark wasn't foreseen, or has already been left as often as it was foreseen. Your walk then stays as it was.
- Tomorrow's steps obey the laws of the hotel: which ground takes a print and which way it points, what blocks you, what moves the thief, how you pick things up and what opens the strongbox.
- Exploring today and watching the hidden walk never change your own walk, and you can't watch before you've solved the case.
- Undo takes back just your last step, or brings back the whole walk that a restart set aside.
- The commands to quit and to skip ask first if you have an unsolved walk, and a skip opens its case afresh.

Each case is checked as it's opened, and it's proved that none reaches you without passing these checks. The first check is proved to be right, and the other two are only tested.
- Its traces are exactly those of a legal hidden walk that recovers the necklace.
- Every trace can be found today and shown on the board, and only one door is in reach wherever you have to bolt one.
- If it's invented, no walk gets the necklace with fewer crashes, or without the hidden walk's ladder or boots.

Everything else is only tested, mostly on some or all of the first 45 cases:
- The keys give the right commands, and no single key but Ctrl-C loses your walk.
- The board, the notebook, the remarks, the contradictions, the summing up and the replay show and say the right things.
- Hints are right, and following them wins.
- Inventing a case finishes, the plots vary, and a number keeps its case.
- A case opens, and its first hint answers, within a second.
