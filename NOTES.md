# Notes

## Rules that must always hold
1. **Every case can be solved.** Its traces are just those of a legal hidden walk that recovers the necklace.
2. **My own solution counts.** Any legal walk that leaves the same traces and recovers the necklace wins, and nothing else does.
3. **I never leave a mark that wasn't foreseen.** Such a step is refused and changes nothing, and I'm shown the contradiction, with its whole sentence on any terminal from 40 by 16 up.
4. **Carpets and swept paths hold no prints,** and soft ground always does.
5. **Today is free.** Exploring changes nothing about tomorrow, and every trace can be found.
6. **A mistake never costs me the case.** Until it's solved, any step can be taken back.
7. **No single slipped key, other than Ctrl-C, loses my unsolved walk.** Quitting and skipping ask first, undo brings back a restarted walk, and a hint goes back only once it has offered to.
8. **A reason for a window never blames a bolt or a thief that wasn't in her way.**
9. **In an invented case, every crash, ladder and pair of boots that I find a trace of was needed.** Even ignoring the evidence, no legal walk recovers the necklace with fewer crashes, or without that ladder or those boots.
10. **She never gets past the dog tomorrow without the boots, or through a window with them.**
11. **A case that I reach by `n` or `p` is the very case that its number gives,** with nothing left over from another.
12. **Skipping a case never counts as solving it,** and never shows me its hidden walk.
13. **A contradiction never denies something that its "You found" picture shows in that cell.**
14. **Watching the hidden walk never costs me my own walk, reasons or verdict,** and its reasons are never shown as mine.
15. **At a question, one key other than a plain `y` or Ctrl-C only dismisses it,** whatever is held down with it.

These hold for every plot, and for bootprints and kicked-off boots as for any other trace.

## Other rules
- Treading in an old print leaves another, so a print that was foreseen once can be made only once.
- She may end the day anywhere, even bolted into the suite. The case is won on the step that completes the traces and the necklace, in either order.
- Traces are compared by place, kind and direction, and not by their order. Until a case is solved, only a hint can give that order away.
- A trace that she didn't find today still binds her, and she's warned of that in the morning. The morning's task and that warning come first, and are whole on any terminal from 40 by 16 up. All of the morning's words show at 80 by 24. She keeps finding traces as she walks tomorrow.
- Going back to today keeps tomorrow's walk, and the story goes on from there when she returns. She can't take or change anything today, but may climb a ladder that's already at a window.
- Today she remarks on the nearest clue within two steps, and on kicked-off boots within two steps as well. A bootprint that she's standing on comes before those.
- A remark today never promises that something will be unwatched if the thief guards it. Of a key that isn't in a vase she always says "You can't take it until tomorrow." She says the same of the diary if his post is in her only way to it, and otherwise that she can take it unseen.
- She sees five steps away, through anything but walls.
- The ladder can be put down only at a window, where it stays. Undo is the way to be rid of it.
- A hint marks a cell, and says which way to enter it, or from which side to bolt it, or to kick off the boots there. Doing just that never loses the case. The mark is `**`, or `@*` if she's standing there. Going back on a hint can't be undone.
- A cell never holds more than two prints, counting bootprints, or one mark of another kind, and only one door is in reach wherever she has to bolt one.
- The boots are never found kicked off on the dog, on the thief's post, or where anything lies in the morning. So `x` on the dog is always a contradiction. So is `x` where the boots begin the day, which says "You found the boots here waiting to be put on, not kicked off."
- `x` does nothing unless she's wearing the boots, and is only listed among the keys then, in place of the arrows. A doorway and a broken vase aren't carpet, so it's refused there. Kicking them off is a step, which undo takes back.
- She's told of `x` wherever it's owed, even before she has put the boots on.
- In a vase's reason, the things that she may have yet to pick up are the key, the diary, the ladder and the boots. The strongbox counts until she has emptied it. A way past the dog is a way there, and one through a bolted door isn't.
- Neighboring numbers never share a plot. Any 40 invented cases in a row have at least ten plots, and each twist is in at least eight of them and missing from at least eight. The plots come round in the same order every 20 cases, in new hotels.
- An invented case has a thief, a ladder, or boots and a dog only if its plot calls for them. A second crash comes only with the thief. If the key is in a vase and there's no second crash, that vase is the one that draws him off.
- An invented case's title and briefing don't depend on its plot.
- A case opens, and a hint answers, within a second. At 80 by 24, the whole board, notebook and summing up fit.
- A restart doesn't ask. Until she takes a new step tomorrow or begins a new case, undo brings back the whole walk that it threw away. A second restart, a refused step, a hint or a look at today doesn't lose that walk.
- `q` asks first if the case is unsolved and she has moved in it, on either day, even if that was taken back. Walking into a wall, or a step that's refused, isn't a move.
- `n` and `p` ask first if the case is unsolved and she has a walk tomorrow, even one that a restart set aside, and whichever day she's looking at. Unlike `q`, they don't ask if she has only explored today, or has undone every step. In case 1, `p` doesn't even ask.
- At either question, only a plain `y` goes ahead, and quitting has exit code 0. Ctrl-C interrupts as it always does. Any other key, even `n`, `p` or `q`, only dismisses it, and leaves the screen as it was before she was asked. Resizing isn't a key, and nor is a paste. A key that the terminal library has no name for, such as the keypad's 5 without Num Lock, dismisses it too.
- Once a case is solved, her walk can't be changed.
- While the hidden walk is on the screen, playing or finished, the notebook has its reasons under "Why fate went that way", and the key help offers `v` as "back to your own walk". Each showing begins at dawn.
- A case's number always gives the same case. After the largest number comes case 1.
- On a small terminal the board scrolls to follow her, and under 50 columns the notebook is left out, and the summing up with it. A hint scrolls it to the marked cell until her next move, even if that takes her out of sight.
