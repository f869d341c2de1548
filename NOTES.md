# Notes

## Rules that must always hold
1. **Every case can be solved.** Its traces are just those of a legal hidden walk that recovers the necklace.
2. **My own solution counts.** Any legal walk that leaves the same traces and recovers the necklace wins, and nothing else does.
3. **I never leave a mark that wasn't foreseen.** Such a step is refused and changes nothing, and I'm shown the contradiction. Its sentence is whole on any terminal from 40 by 16 up, and never denies something that its "You found" picture shows in that cell.
4. **Carpets and swept paths hold no prints,** and soft ground always does.
5. **Today is free.** Exploring changes nothing about tomorrow, and every trace can be found.
6. **A mistake never costs me the case.** Until it's solved, any step can be taken back.
7. **No single slipped key, other than Ctrl-C, loses my unsolved walk.** Undo brings back a restarted walk, and a hint goes back only once it has offered to. Quitting and skipping ask first, and there any key but a plain `y` or Ctrl-C only dismisses the question, whatever is held down with it.
8. **A reason for a window never blames a bolt or a thief that wasn't in her way.**
9. **In an invented case, every crash, ladder and pair of boots that I find a trace of was needed.** Even ignoring the evidence, no legal walk recovers the necklace with fewer crashes, or without that ladder or those boots.
10. **She never gets past the dog tomorrow without the boots, or through a window with them.**
11. **A number always gives the same case.** One that I reach by `n` or `p` has nothing left over from another, and skipping never counts as solving it or shows me its hidden walk.
12. **Watching the hidden walk never costs me my own walk, reasons or verdict,** and its reasons are never shown as mine.

## Other rules
### Today
- She sees five steps away, through anything but walls.
- She can't take or change anything today, but may climb a ladder that's already at a window. When she returns to tomorrow, its story goes on from where it was.
- She remarks on the nearest clue within two steps, and on kicked-off boots within two steps as well. A bootprint that she's standing on comes before those.
- A remark never promises that something will be unwatched if the thief guards it. So she expects to take the diary unseen only if his post isn't in her only way to it, and never expects that of the key.

### Tomorrow
- A trace that she didn't find today still binds her, and she keeps finding traces as she walks.
- Traces are compared by place, kind and direction, and not by their order. Until a case is solved, only a hint can give that order away.
- The case is won on the step that completes the traces and the necklace, in either order and wherever she is. After that, her walk can't be changed.
- The ladder can be put down only at a window, where it stays.
- `x` does nothing unless she's wearing the boots, and only then is it in the key help, in place of the arrows. She's told of it wherever it's owed, even before she has them on. A doorway and a broken vase aren't carpet, so it's refused there.
- A hint's mark is `**`, or `@*` if she's standing there. Doing just what it says never loses the case. Going back on a hint can't be undone.

### Questions
- `q` counts a move on either day, even one that was taken back, but not walking into a wall or a refused step. `n` and `p` count only a walk tomorrow that she still has or that a restart set aside, whichever day she's looking at.
- Dismissing a question leaves the screen as it was before she was asked. A key that the terminal library has no name for dismisses it too, but a resize or a paste doesn't. Quitting by `y` has exit code 0.

### The summing up
- In a vase's reason, the things that she may have yet to pick up are the key, the diary, the ladder and the boots. The strongbox counts until she has emptied it. A way past the dog is a way there, and one through a bolted door isn't.
- Each showing of the hidden walk begins at dawn. While it's on the screen, playing or finished, the notebook has its reasons under "Why fate went that way".

### Cases
- A cell never holds more than two prints, counting bootprints, or one mark of another kind.
- The boots are never found kicked off on the dog, on the thief's post, or where anything lies in the morning.
- Neighboring numbers never share a plot. Any 40 invented cases in a row have at least ten plots, and each twist is in at least eight of them and missing from at least eight. The plots come round in the same order every 20 cases, in new hotels.
- An invented case has a thief, a ladder, or boots and a dog only if its plot calls for them. A second crash comes only with the thief. If the key is in a vase and there's no second crash, that vase is the one that draws him off.
- An invented case's title and briefing don't depend on its plot.
- Any hint, and not only the first, answers within a second.

### The screen
- At 80 by 24, the whole board, notebook, summing up and morning's words fit.
- On a small terminal the board scrolls to follow her. A hint scrolls it to the marked cell until her next move, even if that takes her out of sight.
- Under 50 columns the notebook is left out, and the summing up with it.
