# Reviews

## 2027-01-09, at b7fe295
Two small bugs. Neither makes a case unsolvable or gives a wrong verdict. The terminal is 80 by 24, and `d8` means pressing `d` eight times.

### Bugs
1. **A contradiction says that she found no boots in the place where she found the boots.**
   - Input: case 5, Enter, then `d8 w s5 a10 s3 a8 x`. That walks into the boots, and presses `x` as soon as the key help offers it. The same happens in case 7.
   - Right: the step is refused, and she's shown how it differs from what she found (SPEC.md, and rule 3 in NOTES.md). Today shows the boots in that very cell, where they'll be in the morning, and she remarks on them there. What she didn't find there is boots that had been kicked off.
   - Seen: the step is refused, but the sentence denies the picture beside it, and the two pictures have the same glyphs, differing only in color. So in the case that teaches the boots, she's given a false reason.

         You found  This step  Contradiction!
          ██████     ██████    You found no boots here, and kicking them off would
          ██▙▙       ██▙▙      leave them lying.
          ██╥╥       ██╥╥

2. **At a question, Alt with a letter dismisses it and also plays that letter.**
   - Input: case 1, Enter, `s3 d10 q`, then Alt-d (the bytes Esc and `d`, sent together).
   - Right: the question goes, and nothing else changes. NOTES.md says that any other key "only dismisses it, and leaves the screen as it was before she was asked", and doesn't make an exception for Alt.
   - Seen: she also steps east. Alt-Shift-R there restarts tomorrow, and Alt-n at the question about skipping asks it again. After Enter, `s3 d10 R n`, Alt-d loses the walk that was set aside: `u` then leaves the footprints at 0/9, where after a plain `d` it brings back 2/9.

### For the owner to decide
These are as NOTES.md or README.md describes them, but could cost a player something.
- **One step after a restart loses the old walk for good.** In case 1, Enter, `s3 d10 R d u u` leaves her at dawn. So a slipped Shift-R in the middle of a run of steps can't be undone.
- **Going back on a hint can't be undone.** In case 1, Enter, `s3 d13 s3 a12 i i` takes back the steps since the mistake, and `u` then takes back one more. A held or doubled `i` does that before she has read the offer.
- **`n` and `p` throw away today's exploring without asking,** though `q` asks. In case 1, `s3 d13 w s5 a12` finds all nine footprints, and after `n p` the hotel is dark again. This belongs with the open question in NOTES.md.
- **Under 50 columns, she never sees the summing up,** since it's in the notebook. Solve case 5 at 40 by 16.

### What was tried, and held
- 20,000 cases, through a caller that isn't committed: 5,000 in a row from each of 1, 100001, 4294967000 and 9223372036854770000. None panicked. Every invented one had its number's plot, and the tests' plain search found no way to skip a twist or get around the thief. The slowest opened in 0.35 s, and the slowest first hint took 0.13 s.
- Two winning walks in each of those, in a random order. None put a vase down to having found it broken. 72 of them, with the longest summings up among them, were typed into the built program. Each won, and its summing up was whole.
- A hint in case 4 after 3,000 steps (0.4 s), and 60 presses of `n` at once (2.8 s in all).
- In a real terminal, with and without a question up: control keys, function keys, an accent and a paste. Also Ctrl-Z and `fg`, Ctrl-C, and resizing from 1 by 1 to 300 by 90 during a question.
- Case numbers that are 0, negative, too large or not numbers, and starting with no terminal.

## 2027-01-09, a second review, at 1d2040f
No new bug. The code hasn't changed since the review above, so its two bugs still stand. This one looked where that one didn't: at losing walks, hints in mid-game, what she says today, the replay and odd terminals.

### For the owner to decide
- **Today she says that the key won't be watched tomorrow, even where the thief guards it.** In case 4, `d2 s4 d9 w4` says "The strongbox's key. It's watched today, but tomorrow it won't be." Then Enter, `d5` says "The thief is in the way", at the only door to that key. It may just be her excuse for not taking it today, but a player could plan by it.
- **`v` replaces her own summing up for good.** Once the hidden walk has been shown, the notebook keeps that walk's reasons, and no key brings back hers, or the verdict. In case 2, solve it with Enter, `s5 d2 s3 a6 d4 w3 d w2 a w4 d4 a10 w a2 s a d w d2 s b s a w a w a2 s3 d4 s3 d14 w6 a2`. Her "I took a window because I'd found it open" becomes "I left by the window, as the door was bolted", still under "Why I went that way".
- **Under 53 columns, the morning's warning about missed traces is cut off.** In case 1 at 40 by 16, Enter ends at "hold n…", without any of "The traces that you missed bind you too." There's no notebook at that width to say "Not found yet" either. NOTES.md says that she's warned, and README.md lets such text be cut short.

### What was tried, and held
A separate model of the rules, which isn't committed, was played against the built program on a terminal.
- Random walks in cases 1 to 900, with mistakes, stray keys and 21,038 hints. She always stood where the model had her. Each of the 14,755 marks, read off the screen with its sentence, could be reached and kept the case winnable. Each of the 6,283 offers to go back named the last step from which she could win.
- 8,243 refusals beside the hidden walk in cases 1 to 200. Every sentence about prints named what was found and what would be left, though two like prints read oddly ("2 prints pointing south and south"). Of the other sentences, only bug 1 above was false.
- In cases 1 to 900, the key, the diary, the ladder, the boots, the dog, the thief and the strongbox can all be seen today, by the model's sight.
- A hint after 3,000 steps in cases 1 to 105, with the case still winnable and, in 99 of them, with it lost halfway. The slowest took 0.56 s, in case 4.
- Keys typed during the replay, and `v` pressed again in the middle of it.
- Keys that begin a longer escape sequence, such as Alt-] and Alt-Shift-P, function and keypad keys as other terminals send them, and bytes that aren't UTF-8. None swallowed the next key or lost the walk.
- Other values of TERM, NO_COLOR, and closing the terminal with and without a question up, which ends the game.
