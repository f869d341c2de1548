# Notes

## Open questions about the spec
- **Does treading in an earlier print leave a mark?** Here it does. Every step onto soft ground leaves one print, so a print that was foreseen once can be made only once.
- **Must she end the day anywhere in particular?** Not here. The case is won on the step that completes the traces and the necklace, in either order.

## Rules that must always hold
1. **Every case can be solved.** Its traces are just those of a legal hidden walk that recovers the necklace.
2. **My own solution counts.** Any legal walk that leaves the same traces and recovers the necklace wins, and nothing else does.
3. **I never leave a mark that wasn't foreseen.** Such a step is refused and changes nothing, and I'm shown the contradiction.
4. **Carpets and swept paths hold no prints,** and soft ground always does.
5. **Today is free.** Exploring changes nothing about tomorrow, and every trace can be found.
6. **A mistake never costs me the case.** Any step can be taken back.
