# Notes

## Open questions
- **Whose clock is right?** The spec names no official clock. The merger takes its own machine's, since that's the timekeeper's. If that one is wrong, readings go to the late file as clock faults, and none is lost.
- **What do the readers write?** The spec gives no format. A line is the time and then the bib, since with the bib first, half a line and the next whole one would join into another runner's bib.

## Rules that must always hold
1. Every journaled reading ends up in the feed or the late file exactly once, even after a crash.
2. The announcer never sees time run backward.
3. A reading is held until the other checkpoints have passed its time or the wait is up, and no checkpoint can hold it forever.
4. One checkpoint with a wildly wrong clock can't make the others' readings late.
5. A checkpoint that floods its pipe never keeps the others from being read.
6. A writer that vanishes mid-line never produces a false reading, or costs the next writer a true one.
7. No runner is left out of the final results because a reading came late.
