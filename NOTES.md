# Notes

## Open questions about the spec
- **What is "there", in "both methods have enough timings there"?** It's taken to be the size band that the boundary moves to. On its way, a boundary may pass over bands where nothing speaks for the old method. Otherwise a program that only ever sees powers of two would get a stretch for each.
- **Is the overhead allowance a fixed sum, or a share of the running time?** It's both: an initial sum, and a percentage of the time of ordinary calls. With the percentage at 0, trials stop for good.
- **May a trial happen away from every boundary?** Yes, but far less often. Otherwise a table that starts with one stretch could never learn.
- **Should a method that nothing is known about be tried at a very large size?** Today it is, if that's the smallest size in use, and a quadratic one can then take hours (README.md, "A method that scales badly"). Pricing it as if it had been level at size 1 would stop that. But then a program with only large inputs and no guesses would hardly ever find that its first method is the faster.

## Rules that must always hold
1. Every size gets exactly one method, and I'm never told to run a method on a size that I didn't declare it valid for.
2. A boundary moves only when both methods have enough timings there, and only in favor of the faster one.
3. No trial starts unless what's left of my allowance covers its expected overhead.
4. A frozen table never experiments, and no timing changes it.
5. Learning keeps the table to a few stretches, however noisy my timings are.
6. A restored table gives the answers that the exported one gave, and a file that doesn't fit my methods changes nothing.

## Other rules
- To win a band, a rival's median has to lead by more than the margin, and each method's median has to be outside the middle half of the other's timings.
- A win that adds a stretch needs the margin multiplied by the present number of stretches.
- Of several rivals that win a band, it goes to the fastest that the table has room for.
- A stretch of one band, between two of the same rival's, goes to that rival as soon as its median is lower and none of its timings is waiting for one of the table's method's.
- A win spreads to the end of the loser's stretch on the side that the winner is meant for, unless a band on the way speaks for the loser or rules the winner out. On the other side it only fills a gap between two wins.
- Once the table's method has enough timings in a band, another is only kept to go with a rival's there. One goes with a timing of each rival that's waiting, and up to `min_timings` of a rival's can wait. So its own slowdown brings on trials, but hands the band to no rival that was behind.
- If one is kept while none of some rival's is waiting, that rival needs `min_timings` new timings before it can win or lose the band. It's excused if it was already ahead, until the band changes method.
- A rival isn't tried while two of its timings in the band are waiting.
- A band has no trials until the table's method has enough timings there.
- A band is near a boundary if it's one of the three nearest in use, and within a factor of about eight in size. Elsewhere trials are 32 times rarer, except of a rival that looks faster or that nothing yet speaks against.
- The further behind a rival is, the rarer its trials are.
- A method for small inputs that's untimed at some size is expected to fall behind in proportion to the size, so it's seldom tried far above where it's known.
- A method for large inputs that's untimed at some size is expected to take twice the usual time.
- If a rival has just one timing in a band, the allowance has to cover that, even if it looks like an interruption.
- A trial that's never reported stays charged with its expected overhead. One that's faster than usual costs nothing, and earns nothing.
- Unused allowance builds up without limit. It isn't exported, and a restore leaves it alone.
- The declarations or a saved table may have more stretches than `max_stretches`.
- A restore takes each method's usual time to be its saved median, and keeps only the latest `min_timings` of its saved timings.
- After a restore, the table is frozen if the saved one or the finder was.
- A saved table knows methods by name. It's refused whole if it names one that's gone, or uses or times one where it's no longer valid.
- The same calls and timings always give the same choices. A restored finder carries on with the exporter's random numbers, so a program that exports after each short run gets its trials too.
