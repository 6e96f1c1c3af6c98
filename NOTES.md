# Notes

## Open questions about the spec
- **What is "there", in "both methods have enough timings there"?** It's taken to be the size band that the boundary moves to. On its way, a boundary may pass over bands where nothing speaks for the old method. Otherwise a program that only ever sees powers of two would get a stretch for each.
- **Is the overhead allowance a fixed sum, or a share of the running time?** It's both: an initial sum, and a percentage of the time of ordinary calls. With the percentage at 0, trials stop for good.
- **May a trial happen away from every boundary?** Yes, but far less often. Otherwise a table that starts with one stretch could never learn.

## Rules that must always hold
1. Every size gets exactly one method, and I'm never told to run a method on a size that I didn't declare it valid for.
2. A boundary moves only when both methods have enough timings there, and only in favor of the faster one.
3. No trial starts unless what's left of my allowance covers its expected overhead.
4. A frozen table never experiments, and no timing changes it.
5. The table stays a few stretches, however noisy my timings are.
6. A restored table gives the answers that the exported one gave, and a file that doesn't fit my methods changes nothing.
