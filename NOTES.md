# Notes

## Open questions
- What's the right price when an older export, which doesn't say its `min_timings`, fits more than one history? If a method's saved runs have room for a timing that they lack, I take the dearest history, since rule 14 must hold. That can raise a price with an unchanged `min_timings`, if the file had been through an earlier raise, or its give-ups date from before rule 14. Otherwise I take it that its exporter never raised `min_timings`, so that prices stay as they are. So a give-up stays lost if an earlier release raised `min_timings`, and then filled the set or gave up at exactly the missing timing.

## Rules that must always hold
1. Every size gets exactly one method, and I'm never told to run a method on a size that I didn't declare it valid for.
2. A boundary moves only when both methods have enough timings there, and only in favor of the faster one.
3. No trial starts unless what's left of my allowance covers its expected overhead.
4. A frozen table never experiments, and no timing changes it.
5. Learning keeps the table to a few stretches, however noisy my timings are.
6. A restored table gives the answers that the exported one gave, and a refused file changes nothing, not even the allowance.
7. A spell of load never hands a size to a slower method, even in a stretch of one band, or when choices overlap. That's for a spell that slows every method alike, with a `min_timings` of 5 or more. It only covers recorded runs that take the methods in turn.
8. With the same methods, settings, calls and timings, a program that exports and resumes between calls makes the same choices, and has the same allowance, as one that never stopped.
9. In a calibration, a method that scaled badly at a rung is never run above it, except where the table uses it.
10. Calibration always ends, runs a method only in my range and where it's valid, and starts no run once my budget is spent.
11. Calibration leaves the finder, allowance included, exactly as recording the same runs in the same order would.
12. A trial that's given up costs exactly the time that I give, once.
13. Once a method for small inputs has been timed, however few times and however slow the table's method was there, it's only tried in a larger band where it's untimed if my allowance covers its time growing quadratically from the nearest smaller size where it was timed. That's its whole time, and not just the overhead.
14. Whatever was given up before, giving up a trial leaves that method's later trials, at any size, no cheaper and no likelier than if I'd left it unreported, or it had finished at that moment. That compares trials for the same table, the same allowance and the same kept timings of the table's method. It's also so after a restore or a resume, whatever either finder's `min_timings` is.

## Other rules
- In "both methods have enough timings there", *there* is the band that the boundary moves to. On its way, a boundary may pass over bands where nothing speaks for the old method. A trial that's given up isn't a timing.
- To win a band, a rival's median has to lead by more than the margin, and each method's median has to be outside the middle half of the other's timings.
- A win that adds a stretch needs the margin multiplied by the present number of stretches.
- Of several rivals that win a band, it goes to the fastest that the table has room for.
- A stretch of one band, between two of the same rival's, goes to that rival as soon as its median is lower, its fastest timing is no slower, and the table's method has been timed to match.
- A win spreads to the end of the loser's stretch on the side that the winner is meant for, unless a band on the way speaks for the loser or rules the winner out. On the other side it only fills a gap between two wins.
- A band speaks for the loser if its median leads by more than the margin, or if the winner is *trailing* there. A rival starts to trail when one of the table's method's timings is kept, if the medians showed such a lead, or if it was waiting and that timing leads all of its own by as much. It stops when a trial of it passes its check, or a recorded run is within the margin of the table's method's latest kept timing.
- Each of a rival's timings *waits* for the table's method's next one in its band, and up to `min_timings` can wait. Once the table's method has enough timings there, another is only kept if some rival's is waiting. So its own slowdown brings on trials, but doesn't hand the band to a rival that was behind.
- If one is kept for another rival, a rival with none waiting is left behind, and needs `min_timings` new timings before it's compared again. It's excused if it was already ahead of a full set of the table's method's, until the band changes method.
- A win by reports has to be *checked*. The rival's latest trial has to beat the pace that it was chosen at, against the same table's method. It then has to beat a call of that method that was chosen after the trial was reported, and the band changes at that call's report. Only the last trial to beat the pace in a band is checked, until it fails or the table's method has been timed to match.
- A win by `record` isn't checked, and a recorded run is neither a trial nor a check.
- A rival isn't tried while two of its timings in the band are waiting.
- A band has no trials until the table's method has enough timings there.
- A trial may happen away from every boundary, so that a table with one stretch can learn.
- A band is near a boundary if it's one of the three nearest in use, and within a factor of about eight in size. Elsewhere trials are 32 times rarer, except of a rival that looks faster or that nothing yet speaks against.
- The further behind a rival is, the rarer its trials are.
- A method that nothing is known about is tried at the smallest size in use, however large, since a program with only large inputs has to be able to learn.
- A method for small inputs that's untimed at some size is expected to fall behind in proportion to the size, so it's seldom tried far above where it's known. One timing of each method is enough to know it.
- The growth in rule 13 is of the method's median plus 1 ns, from the first size of the band where it was timed to the last size of the trial's. Size 0 counts as 1. It sets the trial's price, and not its chance.
- A rival that the allowance doesn't cover is passed over for the next one.
- A method for large inputs that's untimed at some size is expected to take twice the usual time, and that sets its chance of a trial. The allowance also has to cover what its median is above the table's method's, in the nearest band where it's above, on either side. Of two equally near bands, the larger difference counts. One timing of each is enough for that.
- If a rival has just one timing in a band, the allowance has to cover that, even if it looks like an interruption.
- The pace moves by about 3% a call. So just after the table's method speeds up, a trial is charged less than it loses, and just after it slows down, more.
- The allowance is an initial sum, and a percentage of the time of ordinary calls. With the percentage at 0, trials stop for good.
- An interrupted trial is charged in full.
- A trial that's neither reported nor given up stays charged with its expected overhead. One that's faster than usual costs nothing, and earns nothing.
- Unused allowance builds up without limit. A restore leaves it alone, and a resume replaces it with the file's, if that has one. A trial that was unreported at the export stays charged.
- A resume cuts an allowance or a debt down to 2^126 hundredths of a nanosecond, which only a damaged file exceeds.
- The declarations or a saved table may have more stretches than `max_stretches`.
- A restore takes each method's usual time to be its saved median, and keeps only the latest `min_timings` of its saved timings. A resume takes the exporter's pace instead of the median.
- A restore and a resume both take which rivals are trailing, and which trial is still to be checked. An older file has neither.
- After a restore or a resume, the table is frozen if the saved one or the finder was.
- A saved table knows methods by name. It's refused whole if it names one that's gone, or uses or times one where it's no longer valid.
- A JSON object whose `version` is a whole number other than 1 is refused as an unknown version, whatever else it holds. A version beyond an Int is reported as the nearest Int, and one beyond an F64 counts as damage.
- The same calls and timings always give the same choices. A restored finder carries on with the exporter's random numbers, so a program with short runs has to export after each one if it's to learn.

### Giving up
- A trial that's given up is charged its whole time in place of its expected overhead, even if that overdraws the allowance. A frozen finder charges it, and learns nothing. Giving up a choice that isn't a trial changes nothing.
- A method's later trials go by the worst that its runs could show, if each trial that was given up had either finished at that moment or been left unreported. A short one never pushes out a longer run, and a search for the nearest band that's timed, or where it's behind, goes on past those that might not count.
- For its trials at larger sizes, a method for small inputs counts as no better than level in a band where it was given up on.
- A method that was given up on in a band can't get that band, by a win or by a win's spread, until it has finished `min_timings` runs there since. Then the trials that were given up there are forgotten.
- A trial that's given up waits for the table's method's next timing, as a finished one does.
- If a trial's method has become the table's there by the time it's given up, it's charged, and nothing is learned.
- What was learned from giving up is exported, and both a restore and a resume take it. A saved run that's shorter than the timing as far from the end, as in an older file, is raised to that.
- After `min_timings` is raised, the worst that a method's runs could show allows for the timings that its give-ups would have pushed out under the lower one.
- With a `min_timings` of 1, a long give-up leaves no trace of shorter runs. So after that's raised, and while the method could have just one timing there, it's tried as rarely as if that were just too short to pass for an interruption.

### Calibration
- It's refused, with no run, if the finder is frozen or the first size is above the last. If both are so, the error says that it's frozen.
- In a band, every run is at the middle of the part that's in the range, rounded down. The methods in the band's *contest* take turns, and each gets `min_timings` runs there at most. The one with the fewest runs goes next. In a tie the rivals go in the order of the list, and then the table's method.
- A band is *done* when each method in its contest has had that many runs, or the table's method is alone in it.
- A band that's done isn't judged again. So a rival that led there by too little to add a stretch doesn't get it, even if it later wins the next band.
- The *rungs* are the bands that hold the first size, the last, and each power of two between, including 1.
- A rung is *settled* when, among the bands in the range up to and including it, every rung and every band beside a boundary is done. Nothing above a rung is run until it's settled.
- A rung is run before the bands between it and the rung below, and those are run from the lowest up. A band that has been begun is carried on with until it's done, unless a rung below it stops being settled, or the calibration ends.
- The table's method is always in a band's contest. So is every other valid method, unless it's outclassed there, or scaled badly at a lower rung.
- A method is *outclassed* in a band if the fastest of its first three runs took more than four times the slowest of another method's first three. Both need all three, or `min_timings` if that's fewer.
- A method *scaled badly* at a rung if it was outclassed there by one that's meant for larger inputs, and its fastest run took more than twice its fastest at the rung before, where it must have been run.
- Only this calibration's runs count for these rules. They're applied afresh before each run, to all its runs so far and to the table as it is then. So a band that changes method may no longer be done, and a rung no longer settled.
- It's *finished* once the last rung is settled, even if that took the whole budget. It's *out of time* if it needs another run and the times add up to the budget or more. It's *stopped* if the caller says so, and that run doesn't count. What was learned stays, however it ends.
- It's settled up to the last size in the range of the highest rung that's settled when it ends, or none.
