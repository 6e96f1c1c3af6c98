# Notes
README.md explains the terms, and gives the rules that aren't here.

## Rules that must always hold
1. Every size gets exactly one method, and I'm never told to run a method on a size that I didn't declare it valid for.
2. A boundary moves only when both methods have enough timings there, and only in favor of the faster one.
3. No trial starts unless what's left of my allowance covers its expected overhead.
4. A frozen table never experiments, and no timing changes it.
5. Learning keeps the table to a few stretches, however noisy my timings are.
6. A restored table gives the answers that the exported one gave, and a refused file changes nothing, not even the allowance.
7. A spell of load never hands a size to a slower method, even in a stretch of one band, or when choices overlap. That's for a spell that slows every method alike, with a `min_timings` of 5 or more. It only covers recorded runs that take the methods in turn.
8. With the same methods, settings, calls and timings, a program that exports and resumes between calls makes the same choices, and has the same allowance, as one that never stopped.
9. In a calibration, a method that scaled badly at a rung is never run above it, except where the table uses it.
10. Calibration always ends, runs a method only in my range and where it's valid, and starts no run once my budget is spent.
11. Calibration leaves the finder, allowance included, exactly as recording the same runs in the same order would.
12. A trial that's given up costs exactly the time that I give, once.
13. Once a method for small inputs has been timed, however few times and however slow the table's method was there, it's only tried in a larger band where it's untimed if my allowance covers its time growing quadratically from the nearest smaller size where it was timed. That's its whole time, and not just the overhead.
14. Whatever was given up before, giving up a trial leaves that method's later trials, at any size, no cheaper and no likelier than if I'd left it unreported, or it had finished at that moment. That compares trials for the same table, the same allowance and the same kept timings of the table's method. It's also so after a restore or a resume, whatever either finder's `min_timings` is.

## Other rules

### Winning a band
- To win a band, a rival's median has to lead by more than the margin, and each method's median has to be outside the middle half of the other's timings. A win that adds a stretch needs the margin multiplied by the present number of stretches. Of several winners, the band goes to the fastest that the table has room for.
- A stretch of one band, between two of the same rival's, goes to that rival as soon as its median is lower, its fastest timing is no slower, and the table's method has been timed to match.
- Each of a rival's timings or give-ups *waits* for the table's method's next timing in its band. Up to `min_timings` can wait, and the rival isn't tried while two do. Once the table's method has enough timings there, another is only kept if some rival's is waiting. So its own slowdown brings on trials, but doesn't hand the band to a rival that was behind.
- If one is kept for another rival, a rival with none waiting is left behind, and needs `min_timings` new timings before it's compared again. It's excused if it was already ahead of a full set of the table's method's, until the band changes method.
- The trial that a win by reports needs is the rival's latest, against the same table's method. It's *checked* by a call of that method that was chosen after the trial was reported, and the band changes at that call's report. Only the last trial to beat the pace in a band is checked, until it fails or the table's method has been timed to match. A win by `record` isn't checked, and a recorded run is neither a trial nor a check.
- A win spreads to the end of the loser's stretch on the side that the winner is meant for, unless a band on the way rules the winner out or *speaks for* the loser. On the other side it only fills a gap between two wins. So "there" in rule 2 is the band that was won.
- A band speaks for the loser if its median leads by more than the margin, or if the winner is *trailing* there. A rival starts to trail when one of the table's method's timings is kept, if the medians showed such a lead, or if it was waiting and that timing leads all of its own by as much. It stops when a trial of it passes its check, or a recorded run is within the margin of the table's method's latest kept timing.

### Trials
- The further behind a rival is, the rarer its trials are. A band is near a boundary if it's one of the three nearest in use, and within a factor of about eight in size. Elsewhere, as in a table with one stretch, trials are 32 times rarer, except of a rival that looks faster or that nothing yet speaks against.
- A rival that the allowance doesn't cover is passed over for the next one. If it has just one timing in a band, the allowance has to cover that, even if it looks like an interruption.
- A method for small inputs that's untimed at some size is expected to fall behind in proportion to the size, so it's seldom tried far above where it's known. One timing of each method is enough to know it. The growth in rule 13 sets its price, and not its chance. That's of its median plus 1 ns, from the first size of the band where it was timed to the last size of the trial's, and size 0 counts as 1.
- A method for large inputs that's untimed at some size has the chance of one that takes twice the usual time. The nearest band where it's behind, which sets its price, may be on either side, and needs just one timing of each method. Of two equally near bands, the larger loss counts.
- A trial that's faster than usual costs nothing, and earns nothing. Unused allowance builds up without limit.
- The same calls and timings always give the same choices. A restored finder carries on with the exporter's random numbers, so a program with short runs has to export after each one if it's to learn.

### Giving up
- A method's later trials go by the worst that its runs could show, if each trial that was given up had either finished at that moment or been left unreported. A short one never pushes out a longer run, and a search for the nearest band that's timed goes on past those that might not count. A band's give-ups are forgotten once the method has finished `min_timings` runs there since the last.
- For its trials at larger sizes, a method for small inputs counts as no better than level in a band where it was given up on.
- After `min_timings` is raised, that worst case allows for the timings that give-ups would have pushed out under the lower one. With a `min_timings` of 1, a long give-up leaves no trace of shorter runs. So after that's raised, and while the method could have just one timing there, it's tried as rarely as if that were just too short to pass for an interruption.

### Exports
- A restore takes each method's pace to be its saved median, and a resume takes the exporter's. Both keep the latest `min_timings` of its saved timings, and take which rivals are trailing and which trial is still to be checked, if the file says.
- The declarations or a saved table may have more stretches than `max_stretches`.
- A resume cuts an allowance or a debt down to 2^126 hundredths of a nanosecond, which only a damaged file exceeds.
- A JSON object whose `version` is a whole number other than 1 is refused as an unknown version, whatever else it holds. A version beyond an Int is reported as the nearest Int, and one beyond an F64 counts as damage.
- Where a method was given up on, a saved run that's shorter than the timing as far from the end counts as that timing.
- An export that has give-ups but no `min_timings` may fit more than one history. If a method's saved runs have room for a timing that they lack, it's priced by the dearest history, since rule 14 must hold. That can make a trial dearer even with an unchanged `min_timings`, if the file had been through an earlier raise, or its give-ups date from before rule 14. Otherwise its exporter is taken never to have raised `min_timings`. So a give-up stays lost if an earlier release raised `min_timings`, and then filled the set or gave up at exactly the missing timing.

### Calibration
- If the finder is frozen and the first size is also above the last, the error says that it's frozen.
- A band's *contest* has the table's method, and every other valid method that isn't outclassed there and didn't scale badly at a lower rung. The band is *done* when each of them has had `min_timings` runs there, or the table's method is alone. It isn't judged again after that, so a rival that led there by too little to add a stretch doesn't get it, even if it later wins the next band.
- In a band, every run is at the middle of the part that's in the range, rounded down. The method with the fewest runs goes next. In a tie the rivals go in the order of the list, and then the table's method.
- A rung is settled when, among the bands in the range up to and including it, every rung and every band beside a boundary is done. It's run before the bands between it and the rung below, and those are run from the lowest up. A band that has been begun is carried on with until it's done, unless a rung below it stops being settled. The calibration is finished once the last rung is settled, even if that took the whole budget.
- Being outclassed compares the fastest of a method's first three runs with the slowest of another's. Both need all three, or `min_timings` if that's fewer. Scaling badly compares its fastest run at a rung with its fastest at the rung before, where it must have been run.
- Only this calibration's runs count for these rules. They're applied afresh before each run, to all its runs so far and to the table as it is then. So a band that changes method may no longer be done, and a rung no longer settled.
