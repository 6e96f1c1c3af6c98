# Reviews
Bugs 1, 2, 4, 5 and 6 have since been fixed. Bug 3 is outside the rule on load, which is now for a `min_timings` of 5 or more.

## 2027-01-07, after `give_up` was added
Times are in nanoseconds. Unless a case says otherwise, the finder is new, the settings are the defaults, and the methods are small and large, with no guesses.

### Bugs

**1. Giving up early makes a method look faster, and undoes what an earlier give-up taught.** Set `allowance_percent` to 0, and report large as taking as many nanoseconds as the size.

- *At other sizes.* Make calls of size 1000, and give up the first trial at 1,000,000. Make calls of size 2000 until there's a trial (4,910,917 calls), and give that up at 500. Then make calls of size 8000.
  - Right: no trial at 8000. Small is known to be at least 1,000 times slower at 1000, which prices it at about 64,000,000 there, and 8,999,500 is left. If the second trial is left unreported, there's none in 5,000,000 calls.
  - Seen: a trial after 1,544 calls, with only 120,110 set aside. Given up at 64,000,000, it leaves an allowance of -55,000,500.
- *At one size.* Make calls of size 1000, and give up the first trial at 4,000,000. The second sets aside 3,999,000. Give it up at 500.
  - Right: the third needs 3,999,000 too, and is no likelier. "At least 500" says nothing against "at least 4,000,000".
  - Seen: the third comes after 81 calls, and sets aside 1,000, as if small had never been given up on.
- The second time needn't be below the usual one. After giving up at 4,900,000 and then at 300,000, a trial starts with 4,800,000 left, and sets aside 299,000.

README.md says "Giving up early never makes it look faster", and NOTES.md says the same. The ticket says that the finder "learns that the method takes at least that long there". A caller meets this if its patience varies, as with a request's deadline or a user who cancels.

**2. When choices overlap, load hands a size to a slower method.** Every call is of size 1000, where small takes 1,200 and large 1,900. Make 32 choices, report them in order, and repeat. From the 321st report on, both methods take twice as long.

- Right: once small has the size, it keeps it, since it's always the faster. NOTES.md's rule 7 is "Load never hands a size to a slower method", and README.md says that choices may overlap.
- Seen: the table becomes `0-1023 small, 1024+ large` at report 306, and `0-959 small, 960+ large` at report 327. It's put right at report 359, so the harm is brief unless the table is frozen or shipped just then.
- With eight choices always running, and the oldest reported first, it happens if the load starts after 309 to 313 reports. With one at a time, or four, it didn't happen for any start below 1,000.
- In 2,000 drawn histories of two methods and one spell of load, it happened in 4 with batches of 32, 39 with 256, and 137 with 1,000. It can happen as the load ends, too, and long after the first win (seen with `trial_every` at 1 or 2).

**3. With a `min_timings` of 1, 2 or 4, load does so even when choices don't overlap.** Every call is of size 1000, where small takes 1,100 and large 1,000. Both take twice as long for the first 100 calls.

- Right: the table stays `0+ large`, by rule 7, which makes no exception for a setting.
- Seen: with `min_timings` at 4 and `trial_every` at 1, it becomes `0-1023 small, 1024+ large` at call 135. With `min_timings` at 1, it does at call 165. Large gets 960 to 1023 back, 18 and 3 calls later, but the sizes below 960 stay with small.
- In 300 drawn histories for each setting, it happened in 241 with `min_timings` at 1, 63 at 2, 28 at 4, and none at 3, 5 or 9.

### For the owner to decide
These follow README.md and NOTES.md, but could hurt a user.

- **A table's method that always has to be canceled is never replaced.** Take cpu, and gpu with a `guess_from` of 2^40. While a trial of gpu runs at size 1,000,000, gpu wins at 1000, and the win spreads upward. Giving that trial up teaches nothing, and nor does giving up the calls after it. Gpu was chosen in all of the next 100,000 calls at 1,000,000, and given up each time.
- **One give-up at a size that's no longer used can stop a method from winning at another.** With `max_stretches` at 2, give up small's first trial at size 1000, at 0. Then make 1,000,000 calls of size 2000, where small takes 1,000 and large 2,000. The table stays `0+ large`. If that trial is left unreported, it becomes `0-2047 small, 2048+ large`.
- **A patience below the usual time brings back the ticket's 553 trials.** With the README's two seconds, and calls of size 10^9 that take ten, a hopeless trial was offered 553 times in 100,000 calls.
- **A calibration ignores what was given up.** Give up insertion sort at size 10,000,000 after two seconds, and then calibrate that size with a budget of five. Its first run is of insertion sort, which takes seven hours.
- **A long give-up is close to a ban, and a restore carries it to another machine.** Small was given up at two seconds, at size 1000. A finder that restored that table, where small takes 500 and large 1,000, didn't try it in 10,000,000 calls.
- **Giving up another finder's trial can add to the allowance.** One that had 1,000,000 set aside, given up at 5, took a new finder's allowance to 10,999,995.

### Tried, with nothing found
- 2,000 calibrations of two to five methods with known crossovers, half of them with noise. No size's method was over 30% slower than the best. The same held for 300 live runs of 2,000,000 calls with noise and outliers, which gave up trials never, at twice the usual time, or at ten times.
- 300 histories that mix reports, give-ups and dropped choices, with drawn settings and a resume about every ten calls. Each made the same choices, and had the same export, as a finder that never stopped.
- Files that are empty, cut short at every byte, doubled, deeply nested, or have a repeated key. Files with a generator of zeros, odd cuts, or runs given up that are empty, negative, huge or of the table's own method.
- Empty and non-ASCII names, the largest size and time, and calibrating every size.

## 2027-01-07, second review
This one looked where the first didn't: live calls after a calibration, methods with limits or a costly setup, stretches of one band, and coarse clocks. The bugs above are still there, since no code has changed. Times are in nanoseconds, and unless a case says otherwise, the finder is new, with the default settings and no guesses. Insertion is listed first, and takes n²/4 at size n.

### Bugs

**4. After a calibration has shown that a method scales badly, live calls try it at a size where it takes seven hours.** The methods are insertion and merge, which takes 10n. Call `calibrate(1000, 10_000_000, 5_000_000_000, …)`. It finishes in 18 runs, having timed insertion three times each in the bands of 1000, 1024 and 2048, and found it 25 to 54 times slower. Then make calls of size 10,000,000.

- Right: no trial of insertion. README.md says that a method listed first looks "costly at sizes above the last one that it holds or was timed at", which prices it at about 25,000,000,000,000 here. The exception for the smallest size in use is for "a method that nothing is known about". With nine timings of each recorded at size 1000, and no calibration, there's no trial in 100,000 calls.
- Seen: call 165 is a trial of insertion, with 174,000,000 left and 100,000,000 set aside. It takes 25,000,000,000,000, and leaves an allowance of -24,999,691,000,000 by call 200.
- The same happens to a finder that restores that calibration's export, and after calibrating from 200 to 1,000,000. It doesn't after calibrating from 0, 16 or 100, or with a `guess_from` of 16 on merge.
- It also happens with no calibration. Make 10,000 calls of size 1000 with `min_timings` at 5, and restore the export into a default finder. Call 109 of size 10,000,000 is that trial. If the exporter's `min_timings` is 9, there's none.

**5. If the table's method has a costly setup, a few trials at a tiny size let a quadratic method be tried at a huge one.** The methods are insertion and gpu, which takes 1,000,000 + n. Make 200 calls of size 10, of which three are trials. Then make calls of size 1,000,000.

- Right: no trial of insertion there, where it takes 250 seconds and gpu takes 2 ms. README.md says that the protection stops in three places. But this isn't the smallest size in use, the allowance is only 21 ms, and the method is no worse than quadratic. After 100 calls of size 10, or 300, there's no such trial in 10,000 calls.
- Seen: the 469th large call is a trial of insertion, with 3,452,531 set aside. It leaves an allowance of about -250,000,000,000, so there are no more trials until other calls have taken seven hours.
- It happened for each count of small calls that I tried from 170 to 280. A `guess_from` of 16 on gpu doesn't stop it, if the small calls are of size 20.
- With the two sizes mixed at random, it happened in 64 of 200 histories. With a setup of 100,000 or less, it happened in none.

**6. Load hands a stretch of one band to a slower method, with the default settings and no overlap.** The methods are small and large. Call k, counting from 1, is of size `[1000, 1024, 1200][k % 3]`. Large takes 1,000. Small takes 500, except at 1024, where it takes 1,100. From call 2,051 on, both take twice as long.

- Right: the table stays `0-1023 small, 1024-1151 large, 1152-1279 small, 1280+ large`, as it is from call 1,389, and as it ends with no load. That's NOTES.md's rule 7. README.md only warns of overlap and a small `min_timings`.
- Seen: it becomes `0-1279 small, 1280+ large` at call 2,275, and is still so after 3,000,000 calls. If the load ends after call 2,400, it's put right at call 2,536.
- It happened for 213 of the starts from 1 to 10,000. If small takes 1,500 at 1024, it happened for 102, and those that I followed were put right within 300 calls.

### For the owner to decide
These follow README.md and NOTES.md, but could hurt a user.

- **A calibration drops a method for good, even where the one that outclassed it isn't valid.** With b as the number of bits in n, take merge at 10nb, simd at 50 + nb with a `max_size` of 4096, and external at 10,000,000 + 500n. Calibrating from 0 to 1,000,000 never runs merge above 4096, and finishes with `4097+ external`, which is over 20 times slower at 4097. Rule 9 requires that.
- **An early return for tiny inputs counts as scaling badly.** All methods take 20 below size 2. From there, insertion takes 20 + n²/4, radix 2,000 + 3n, and parallel 100 + 20n. Calibrating from 0 to 1,000,000 finishes with `0-79 insertion, 80+ parallel`, which is over six times slower than radix at the top. Starting from 2 finds radix, though README.md says to start small.
- **A method that's added last with no guess counts as one for small inputs.** List insertion, merge with a `guess_from` of 16, and radix. The table starts as `0-15 radix, 16+ merge`. Let merge take 20n and radix 20,000 + 3n, and make 1,000,000 calls that alternate between sizes 100 and 1,000,000. The table doesn't change, though radix is over six times faster at the larger. With a `guess_from` of 2^40 it wins there.
- **Inputs of one size that alternate between cheap and costly keep tipping the table.** At size 1000, large takes 1,000 and 3,000 in turn, and small would take 10% more on each. Small held the size for 19% of 2,000,000 calls, or for 8% if it takes 50% more. In a random order that's 7% and 0.6%. Each time, it ended up with all the sizes below 960.

### Tried, with nothing found
- 1,673 drawn lists of two to four methods, most with a `min_size` or a `max_size`, each calibrated and also learned from 1,000,000 live calls. No live table was over 40% slower than the best at the sizes that I checked. Five calibrated ones were, by up to 2.4 times. Each seems to follow from NOTES.md, as when a method only wins between rungs.
- 80,000 drawn histories of two to five methods at one size, with up to six changes of load, and 144,000 of three methods with load that doubles twice. No size went to a slower method.
- Clocks that tick every 100 ns or 1 µs, and sizes that are all powers of two. With a tick of 1 ms it learns nothing about a crossover at 96, but trials stay cheap.
- Calibrating, exporting and resuming with 100 methods, or with `min_timings` at 1,000. None took over 0.2 s.
- README.md's three programs, built in a new project after `stet add`, print what it says. The demo and the benchmark run.
