# Reviews

## 2027-01-07, after `give_up` was added
Times are in nanoseconds. Unless a case says otherwise, the finder is new, the settings are the defaults, and the methods are small and large, with no guesses.

### Bugs

**1. Giving up early makes a method look faster, and undoes what an earlier give-up taught.** Set `allowance_percent` to 0, and report large as taking as many nanoseconds as the size.

- *At other sizes.* Make calls of size 1000, and give up the first trial at 1,000,000. Make calls of size 2000 until there's a trial (4,910,917 calls), and give that up at 500. Then make calls of size 8000.
  - Right: no trial at 8000. Small is known to be at least 1,000 times slower at 1000, which prices it at about 64,000,000 there, and 8,999,500 is left. If the second trial is left unreported, there's none in 5,000,000 calls.
  - Seen: a trial after 1,544 calls, with only 120,110 set aside. Given up at 64,000,000, it leaves an allowance of -55,000,500.
- *At one size.* Make calls of size 1000, and give up the first trial at 4,000,000. The second sets aside 3,999,000. Give it up at 500.
  - Right: the third needs 3,999,000 too, and is no likelier. "At least 500" says nothing against "at least 4,000,000".
  - Seen: the third comes after 81 calls, and sets aside 1,000, as if small had never been given up on.
- The second time needn't be below the usual one. After giving up at 4,900,000 and then at 300,000, a trial starts with 4,800,000 left, and sets aside 299,000.

README.md says "Giving up early never makes it look faster", and NOTES.md says the same. The ticket says that the finder "learns that the method takes at least that long there". A caller meets this if its patience varies, as with a request's deadline or a user who cancels.

**2. When choices overlap, load hands a size to a slower method.** Every call is of size 1000, where small takes 1,200 and large 1,900. Make 32 choices, report them in order, and repeat. From the 321st report on, both methods take twice as long.

- Right: once small has the size, it keeps it, since it's always the faster. NOTES.md's rule 7 is "Load never hands a size to a slower method", and README.md says that choices may overlap.
- Seen: the table becomes `0-1023 small, 1024+ large` at report 306, and `0-959 small, 960+ large` at report 327. It's put right at report 359, so the harm is brief unless the table is frozen or shipped just then.
- With eight choices always running, and the oldest reported first, it happens if the load starts after 309 to 313 reports. With one at a time, or four, it didn't happen for any start below 1,000.
- In 2,000 drawn histories of two methods and one spell of load, it happened in 4 with batches of 32, 39 with 256, and 137 with 1,000. It can happen as the load ends, too, and long after the first win (seen with `trial_every` at 1 or 2).

**3. With a `min_timings` of 1, 2 or 4, load does so even when choices don't overlap.** Every call is of size 1000, where small takes 1,100 and large 1,000. Both take twice as long for the first 100 calls.

- Right: the table stays `0+ large`, by rule 7, which makes no exception for a setting.
- Seen: with `min_timings` at 4 and `trial_every` at 1, it becomes `0-1023 small, 1024+ large` at call 135. With `min_timings` at 1, it does at call 165. Large gets 960 to 1023 back, 18 and 3 calls later, but the sizes below 960 stay with small.
- In 300 drawn histories for each setting, it happened in 241 with `min_timings` at 1, 63 at 2, 28 at 4, and none at 3, 5 or 9.

### For the owner to decide
These follow README.md and NOTES.md, but could hurt a user.

- **A table's method that always has to be canceled is never replaced.** Take cpu, and gpu with a `guess_from` of 2^40. While a trial of gpu runs at size 1,000,000, gpu wins at 1000, and the win spreads upward. Giving that trial up teaches nothing, and nor does giving up the calls after it. Gpu was chosen in all of the next 100,000 calls at 1,000,000, and given up each time.
- **One give-up at a size that's no longer used can stop a method from winning at another.** With `max_stretches` at 2, give up small's first trial at size 1000, at 0. Then make 1,000,000 calls of size 2000, where small takes 1,000 and large 2,000. The table stays `0+ large`. If that trial is left unreported, it becomes `0-2047 small, 2048+ large`.
- **A patience below the usual time brings back the ticket's 553 trials.** With the README's two seconds, and calls of size 10^9 that take ten, a hopeless trial was offered 553 times in 100,000 calls.
- **A calibration ignores what was given up.** Give up insertion sort at size 10,000,000 after two seconds, and then calibrate that size with a budget of five. Its first run is of insertion sort, which takes seven hours.
- **A long give-up is close to a ban, and a restore carries it to another machine.** Small was given up at two seconds, at size 1000. A finder that restored that table, where small takes 500 and large 1,000, didn't try it in 10,000,000 calls.
- **Giving up another finder's trial can add to the allowance.** One that had 1,000,000 set aside, given up at 5, took a new finder's allowance to 10,999,995.

### Tried, with nothing found
- 2,000 calibrations of two to five methods with known crossovers, half of them with noise. No size's method was over 30% slower than the best. The same held for 300 live runs of 2,000,000 calls with noise and outliers, which gave up trials never, at twice the usual time, or at ten times.
- 300 histories that mix reports, give-ups and dropped choices, with drawn settings and a resume about every ten calls. Each made the same choices, and had the same export, as a finder that never stopped.
- Files that are empty, cut short at every byte, doubled, deeply nested, or have a repeated key. Files with a generator of zeros, odd cuts, or runs given up that are empty, negative, huge or of the table's own method.
- Empty and non-ASCII names, the largest size and time, and calibrating every size.
