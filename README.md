# crossover
A library often has several interchangeable methods for one job, such as insertion sort and merge sort, and hard-codes the input size at which it switches between them. That size is wrong on the next machine. This package learns it from live timings instead. You ask a *finder* which method to use for a size, and report the time that it took. The finder keeps a *table* of the fastest method for each size, and now and then has you run another method as a *trial*, to see whether the table is still right.

## Getting started
Create a program and add the package to it, with the path of this folder in place of `PATH`:

```sh
stet new sorter tool empty
cd sorter
stet add PATH local/crossover
```

Put this in src/main.stet, and run it with `stet run`. In each example, the comment beside `Console.print` shows what it prints.

```stet
import local/crossover { Finder, Method }

fn main() {
  // List the methods from the one for small inputs to the one for large inputs.
  var finder = Finder.new([
    Method { name: "insertion", max_size: 10_000 },
    Method { name: "merge", guess_from: 16 },
  ])

  for call in 0..200_000 {
    size = call % 500
    choice = finder.choose(size)

    // choice.method is a position in the list. A real caller runs and times that method here.
    nanos = if choice.method == 0 { size * size } else { 96 * size }
    finder.report(choice, nanos)
  }

  Console.print("{finder}")  // 0-95 insertion, 96+ merge
}
```

The finder began with your guess that merge takes over at size 16, and learned that it takes over at 96.

The package itself reads no clock and no file. demo/main.stet times real sorts with `FineClock`. To try it from this folder, run `stet build demo/main.stet -o tmp/demo` and then `tmp/demo`. A `choose` and a `report` together take about 35 ns, as bench/main.stet measures, and `best` takes less.

## How it learns
- Sizes fall into **bands**, eight to each doubling, such as 960 to 1023. Each band keeps a few recent timings of each method, and compares their medians. A band changes method as a whole, so a learned boundary is only exact to within an eighth.
- A **stretch** is a run of bands that have the same method, such as `0-95 insertion`, and a **boundary** is where two stretches meet. In a band, each valid method other than the table's is a **rival**. Most trials are of a close rival near a boundary.
- The **pace** of the table's method is what it has been taking in a band lately. It starts at the median, and follows later timings by about 3% a call, or faster if the median gets there first.
- A trial's **overhead** is the time that it takes beyond that pace. Since the pace lags, a trial is charged less than it loses just after the table's method speeds up, and more just after it slows down.
- The **allowance** is the overhead that trials may still have. By default it starts at 10 ms, and grows by 1% of the time of each call that isn't a trial. A trial only starts if the allowance covers its expected overhead, which is called its **price**. That's set aside at once, and your report replaces it with the measured overhead.

A rival wins a band when both methods have enough timings there, and the rival's are clearly faster. To win by your reports, it also needs a trial that beat both the pace before it and a call that was chosen after it. A win can then spread to neighboring bands where nothing speaks against it. A method for large inputs that has been slow elsewhere, as with a costly setup, is only tried in a new band once the allowance covers what it lost in the nearest such band. NOTES.md has the finer rules.

The finder can't stop a trial once it has begun. So one that's slower than expected can overdraw the allowance, and then trials wait until that's earned back. An interrupted trial is charged in full, so a pause of a minute during one stops trials until other calls have taken 100 minutes. If you know that a call was interrupted, leave its choice unreported. A trial then stays charged with just its price.

## Calls
| Call | What it does |
|-|-|
| `Finder.new(methods, settings)` | Starts from your guesses. It fails unless every size from 0 up has a valid method. |
| `choose(size)` | Returns a `Choice`, with its `method` and `is_trial()`. Choices may overlap, or go unreported. |
| `report(choice, nanos)` | Learns from the time that the choice took. |
| `give_up(choice, nanos)` | Takes the place of `report` for a run that you canceled after that long (see "Giving up"). |
| `record(method, size, nanos)` | Learns from a run of your own, as in a benchmark. Take the methods in turn. |
| `calibrate(first, last, budget, run)` | Learns a range of sizes from runs that it chooses itself (see "Calibrating"). |
| `best(size)`, `stretches()` | Read the table, with no trial. |
| `allowance_left()` | Returns the nanoseconds of overhead that trials may still have. |
| `freeze()`, `thaw()`, `is_frozen` | A frozen table has no trials, and ignores timings. |
| `to_json()` | Exports the table, its timings, whether it's frozen, and the allowance. |
| `restore(json)` | Takes an export's table and timings, and is frozen if it was. The allowance stays as it is. |
| `resume(json)` | Does all of that, and carries on exactly where the exporter stopped, with its allowance or debt. |

A `Method` is valid from `min_size` to `max_size`, inclusive, which by default is everywhere. `guess_from` is the threshold that you'd have hard-coded. The guesses, and then the order of the list, say which methods are meant for larger inputs, so **put a method that scales badly first, and give it a `max_size`** (see "A method that scales badly"). With no guesses, the last valid method starts with every size.

All times are in nanoseconds. To share a finder between tasks, declare `shared port Sorts = Finder { choose, report, give_up }`.

You can pass these settings to `Finder.new`:

| `Settings` | Default | Meaning |
|-|-|-|
| `min_timings` | 9 | How many timings of a method are enough in one band |
| `margin_percent` | 5 | How much slower a method has to be before it loses a band |
| `max_stretches` | 8 | Learning adds no stretch beyond this many |
| `trial_every` | 16 | On average, at most one call in this many is a trial |
| `initial_allowance` | 10,000,000 ns | The overhead that trials may have from the start |
| `allowance_percent` | 1 | The share of other calls' time that's added to the allowance. With 0, trials end for good |

## Saving what was learned
`to_json` returns an *export*, which is text that you can keep wherever you like. To write it with `io.save("sorts.json", finder.to_json())`, your program needs `import io`, and the line `may edit sorts.json` under `limits` in its package.stet.

**Use `resume` at the start of the same program's next run,** and export at the end of each. Many short runs then learn and spend just as one long run would. The file's allowance replaces `initial_allowance`, and a trial that was unreported at the export stays charged. A file from a release that saved no allowance is just restored. **Use `restore` for a file from anywhere else,** such as another machine or a table that you ship, whose savings and debts aren't yours. The two accept and refuse the same files. A file knows methods by name, so you can add or reorder them, but it's refused whole if it names one that's gone or no longer valid there.

## Calibrating
To learn a table before the first real call, as at install time, calibrate it, freeze it and export it:

```stet
import local/crossover { Finder, Method }

fn main() {
  var finder = Finder.new([Method { name: "insertion" }, Method { name: "merge" }])

  // The sizes from 0 to 1,000,000, inclusive, with a budget of five seconds.
  result = finder.calibrate(0, 1_000_000, 5_000_000_000, (method, size) => {
    // A real caller runs and times that method here, or returns none to stop.
    if method == 0 { size * size } else { 96 * size }
  })

  Console.print("{result.ending} after {result.runs} runs")  // finished after 258 runs
  if result.ending is not :finished { return }
  finder.freeze()
  exported = finder.to_json()

  // The installed program starts from that export.
  var installed = Finder.new(finder.methods())
  installed.restore(exported)
  Console.print("{installed}")  // 0-95 insertion, 96+ merge
}
```

A calibration climbs by *rungs*, which are the bands that hold your first size, your last, and each power of two between, including 1. A rung is *settled* once it, the rungs below it and the bands beside the table's boundaries among them have been timed, and only then is anything above it run. In each band the methods take turns, for up to `min_timings` runs each. A rival is *outclassed*, and dropped from a band, if its first three runs all took over four times another method's. If that method is meant for larger inputs, and the rival's time has more than doubled since the rung before, it has *scaled badly*, and is only run higher up where the table uses it. NOTES.md has the exact rules.

`calibrate` runs nothing, and fails with `:frozen` if the finder is frozen, or with `:first_above_last` if the range is backward. A frozen export freezes the finder that restores it, so `thaw` that before you calibrate it again.

A calibration that isn't refused returns a `Calibration`, which has these fields:

| Field | Meaning |
|-|-|
| `ending` | `:finished`, `:out_of_time` if it needed another run and the budget was spent, or `:stopped` if `run` returned none |
| `runs`, `total_nanos` | How many runs gave a time, and their total |
| `settled_up_to` | The last size in your range of the highest settled rung, or none |

Each run is learned from just as by `record`, so the allowance is left alone, and what was learned stays however it ends. Its limits are:
- **A run can't be cut short,** so the last may overshoot the budget. The budget only counts the times that you return, and not the making of inputs.
- **Every valid method is run at the first rung,** so start the range small. The table's method is run however slow it is, so list a method that scales badly first.
- **Calibration trusts the order of the methods.** One that's outclassed by a later one can be dropped for good, even if the later one has a `max_size`, or its own time only jumped after an early return for tiny inputs. Listing them in order cures both.
- **Calibration ignores what was given up,** so it may run a method that you canceled at that size.
- **A method that only wins between rungs, or recovers after scaling badly, may be missed.**
- **Old timings still count in the learning,** though not in choosing the runs. So it corrects a table from another machine, but now and then leaves a band with a method that was only faster there. Calibrate a new finder if you can, or else calibrate twice.

## A method that scales badly
Only `max_size` is a guarantee. Putting a method first just makes it look costly at sizes above the last one that it holds or was timed at, or failing that, above the smallest size in use. Once it has been timed, even once, a trial in a larger band where it's untimed needs an allowance that covers its time growing quadratically from the nearest smaller size where it was timed. That protection stops in three places:
- **At the smallest size in use, however large that is.** A method that nothing is known about is expected to take twice the usual time there. With insertion sort first, merge sort second, no guesses, and calls only of size 10,000,000, insertion sort is tried at that size, which at n²/4 ns takes about seven hours. A size is only in use once its band has `min_timings` timings, so a few small calls don't help. A `guess_from` on merge sort does.
- **When the allowance has grown.** The trial is put off until the allowance covers it, but it isn't ruled out.
- **For a method that's worse than quadratic.** Its first trial may cost more than was set aside.

## Giving up
If you can cancel a run, **give up on a trial that drags on,** and redo the work with the table's method:

```stet
import local/crossover { Finder, Method }

// Give a trial two seconds.
const patience = 2_000_000_000

fn main() {
  var finder = Finder.new([Method { name: "insertion" }, Method { name: "merge" }])
  var given_up = 0
  size = 10_000_000
  for _ in 0..100_000 {
    choice = finder.choose(size)

    // A real caller runs and times that method here, and cancels a trial that takes too long.
    nanos = if choice.method == 0 { size * size / 4 } else { 10 * size }
    if choice.is_trial() and nanos > patience {
      finder.give_up(choice, patience)
      given_up += 1
      // The work still has to be done, with finder.best(size).
    } else {
      finder.report(choice, nanos)
    }
  }

  Console.print("gave up {given_up} times: {finder}")  // gave up 4 times: 0+ merge
}
```

- **The trial is charged all of that time,** in place of its expected overhead, which may overdraw the allowance.
- **The method is known to take at least that long there.** Whatever was given up before, its later trials, at that size or another, are no cheaper and no likelier than if it had finished at that moment, or you had left it unreported. That lasts through a `restore` or a `resume`, whatever either finder's `min_timings` is, though a give-up that an earlier release already lost can stay lost. Giving up early never makes it look faster, but says little, so give a trial well over the usual time.
- **It isn't a ban.** The method can be tried there again, and can win the band once it has finished `min_timings` runs there since it was last given up on. But **a long give-up is close to a ban,** since it makes trials so dear and so rare, and a restore carries it to another machine.
- **Any give-up stops a win from spreading over its band,** however short it was.
- **A frozen finder charges the trial, but learns nothing.** Giving up a choice that isn't a trial changes nothing, and earns no allowance. So if it's the table's method that drags on, only the runs that you let finish can show that.

## Other limits
- **Load can look like speed.** A spell of load doesn't hand a size to a slower method, even in a stretch of one band, or when choices overlap. But a few timings can't always tell the two apart, so that's for a spell that slows every method alike, with a `min_timings` of 5 or more. Runs that you `record` have to take the methods in turn, since a block of one method's followed by a slower block of another's looks just like a win.
- **A method with no guess counts as one for small inputs,** even if it's listed last, after one with a guess. Giving it a guess cures that.
- **Inputs of one size that alternate between cheap and costly can keep tipping the table.**

## What's proved
The compiler proves the statements in this section for every input. In short, you're never given a method that isn't valid for the size, a boundary only moves on enough timings of both methods, no trial starts unless the allowance covers its price, and a frozen table never experiments. That the finder really finds the fastest method is only tested.

**The table**
- Every size is in exactly one stretch, which has the method that `best` gives for it. `choose`, `best` and `stretches` only give a method that's declared valid for the size.
- A timing changes the table only if, in its band, the old and the new method both have enough timings, and the new one's median is lower. Any new boundary is at an edge of that band.
- That win may spread to the old method's other bands, even untimed ones, but not to one where the old method led by more than the margin.
- A report changes the table only if it's no trial, and took longer than the new method's latest timing in that band.
- Learning never adds a stretch beyond `max_stretches`.
- A frozen finder has no trials, and only `restore` and `resume` change its table or its timings. Only `thaw` unfreezes it.

**Timings**
- A new finder has none. Each time that you report or record is kept at most once, for its own band and method. A median is the middle one of the latest that were kept, or the lower of two.
- Unless the finder is frozen, a rival's timing is always kept. So is the next timing of the table's method, or the next few if several of a rival's came in a row, up to `min_timings`.

**Trials**
- `choose` departs from the table only for a trial, and only if the allowance covers the trial's expected overhead, which is never 0. That's set aside at once, and `report` replaces it with the measured overhead.
- A trial needs enough timings of the table's method in its band, and is measured against that method's pace when it was chosen. The pace never moves away from that method's latest timing.
- The expected overhead is how far the rival's median there is behind that pace. If the table's method has sped up, and the rival has several timings, its median is first scaled down to match.
- An untimed method for larger inputs is expected to lose the larger of two times: the pace, and how far it's behind in the nearest band where it's behind.
- A trial of an untimed method for smaller inputs sets aside at least its median in the nearest smaller band where it was timed, grown with the square of the size. That holds however few timings it has there, and whatever the table's method took.

**Giving up**
- A trial that's given up costs exactly the time that you give, and changes neither the table nor any timing. Giving up any other choice changes nothing.
- The time is noted, unless the finder is frozen or the method has become the table's there. Learning then doesn't give the method that band until it has finished `min_timings` runs there since. That the note lasts through an export is only tested.
- For any number of runs, a trial's price covers the method's median with each give-up counted as finished, scaled as above if the table's method has sped up. After a restore or a resume, that goes by the runs that were loaded, and loading them rightly is only tested.
- In the prices above, a method's median in any band counts as no lower than with all of its give-ups finished, or with none, and the search for the nearest band where it's behind goes on past one where it was given up on. If none of its runs has finished in a band, a trial there is priced by the longest that's noted, or more. Otherwise the price may be less than a time that you gave up at.

**Exports**
- `restore` accepts a file just if it's a saved table of this version, whose stretches start at 0 and are in order, and which only uses and times declared methods where they're valid. A finder with the same methods always accepts an export.
- A finder that accepts an export gives every size the exporter's method, by name. It's then frozen just if either one was.
- An export has each band's timings. A restore gives each band the latest of those that were saved for it, and never pools two saved bands, even if the guesses have changed.
- All of that holds for `resume` too. It also takes the file's allowance or debt exactly, if there is one and it's under 10^19 years. `restore` leaves the allowance alone.
- A `restore`, a `resume` or a `record` that fails changes nothing.

**Calibration**
- `calibrate` is refused just if the finder is frozen or the first size is above the last, and then runs and changes nothing. Otherwise it ends, so long as each run does.
- It only runs a method in your range and where it's valid, and starts no run once the times add up to the budget.
- It passes each run that gave a time to `record`, once and in order, and leaves the allowance alone.
- Its result has the number and the total of those runs. It says `:stopped` just if you stopped it, and `:out_of_time` only if the budget was spent.
- A method that scaled badly at a rung isn't picked above it, unless the table uses it there. That goes by the rungs and the times that the calibration has noted, and noting them rightly is only tested.

Indexes and sums stay in range, apart from a count of 2^56 runs.

**Where the proofs stop.** They're about the times that the finder has kept, and not about how fast your methods really are. So a lower median needn't mean a faster method, a trial may cost more than was expected, and the pace may lag behind a change of speed. They only cover calls that return, and rely on the claims of Stet's own libraries, such as json.

## What's checked at run time
- Passing `report` or `give_up` another finder's choice is a mistake. It's only caught, by a panic, if this finder has no method at that position that's valid for the size. Otherwise it's treated as this finder's own, and if it was a trial, this finder gets back what the other set aside. The same goes for a trial that's chosen before a `resume` and reported or given up after it, which is only right if the file was exported while it ran.
- Five things that only a bug here could break also panic: that the allowance doesn't overflow, which would take 2^56 calls, that the table is built from declared methods, that a band's sorted timings include its oldest one, that `record` accepts a calibration's runs, and that those are at or below a rung.

## What's only tested
The tests check each of these, and no proof covers them:
- That it learns at all: that a clear winner gets its band, how far a win spreads, and that it finds the crossovers through noise and load, and follows one that shifts.
- That a spell of load doesn't hand a size to a slower method, which is checked on drawn histories, with choices that overlap and are reported in any order, in benchmarks, and in bands that a win could spread to.
- That trials happen at all, how often, and that most of them are near the crossovers.
- What's expected of an untimed method for smaller inputs beyond its quadratic growth, as when it has no timings at a smaller size. That's worked out in floats.
- That after giving up, a trial is no cheaper and no likelier than if the run had finished or gone unreported, which is checked on drawn histories, with restores and resumes that change `min_timings`. That the method can still win, and the prices from earlier releases' exports, are tested by examples.
- That a finder which is restored from its own export carries on learning where it left off, and that one which is resumed makes just the choices that the exporter would have. Carrying over the paces, the pairing of timings, which rivals are trailing or still to be checked, the runs that were given up, the bands' edges and the random numbers is part of that.
- The rest of calibration: which bands and sizes it runs, the turns, who is outclassed, when it's finished and how far it's settled, and that it changes nothing but what `record` would. Each run of drawn calibrations is checked against a plain reading of the rules. That it finds the crossovers, and in how many runs, is tested by examples.
- That the starting table follows the guesses, that `Finder.new` accepts every sound list of methods, and which error a refusal gives.
- That no band is wider than an eighth of its first size, and how a table is printed.
- That the programs on this page print what they say (test/readme.sh).
- That the compiler refuses a program which reports or gives up a choice twice, or alters one (test/misuse.sh).

## Working on the package
Run `stet prove --thorough` to check the proofs, and `stet test --thorough --scripts` to run the tests. In the code, the table's method for a band is called its *holder*.

| File | What it does |
|-|-|
| crossover.stet | It has `Finder`, and all that a user can call. |
| methods.stet, settings.stet | They have what a user declares. |
| size_table.stet, timings.stet, allowance.stet | They keep the bands, one method's timings in a band, and the allowance. |
| learner.stet, learner/ | They take in timings, and decide when a band changes method. |
| giving_up.stet | It says what's known of a method that was given up on. |
| trials.stet, trials/ | They decide on a trial, by its forecast, its chance and its price. |
| calibration.stet | It picks a calibration's runs. |
| saved.stet, older_exports.stet | They write and read exports, and repair those of earlier releases. |
| proved.stet, proofs/ | They have the rules that take several calls, and the lemmas. |
| tests/ | It tests the package as a user sees it, with the helpers in tests/helpers.tests. |
