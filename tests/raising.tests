// A finder that takes the export of one with a lower min_timings, which had given up on trials.
import crossover { Count, Finder, Nanos, Settings }
import ./helpers {
  call_until_trial, fixed, large, next_deposit, next_trial, race, record_many, restored, resumed,
  run, saved_runs, saved_table, saved_timings, small, trials_offered, unguessed,
}

// The settings of a finder that keeps this many timings, and earns no allowance.
fn keeping(min_timings: Count) -> Settings { Settings { ..fixed, min_timings } }

// Has a full set of timings of both methods, and then gives up its first trials.
fn exporter(min_timings: Count, give_ups: Size, nanos: Nanos) -> Finder {
  var finder = unguessed(keeping(min_timings))
  race(edit finder, 1000, [1100, 1000], rounds: min_timings)
  for _ in 0..give_ups {
    finder.give_up(call_until_trial(edit finder, patience), nanos)
  }

  finder
}

// A method that's thousands of times slower gets a trial once in tens of millions of calls.
const patience = 200_000_000

// Returns what the next trial sets aside, and then gives it up after this long.
fn give_up_next(edit finder: Finder, nanos: Nanos = 0) -> i128 {
  had = finder.allowance_left()
  choice = call_until_trial(edit finder, patience)
  deposit = had - finder.allowance_left()
  finder.give_up(choice, nanos)
  deposit
}

test "there's no trial that the allowance wouldn't cover if the one before had finished" {
  var finder = resumed(unguessed(keeping(9)), exporter(1, 1, 6_000_000))
  expect finder.allowance_left() == 4_000_000
  expect run(edit finder, 1000, [1100, 1000], 100_000)[small] == 0
}

test "give-ups that would have pushed out timings, had they finished, still set the price" {
  (before, give_ups, nanos, after) =
    each((1, 1, 6_000_000, 9), (3, 3, 5000, 9), (9, 9, 5000, 21), (9, 5, 5000, 10), (5, 3, 5000, 9))

  var finder = restored(unguessed(keeping(after)), exporter(before, give_ups, nanos))
  expect give_up_next(edit finder) == nanos - 1000
}

test "after min_timings is raised, a give-up's price outlasts a shorter one and another export" {
  var finder = restored(unguessed(keeping(9)), exporter(1, 1, 5000))
  expect give_up_next(edit finder, each(500, 1100, 2000)) == 4000
  finder = restored(unguessed(keeping(each(1, 2, 9, 21))), finder)
  expect give_up_next(edit finder) == 4000
}

test "a method that was given up on can still win after min_timings is raised" {
  var finder = restored(unguessed(keeping(9)), exporter(3, 3, 5000))
  _ = run(edit finder, 1000, [500, 1000], 500_000)
  expect "{finder}" == "0-1023 small, 1024+ large"
}

test "one long give-up among several timings still counts for no more than a finished run" {
  var finder = restored(unguessed(keeping(each(9, 10, 21))), exporter(9, 1, 4_000_000))
  expect give_up_next(edit finder) == 100
}

// Returns how many of 100,000 choices are trials, in a finder that keeps nine of these timings.
fn trials_once_raised(exported: Finder) -> Int {
  var finder = restored(unguessed(keeping(9)), exported)
  record_many(edit finder, large, 1000, 1000)
  trials_offered(finder, 1000, 100_000)
}

test "a give-up that looks like an interruption doesn't hide a run that was a little slow" {
  var unreported = unguessed(keeping(1))
  if each(false, true) {
    _ = give_up_next(edit unreported, 1100)
  } else {
    unreported = exporter(1, 0, 0)
  }

  var finder = copy unreported
  _ = give_up_next(edit finder, 5000)
  _ = call_until_trial(edit unreported, patience)
  expect 0 < trials_once_raised(finder) <= trials_once_raised(unreported)
}

test "the shorter runs that a give-up hid don't put off a method that's expected to be faster" {
  var exported = unguessed(Settings { min_timings: 1 })
  exported.record(large, 1000, 1000)
  exported.give_up(next_trial(edit exported, 1000), 5000)

  var finder = restored(unguessed(Settings { min_timings: 9, trial_every: 1 }), exported)
  record_many(edit finder, large, 1000, 1000, times: 8)
  race(edit finder, 900, [500, 1000], rounds: 1)
  for _ in 0..100 {
    choice = finder.choose(1000)
    expect choice.is_trial() and choice.method == small
  }

  expect finder.allowance_left() == 9_600_000
}

// An export with no ceilings and no min_timings. Small was timed, and then given up on.
fn without_ceilings(timings: [Nanos], runs: [Nanos], min_timings: Count) -> Text {
  saved_table(
    [(0, "large")],
    [
      saved_timings(960, "small", timings, saved_runs(runs)),
      saved_timings(960, "large", List.filled(min_timings, 1000)),
    ],
  )
}

test "an export without ceilings gets the same prices and chances" {
  var finder = unguessed(keeping(9))
  finder.restore(without_ceilings([1100], [6_000_000], 1))
  expect finder.to_json().contains(`"ceilings":[6000000],"hides_shorter":true`)
  expect give_up_next(edit finder) == 5_999_000
}

test "an export without ceilings keeps a give-up that a raise and a shorter give-up followed" {
  // In the last file, the timing is still among the runs, as it is if min_timings was always 9.
  files: List<(List<Nanos>, Int)> = [
    ([6_000_000], 5_999_000),
    ([500, 6_000_000], 5_999_000),
    ([2000, 6_000_000], 5_999_000),
    ([1100, 6_000_000], 100),
  ]

  (runs, deposit) = each(files)
  var finder = unguessed(keeping(9))
  finder.restore(without_ceilings([1100], runs, 9))
  expect give_up_next(edit finder) == deposit
}

test "an export without ceilings shows no raise by a full set of runs that lacks a timing" {
  var finder = unguessed()
  runs: List<Nanos> = [2000, 2000, 2000, 2000, 2000, 2000, 2000, 9000, 9000]
  finder.restore(without_ceilings([1100, 1200], runs, 9))
  expect next_deposit(edit finder, 1000) == 1000
}
