import crossover { Settings }
import ./helpers { large, race, record_many, run, small, two_methods }

test "a frozen table has no trials and ignores timings, until it's thawed" {
  var finder = two_methods()
  record_many(edit finder, large, 64, 1000)
  finder.freeze()
  expect run(edit finder, 64, [100, 1000], 5000)[small] == 0
  race(edit finder, 64, [100, 1000])
  expect "{finder}" == "0-63 small, 64+ large"

  finder.thaw()
  finder.record(small, 64, 100)
  expect finder.best(64) == large
  _ = run(edit finder, 64, [100, 1000], 5000)
  expect "{finder}" == "0-71 small, 72+ large"
}

test "a trial that ends after the freeze is paid for, but moves nothing" {
  var finder = two_methods(Settings { min_timings: 1, trial_every: 1, initial_allowance: 50 })
  finder.record(large, 64, 1000)
  finder.record(small, 64, 1000)
  choice = finder.choose(64)
  expect choice.is_trial() and finder.allowance_left() == 49
  finder.freeze()
  finder.report(choice, 1)
  expect finder.best(64) == large and finder.allowance_left() == 50
}
