// Load slows every method alike, so it never makes a slower method the right one.
import crossover { Choice, Finder, Settings }
import ./helpers {
  eager, large, next_call, next_trial, race, record_many, run, small, two_methods, unguessed,
  with_methods,
}

test "one rival's trials under load don't hand the band to another that was timed before it" {
  var finder = with_methods(4)
  _ = run(edit finder, 1000, [1500, 1500, 1500, 1000], 20_000)
  for _ in 0..3000 {
    _ = run(edit finder, 1000, [3000, 3000, 3000, 2000], 1)
    expect "{finder}" == "0+ m3"
  }
}

test "load after a benchmark of three methods doesn't undo it" {
  var finder = with_methods(3)
  race(edit finder, 1000, [150, 300, 100])
  record_many(edit finder, 2, 1000, 200)
  expect "{finder}" == "0+ m2"
}

test "load doesn't take back a band that a win has just spread to" {
  var finder = two_methods()
  record_many(edit finder, large, 100, 200)
  race(edit finder, 200, [100, 200])
  record_many(edit finder, small, 100, 300)
  expect "{finder}" == "0-207 small, 208+ large"
}

// Times one method and then another at size 1000, some number of times.
fn pair(edit finder: Finder, first: (Size, Int), second: (Size, Int), times: Size) {
  for _ in 0..times {
    for (method, nanos) in [first, second] { finder.record(method, 1000, nanos) }
  }
}

test "a rival whose timings were left behind wins once it has a full set of new ones" {
  var finder = with_methods(3)
  race(edit finder, 1000, [150, 300, 100])
  pair(edit finder, (1, 300), (2, 200), times: 9)
  pair(edit finder, (0, 150), (2, 200), times: 8)
  expect finder.best(1000) == 2
  finder.record(0, 1000, 150)
  expect finder.best(1000) == 0
}

test "a rival that already leads isn't held back by another's trials" {
  var finder = with_methods(3)
  record_many(edit finder, 2, 1000, 200)
  for _ in 0..9 {
    pair(edit finder, (1, 210), (2, 200), times: 3)
    pair(edit finder, (0, 150), (2, 200), times: 1)
  }

  expect finder.best(1000) == 0
}

test "a rival's lead over one holder doesn't count against the next" {
  var finder = with_methods(3)
  record_many(edit finder, 2, 1000, 170)
  pair(edit finder, (0, 140), (2, 170), times: 8)
  pair(edit finder, (1, 500), (2, 850), times: 18)
  finder.record(0, 1000, 700)
  expect finder.best(1000) == 1
}

test "a rival's lead isn't renewed against the next holder, on the same old timings" {
  var finder = with_methods(3)
  record_many(edit finder, 2, 1000, 170)
  pair(edit finder, (0, 140), (2, 170), times: 8)
  pair(edit finder, (1, 500), (2, 850), times: 8)
  record_many(edit finder, 1, 1000, 500, times: 2)
  finder.record(0, 1000, 700)
  expect "{finder}" == "0-1023 m1, 1024+ m2"
}

test "a lead over a holder that hasn't enough timings is no excuse for being left behind" {
  var finder = with_methods(2)
  record_many(edit finder, 0, 1000, 150, times: 7)
  record_many(edit finder, 1, 1000, 200)
  record_many(edit finder, 0, 1000, 300, times: 2)
  expect "{finder}" == "0+ m1"
}

test "a method that a win spreads to isn't judged on timings that were left behind" {
  var finder = with_methods(3)
  race(edit finder, 1000, [490, 900, 500])
  pair(edit finder, (1, 180), (2, 100), times: 4)
  race(edit finder, 2000, [98, 300, 200])
  pair(edit finder, (2, 100), (0, 98), times: 2)
  finder.record(2, 1000, 100)
  expect "{finder}" == "0-2047 m0, 2048+ m2"
}

test "the end of a spell doesn't tip a stretch of one band between two timings" {
  var finder = two_methods()
  race(edit finder, 128, [200, 100])
  race(edit finder, 1000, [500, 1000])
  pair(edit finder, (small, 500), (large, 505), times: 9)
  finder.record(small, 1000, 500)
  for _ in 0..5 {
    pair(edit finder, (large, 101), (small, 100), times: 1)
    expect finder.best(1000) == small
  }
}

test "a rival gets at most two trials before the holder is timed again" {
  var finder = two_methods(eager)
  race(edit finder, 64, [1000, 1000])
  expect run(edit finder, 64, [1000, 1000], 3) == [2, 1]
}

type Speed = Int where 10 <= it <= 30
type Speeds = List<Speed> where 2 <= it.size <= 5
type TrialEvery = Int where 1 <= it <= 16
type Load = Int where 1 <= it <= 5
type Calls = Int where 0 <= it <= 2000

// Makes calls at two sizes. No size may go to a method that's slower than the one it had.
fn work_under(load: Load, calls: Calls, speeds: Speeds, edit finder: Finder) {
  sizes = [500, 1000]
  for call in 0..calls {
    had = sizes.map(size => speeds[finder.best(size)])
    _ = run(edit finder, sizes[call % 2], speeds.map(speed => 100 * load * speed), 1)
    for at, size in sizes { expect speeds[finder.best(size)] <= had[at] }
  }
}

test "whenever a spell of load starts and ends, no size goes to a slower method" (
  speeds: Speeds,
  trial_every: TrialEvery,
  is_benchmarked: Bool,
  before: Calls,
  spell: Calls,
  load: Load,
) {
  var finder = with_methods(speeds.size, Settings { trial_every })
  if is_benchmarked { race(edit finder, 1000, speeds.map(speed => 100 * speed)) }
  work_under(1, before, speeds, edit finder)
  work_under(load, spell, speeds, edit finder)
  work_under(1, 500, speeds, edit finder)
}

// Large rightly has size 1024, between two of small's stretches.
fn with_large_between_smalls() -> Finder {
  var finder = unguessed()
  for size in [1024, 1200, 1000] {
    race(edit finder, size, [if size == 1024 { 1100 } else { 500 }, 1000])
  }

  expect "{finder}" == "0-1023 small, 1024-1151 large, 1152-1279 small, 1280+ large"
  finder
}

test "whenever load starts, a stretch of one band stays with the faster method" {
  set_time_limit(120s)
  learned = with_large_between_smalls()
  for start in 0..1000 {
    var finder = copy learned
    for call in 0..3000 {
      size = [1024, 1200, 1000][call % 3]
      load = if call >= start { 2 } else { 1 }
      _ = run(edit finder, size, [load * if size == 1024 { 1100 } else { 500 }, load * 1000], 1)
      expect finder.best(size) == learned.best(size)
    }

    expect "{finder}" == "{learned}"
  }
}

test "whenever load starts, choices that overlap don't give a size back to the slower method" {
  set_time_limit(120s)
  batch = each(32, 256)
  fresh = unguessed()
  for start in 0..1000 {
    var finder = copy fresh, reports = 0, has_won = false
    while reports < 3000 {
      var choices = List<Choice>()
      for _ in 0..batch { choices.push(finder.choose(1000)) }
      for choice in take choices {
        nanos = [1200, 1900][choice.method] * if reports >= start { 2 } else { 1 }
        finder.report(choice, nanos)
        reports += 1
        if has_won { expect finder.best(1000) == small }
        has_won = finder.best(1000) == small
      }
    }

    expect "{finder}" == "0-1023 small, 1024+ large"
  }
}

// Small needs one more timing to win size 64.
fn about_to_win() -> Finder {
  var finder = two_methods()
  finder.record(large, 64, 1000)
  race(edit finder, 64, [500, 1000], rounds: 8)
  finder
}

test "a win by reports needs a trial that beats both the pace and the next call" {
  var finder = about_to_win()
  (trial, call, best) = each((999, 1000, small), (1000, 2000, large), (500, 500, large))
  finder.report(next_trial(edit finder, 64), trial)
  expect finder.best(64) == large
  finder.report(next_call(edit finder, 64), call)
  expect finder.best(64) == best
}

test "a call that was chosen before the trial was reported may have run before it, so it's no check" {
  var finder = about_to_win()
  earlier = next_call(edit finder, 64)
  finder.report(next_trial(edit finder, 64), 500)
  finder.report(earlier, 1000)
  expect finder.best(64) == large
  finder.report(next_call(edit finder, 64), 1000)
  expect finder.best(64) == small
}

test "a trial that's still to be checked is exported" {
  var exporter = about_to_win(), finder = two_methods()
  exporter.report(next_trial(edit exporter, 64), 500)
  if each(false, true) {
    finder.resume(exporter.to_json())
  } else {
    finder.restore(exporter.to_json())
  }

  finder.report(next_call(edit finder, 64), 1000)
  expect finder.best(64) == small
}

// Times small and then large at size 1024, where large is faster, with load from some run on.
fn benchmark(edit finder: Finder, runs: Size, load_from: Size) {
  for at in 0..runs {
    finder.record(at % 2, 1024, [1100, 1000][at % 2] * if at >= load_from { 2 } else { 1 })
  }
}

test "load in a benchmark doesn't take a stretch of one band" {
  var finder = with_large_between_smalls()
  benchmark(edit finder, 18, load_from: each(0..18))
  expect finder.best(1024) == large
}

test "load in a benchmark doesn't let a win spread over a band where the winner is slower" {
  var finder = unguessed()
  benchmark(edit finder, 18, load_from: each(0..18))
  race(edit finder, 1200, [500, 1000])
  expect "{finder}" == "0-1151 large, 1152-1279 small, 1280+ large"
}
