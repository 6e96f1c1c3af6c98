import crossover { Choice, Finder, Method, Settings }
import ./helpers {
  eager, large, race, record_many, run, small, trials_offered, two_methods, unguessed, with_names,
}

test "trials move a boundary that was guessed wrong" {
  var finder = two_methods()
  _ = run(edit finder, 100, [1000, 1500], 2000)
  expect "{finder}" == "0-103 small, 104+ large"
}

test "there's no trial until the holder has enough timings" {
  var finder = two_methods(eager)
  record_many(edit finder, large, 64, 1000, times: 8)
  expect trials_offered(finder, 64, 1000) == 0
}

test "a rival isn't tried where it isn't valid" {
  var finder = Finder.new([Method { name: "small", max_size: 64 }, Method { name: "large" }])
  expect run(edit finder, 65, [1, 1000], 5000)[small] == 0
}

test "the same contest gets far more trials near a boundary than away from it" {
  var finder = two_methods()
  for size in [64, 72, 80, 88] { race(edit finder, size, [1001, 1000]) }
  expect 1150 < run(edit finder, 80, [1001, 1000], 20_000)[small] < 1350
  expect 20 < run(edit finder, 88, [1001, 1000], 20_000)[small] < 60
}

test "the runner-up gets more trials than a method that's far behind" {
  var finder =
    Finder.new([Method { name: "a" }, Method { name: "b" }, Method { name: "c", guess_from: 64 }])
  runs = run(edit finder, 64, [3000, 1100, 1000], 20_000)
  expect runs[0] > 0 and runs[1] > 5 * runs[0]
}

test "trials stop for good when a fixed allowance is spent" {
  var finder = two_methods(Settings { initial_allowance: 1050, allowance_percent: 0 })
  race(edit finder, 64, [1100, 1000])
  expect run(edit finder, 64, [1100, 1000], 20_000)[small] == 10
  expect finder.allowance_left() == 50
}

test "with no allowance, even a rival that looks faster isn't tried" {
  var finder = two_methods(Settings { initial_allowance: 0, allowance_percent: 0 })
  finder.record(small, 64, 10)
  expect run(edit finder, 64, [10, 1000], 5000)[small] == 0
}

test "a rival that the allowance doesn't cover is passed over for the next one" {
  var finder = Finder.new(
    [Method { name: "a" }, Method { name: "b" }, Method { name: "c", guess_from: 64 }],
    Settings { trial_every: 1, initial_allowance: 9 },
  )

  race(edit finder, 64, [1010, 1000, 1000])
  expect List.filled_by(10, _ => finder.choose(64).method) == [1, 1, 1, 1, 1, 1, 1, 1, 1, 2]
  expect finder.allowance_left() == 0
}

test "a trial that runs over is paid off before the next one" {
  var finder = two_methods(Settings { initial_allowance: 100, trial_every: 1 })
  race(edit finder, 64, [100, 100])
  expect run(edit finder, 64, [1200, 100], 1)[small] == 1
  expect finder.allowance_left() == -1000
  expect run(edit finder, 64, [100, 100], 1001)[small] == 0
  expect run(edit finder, 64, [100, 100], 1)[small] == 1
}

test "a debt of less than a nanosecond still shows" {
  var finder = two_methods(Settings { initial_allowance: 1, trial_every: 1 })
  race(edit finder, 64, [100, 100])
  _ = run(edit finder, 64, [102, 99], 2)
  expect finder.allowance_left() == -1
}

test "calls too short to earn a nanosecond each still add up" {
  var finder = with_names(["only"], Settings { initial_allowance: 0 })
  _ = run(edit finder, 1, [7], 1000)
  expect finder.allowance_left() == 70
}

test "trials that overlap share one allowance" {
  var finder = two_methods(Settings { initial_allowance: 500, allowance_percent: 0 })
  race(edit finder, 64, [1100, 1000])
  var choices = List<Choice>()
  for _ in 0..5000 { choices.push(finder.choose(64)) }
  expect choices.count(choice => choice.is_trial()) == 5 and finder.allowance_left() == 0

  for choice in take choices { finder.report(choice, 1020) }
  expect finder.allowance_left() == 400
}

test "a method for small inputs isn't tried at a size where it could take hours" {
  var finder = two_methods()
  expect run(edit finder, 10_000_000, [3_600_000_000_000, 1_000_000_000], 20_000)[small] == 0
}

test "a method that nothing is known about is first tried at the smallest size in use" {
  var finder = unguessed()
  record_many(edit finder, large, 10, 1000)
  expect run(edit finder, 10_000_000, [3_600_000_000_000, 1_000_000_000], 20_000)[small] == 0
  _ = run(edit finder, 10, [500, 1000], 2000)
  expect "{finder}" == "0-10 small, 11+ large"
}

// These are the limits that README.md gives under "A method that scales badly".
test "if no smaller size is in use, only a guess or a max_size keeps a slow method from a trial" {
  size = 10_000_000
  (max_size, guess_from, small_calls, trials) =
    each((size, 0, 0, 1), (size, 0, 8, 1), (size, 0, 9, 0), (size, 16, 0, 0), (size - 1, 0, 0, 0))

  var finder =
    Finder.new([Method { name: "insertion", max_size }, Method { name: "merge", guess_from }])
  record_many(edit finder, large, 10, 1000, times: small_calls)
  expect run(edit finder, size, [size * size / 4, 1_000_000_000], 20_000)[small] == trials
  expect (finder.allowance_left() < 0) == (trials > 0)
}

test "a guess only puts a trial off, until the allowance covers a quadratic method's time" {
  var finder = two_methods(Settings { initial_allowance: 0, trial_every: 1 })

  // Size 255 is about four times the last that small holds, so the price is 3048 ns. This one is
  // cubic, and takes far more.
  expect run(edit finder, 255, [64_000, 1000], 305)[small] == 0
  expect run(edit finder, 255, [64_000, 1000], 1000)[small] == 1
  expect finder.allowance_left() < 0
}

test "one interrupted trial doesn't write a rival off" {
  var finder = two_methods()
  finder.record(small, 64, 1_000_000)
  _ = run(edit finder, 64, [500, 1000], 1000)
  expect finder.best(64) == small
}

test "a holder that slows down is soon challenged, even away from the boundaries" {
  var finder = two_methods()
  race(edit finder, 100_000, [3000, 1000])
  _ = run(edit finder, 100_000, [3000, 5000], 1000)
  expect finder.best(100_000) == small
}

test "a close rival is still tried after the whole machine speeds up" {
  var finder = two_methods()
  race(edit finder, 64, [101_000, 100_000])
  expect run(edit finder, 64, [1010, 1000], 2000)[small] > 80
}
