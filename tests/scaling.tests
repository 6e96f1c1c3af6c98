// A method for small inputs may be quadratic, so a trial far above its timings could take hours.
import crossover { Finder, InputSize, Method, Nanos, Settings }
import ./helpers { large, record_many, restored, run, small, unguessed, with_names }

// The times of insertion sort, as small, and of merge sort, as large.
fn with_merge(size: InputSize) -> List<Nanos> { [size * size / 4, 10 * size] }

// Here large has a costly setup.
fn with_gpu(size: InputSize) -> List<Nanos> { [size * size / 4, 1_000_000 + size] }

test "a method that a calibration found to scale badly isn't tried where it takes hours" {
  var finder = unguessed()
  result =
    finder.calibrate(1000, 10_000_000, 5_000_000_000, (method, size) => with_merge(size)[method])
  expect result.ending is :finished
  if each(false, true) { finder = restored(unguessed(), finder) }
  expect run(edit finder, 10_000_000, with_merge(10_000_000), 100_000)[small] == 0
}

test "a quadratic method that was timed under a smaller min_timings isn't tried where it takes hours" {
  var exporter = unguessed(Settings { min_timings: 5 })
  _ = run(edit exporter, 1000, with_merge(1000), 10_000)
  var finder = restored(unguessed(), exporter)
  expect run(edit finder, 10_000_000, with_merge(10_000_000), 100_000)[small] == 0
}

test "a quadratic method that beat a costly setup at a tiny size isn't tried at a huge one" {
  var finder = unguessed()
  size = each(1, 10)
  _ = run(edit finder, size, with_gpu(size), 100)
  for _ in 100..=300 {
    var later = copy finder
    expect run(edit later, 1_000_000, with_gpu(1_000_000), 10_000)[small] == 0
    _ = run(edit finder, size, with_gpu(size), 1)
  }
}

test "a method for small inputs that isn't quadratic still gets every size where it's faster" {
  var finder = with_names(["cpu", "gpu"])
  for call in 0..20_000 {
    size = 1 << (call % 21)
    _ = run(edit finder, size, [10 * size, 1_000_000 + size], 1)
  }

  for power in 0..=20 {
    expect finder.best(1 << power) == if power <= 16 { small } else { large }
  }
}

type SmallSize = Int where 0 <= it < 2048
type LargeSize = Int where 2048 <= it <= 1_000_000
type Runs = Int where 0 <= it <= 12
type Digits = Int where 0 <= it <= 9

// How often each method was timed at a size, and how slow the one for large inputs was there.
data Benchmark { size: SmallSize, small_runs: Runs, large_runs: Runs, large_digits: Digits }
type Benchmarks = List<Benchmark> where it.size <= 4

test "once a quadratic method has been timed, a trial higher up sets aside all that it takes" (
  benchmarks: Benchmarks,
  size: LargeSize,
  guess_from: SmallSize,
  usual_digits: Digits,
) {
  var finder = Finder.new(
    [Method { name: "small" }, Method { name: "large", guess_from }],
    Settings { trial_every: 1, initial_allowance: 10.pow(each(7, 11, 15)), allowance_percent: 0 },
  )

  finder.record(small, 1, 0)
  for Benchmark { size: at, small_runs, large_runs, large_digits } in benchmarks {
    record_many(edit finder, small, at, at * at / 4, small_runs)
    record_many(edit finder, large, at, 10.pow(large_digits), large_runs)
  }

  record_many(edit finder, large, size, 10.pow(usual_digits))
  for _ in 0..2000 {
    had = finder.allowance_left()
    if finder.choose(size).is_trial() { expect had - finder.allowance_left() >= size * size / 4 }
  }
}
