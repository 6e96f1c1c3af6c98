import crossover { Calibration, Finder, InputSize, Method, MethodIndex, Nanos, Settings }
import ./helpers { large, race, restored, small, unguessed, with_names }

const plenty = 1_000_000_000_000

fn usual_time(method: MethodIndex, size: InputSize) -> Nanos {
  if method == small { size * size } else { 96 * size }
}

// A calibration's result, and the size of each run that it asked for.
data Logged { report: Calibration, sizes: List<InputSize> }

fn calibrate(
  edit finder: Finder,
  first: InputSize,
  last: InputSize,
  budget: Nanos,
  time: fn(MethodIndex, InputSize) -> Nanos?,
) -> Logged {
  var sizes = List<InputSize>()
  report = finder.calibrate(first, last, budget, (method, size) => {
    sizes.push(size)
    time(method, size)
  })

  Logged { report, sizes }
}

test "each rung is run at the middle of its part of the range, from the lowest up" {
  var finder = unguessed(Settings { min_timings: 1 })
  log = calibrate(edit finder, 101, 580, plenty, (_, _) => 1000)
  expect log.sizes == [102, 102, 135, 135, 271, 271, 543, 543, 578, 578]
  expect log.report
    == Calibration { ending: :finished, runs: 10, total_nanos: 10_000, settled_up_to: 580 }
}

test "the rungs go up to the largest size" {
  var finder = unguessed(Settings { min_timings: 1 })
  largest = Int.max_value()
  log = calibrate(edit finder, 1 << 61, largest, 1_000_000, (_, _) => 1000)
  (low, middle, high) = ((1 << 61) + (1 << 57) - 1, (1 << 62) + (1 << 58) - 1, largest - (1 << 58))
  expect log.sizes == [low, low, middle, middle, high, high]
  expect log.report
    == Calibration { ending: :finished, runs: 6, total_nanos: 6000, settled_up_to: largest }
}

test "the methods take turns, with the table's last" {
  var finder = Finder.new(
    [Method { name: "a" }, Method { name: "b", guess_from: 1 }, Method { name: "c" }],
    Settings { min_timings: 2 },
  )

  var order = List<MethodIndex>()
  _ = finder.calibrate(5, 5, plenty, (method, _) => {
    order.push(method)
    1000
  })

  expect order == [0, 2, 1, 0, 2, 1]
}

test "no run starts once the budget is spent" {
  (budget, runs) = each((0, 0), (4500, 6))
  var finder = unguessed()
  log = calibrate(edit finder, 1000, 1000, budget, (method, _) => [500, 1000][method])
  expect log.report
    == Calibration { ending: :out_of_time, runs, total_nanos: budget, settled_up_to: none }
  expect log.sizes.size == runs and "{finder}" == "0+ large"
}

test "a calibration that needs just its budget is finished" {
  var finder = unguessed()
  log = calibrate(edit finder, 1000, 1000, 13_500, (method, _) => [500, 1000][method])
  expect log.report
    == Calibration { ending: :finished, runs: 18, total_nanos: 13_500, settled_up_to: 1000 }
  expect "{finder}" == "0-1023 small, 1024+ large"
}

test "the last run may overshoot the budget, even beyond an Int" {
  most = Int.max_value()
  var finder = unguessed()
  log = calibrate(edit finder, 1000, 1000, most, (method, _) => [most - 1, most][method])
  expect log.report.ending == :out_of_time and log.report.total_nanos == 2 * i128(most) - 1
}

test "the run that says to stop doesn't count" {
  var finder = unguessed()
  log = calibrate(edit finder, 1000, 1000, plenty, (_, _) => none)
  expect log.report
    == Calibration { ending: :stopped, runs: 0, total_nanos: 0, settled_up_to: none }
  expect log.sizes == [1000] and finder.to_json() == unguessed().to_json()
}

// Starts as "0-9 small, 10+ large".
fn overlapping() -> Finder {
  Finder.new([Method { name: "small", max_size: 50 }, Method { name: "large", min_size: 10 }])
}

test "sizes with only one valid method need no run" {
  var finder = overlapping()
  log = calibrate(edit finder, 51, 1_000_000, 0, usual_time)
  expect log.report
    == Calibration { ending: :finished, runs: 0, total_nanos: 0, settled_up_to: 1_000_000 }
  expect log.sizes.is_empty()
}

test "a backward range is refused, and so is any range on a frozen finder" (
  first: InputSize,
  last: InputSize,
) {
  var finder = overlapping()
  expect finder.calibrate(6, 5, plenty, (_, _) => panic("it's refused")) fails :first_above_last
  finder.freeze()
  expect finder.calibrate(first, last, plenty, (_, _) => panic("it's refused")) fails :frozen
}

test "a method is dropped from a band if it's more than four times slower" {
  (nanos, runs) = each((4001, 6), (4000, 18))
  var finder = unguessed()
  log = calibrate(edit finder, 1000, 1000, plenty, (method, _) => [nanos, 1000][method])
  expect log.report.ending == :finished and log.report.runs == runs
  expect log.sizes == List.filled(runs, 1000) and "{finder}" == "0+ large"
}

test "one slow run doesn't drop a method" {
  var finder = unguessed(), small_runs = 0
  log = calibrate(edit finder, 1000, 1000, plenty, (method, _) => {
    if method == large { return 1000 }
    small_runs += 1
    if small_runs == 1 { 1_000_000 } else { 500 }
  })

  expect log.report.ending == :finished and log.report.runs == 18
  expect log.sizes == List.filled(18, 1000) and "{finder}" == "0-1023 small, 1024+ large"
}

test "with min_timings under three, that many runs can show that a method scales badly" {
  var finder = unguessed(Settings { min_timings: each(1, 2) })
  log = calibrate(edit finder, 0, 1_000_000, plenty, usual_time)
  expect log.report.ending == :finished and log.sizes.max() == 543
}

test "an outclassed method only goes no higher if its time more than doubled" {
  (nanos, largest) = each((20_001, 16), (20_000, 32))
  var finder = unguessed()
  log = calibrate(edit finder, 15, 32, plenty, (method, size) => {
    if method == large { 1000 } else if size == 15 { 10_000 } else { nanos }
  })

  expect log.sizes.max() == largest
}

test "a method that's outclassed by one for smaller inputs is still tried higher up" {
  var finder = Finder.new([Method { name: "small" }, Method { name: "large", guess_from: 5000 }])
  log = calibrate(edit finder, 1, 1024, plenty, (method, size) => [1, 10 * size * size][method])
  expect log.sizes.max() == 1024 and "{finder}" == "0-4999 small, 5000+ large"
}

test "a method that's only slow to set up is tried again higher up" {
  var finder = with_names(["cpu", "gpu", "disk"])
  log = calibrate(edit finder, 1, 10_000_000, plenty, (method, size) => {
    [10 * size, 5_900_000, 20 * size][method]
  })

  expect log.report.ending == :finished
  expect "{finder}" == "0-589823 cpu, 589824-10485759 gpu, 10485760+ disk"
}

test "a few hundred runs find the crossover, and keep a quadratic method from large sizes" {
  last = each(1_000_000, Int.max_value())
  var finder = unguessed()
  log = calibrate(edit finder, 0, last, plenty, usual_time)
  expect log.report.ending == :finished and log.report.settled_up_to == last
  expect log.report.runs <= 400 and log.sizes.max() == 543
  expect "{finder}" == "0-95 small, 96+ large" and finder.allowance_left() == 10_000_000
}

test "a guess that's far too high is corrected before the sizes that it would harm" {
  var finder = Finder.new([Method { name: "small" }, Method { name: "large", guess_from: 100_000 }])
  log = calibrate(edit finder, 0, 1_000_000, plenty, usual_time)
  expect log.report.ending == :finished and log.report.settled_up_to == 1_000_000
  expect log.report.runs <= 400 and log.sizes.max() == 543
  expect "{finder}" == "0-103 small, 104+ large"
}

test "a calibration that's stopped keeps what it has learned" {
  var finder = unguessed()
  log = calibrate(edit finder, 0, 1_000_000, plenty, (method, size) => {
    if size > 200 { none } else { usual_time(method, size) }
  })

  expect log.report.ending == :stopped and log.report.settled_up_to == 143
  expect log.sizes.count(size => size > 200) == 1 and log.report.runs == log.sizes.size - 1
  expect "{finder}" == "0-95 small, 96+ large"
}

test "runs are only made where several methods are valid" {
  var finder = overlapping()
  log = calibrate(edit finder, 0, 1_000_000, plenty, usual_time)
  expect log.report.ending == :finished and log.sizes.all(size => 10 <= size <= 50)
  expect "{finder}" == "0-50 small, 51+ large"
}

fn from_another_machine(settings: Settings = Settings {}) -> Finder {
  var exporter = unguessed(settings)
  _ = exporter.calibrate(0, 1_000_000, plenty, (method, size) => usual_time(method, size))
  restored(unguessed(settings), exporter)
}

test "a calibration corrects a table from another machine" {
  var finder = from_another_machine()
  log = calibrate(edit finder, 0, 1_000_000, plenty, (method, size) => {
    [size * size, 24 * size][method]
  })

  expect log.report.ending == :finished and log.sizes.max() == 135
  expect "{finder}" == "0-25 small, 26+ large"
}

test "a band that changes hands on another machine's timings is seen through" {
  // Here each rival's first run beats the table's method's old timing.
  var finder = from_another_machine(Settings { min_timings: 1 })
  log = calibrate(edit finder, 0, 1_000_000, plenty, (method, size) => usual_time(method, size) / 2)
  expect log.report.ending == :finished and "{finder}" == "0-95 small, 96+ large"
  expect log.sizes.chunks(2).all(pair => pair.size == 2 and pair[0] == pair[1])
}

test "a win that spreads to a lower rung has that settled again before anything above it" {
  // On these old timings, nothing speaks against small at 15, where it's now outclassed.
  var finder = unguessed()
  for size in [15, 16] { race(edit finder, size, [1000, 1000]) }
  var log = calibrate(edit finder, 15, 16, plenty, (method, size) => {
    if method == large { 1000 } else if size == 15 { 5000 } else { 500 }
  })

  log.sizes.dedup()
  expect log.report.ending == :finished and log.sizes == [15, 16, 15, 16]
  expect finder.best(15) == large and finder.best(16) == small
}

// Calibrates three methods, whose times are in tenths of size × size, in size, and fixed.
fn calibrate_sorts(edit finder: Finder, costs: [[Int; 3]]) {
  report = finder.calibrate(0, 100_000, plenty, (method, size) => sort_time(costs[method], size))
  expect report.ending == :finished and report.runs <= 1000
}

fn sort_time(cost: [Int; 3], size: InputSize) -> Nanos {
  cost[0] * size * size / 10 + cost[1] * size + cost[2]
}

fn is_near_best(finder: Finder, costs: [[Int; 3]]) -> Bool {
  for size in 0..=100_000 {
    chosen = sort_time(costs[finder.best(size)], size)
    if costs.any(cost => 100 * chosen >= 125 * sort_time(cost, size)) { return false }
  }

  true
}

fn poorly_guessed_sorts() -> Finder {
  Finder.new([
    Method { name: "insertion" },
    Method { name: "merge", guess_from: 2000 },
    Method { name: "radix", guess_from: 20_000 },
  ])
}

test "with three sorts and poor guesses, no size is left 25% slower than it need be" {
  costs = [[5, 2, 10], [0, 40, 300], [0, 8, 20_000]]
  var finder = poorly_guessed_sorts()
  expect not is_near_best(finder, costs)
  calibrate_sorts(edit finder, costs)
  expect is_near_best(finder, costs)
}

test "calibrating again mends a band that went to a method on another machine's timings" {
  // Insertion led at 256 there, and isn't run at 256 here until the table has given it that band.
  (there, here) =
    ([[4, 4, 20], [0, 110, 904], [0, 12, 40_684]], [[55, 10, 50], [0, 155, 1990], [0, 40, 106_190]])
  var exporter = poorly_guessed_sorts(), finder = poorly_guessed_sorts()
  calibrate_sorts(edit exporter, there)
  finder.restore(exporter.to_json())
  calibrate_sorts(edit finder, here)
  calibrate_sorts(edit finder, here)
  expect is_near_best(finder, here)
}
