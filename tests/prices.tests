// What a trial sets aside, and what it's charged in the end. The allowance is only as good as
// these.
import crossover { Finder, Method, Nanos, Settings }
import ./helpers {
  cpu_and_gpu, eager, large, next_deposit, next_trial, race, record_many, run, small,
  trials_offered, two_methods,
}

test "a trial sets aside what the rival's median is behind by, and at least 1 ns" {
  var finder = two_methods(eager)
  (rival, deposit) = each((1300, 300), (1000, 1), (990, 1))
  race(edit finder, 64, [rival, 1000])
  finder.record(small, 64, 900_000)
  expect next_deposit(edit finder, 64) == deposit
}

test "a trial is priced and charged against the holder's present pace, and not its median" {
  var finder = two_methods(eager)
  race(edit finder, 64, [3000, 1000])
  (pace, deposit) = each((2000, 1000), (500, 1000), (100, 200))
  record_many(edit finder, large, 64, pace, times: 100)

  had = finder.allowance_left()
  choice = next_trial(edit finder, 64)
  expect finder.allowance_left() == had - deposit
  finder.report(choice, 2500)
  expect finder.allowance_left() == had - (2500 - pace)
}

test "after the holder speeds up, each trial is still charged what it loses" {
  var finder = two_methods(Settings { initial_allowance: 150_000, allowance_percent: 0 })
  record_many(edit finder, large, 64, 1_000_000)
  record_many(edit finder, large, 64, 1000, times: 1000)
  expect run(edit finder, 64, [101_000, 1000], 20_000)[small] == 1
  expect finder.allowance_left() == 50_000
}

test "an interrupted trial is charged in full, unless it's left unreported" {
  var finder = two_methods(eager)
  race(edit finder, 64, [1300, 1000])
  (is_reported, charge) = each((true, 60_000_000_000), (false, 300))
  choice = next_trial(edit finder, 64)
  if is_reported { finder.report(choice, 60_000_001_000) }
  expect finder.allowance_left() == 10_000_000 - charge
}

test "a rival's only timing has to be covered, even though it may have been an interruption" {
  var finder = two_methods(eager)
  (rival, size) = each((small, 64), (large, 63))
  finder.record(rival, size, 1_000_000)
  record_many(edit finder, finder.best(size), size, 1000)
  expect next_deposit(edit finder, size) == 999_000
}

test "an untimed method for large inputs is priced at twice the usual time" {
  var finder = two_methods(eager)
  size = each(1, 63)
  record_many(edit finder, small, size, 1000)
  expect next_deposit(edit finder, size) == 1000
}

// gpu has been slow at sizes 100 and 1000, and is untimed between them.
fn with_slow_gpu(initial_allowance: Nanos) -> Finder {
  var finder = cpu_and_gpu(Settings { initial_allowance, allowance_percent: 0 })
  for size in [100, 200, 800, 1000] { record_many(edit finder, small, size, 10 * size) }
  finder.record(large, 100, 5_000_000)
  finder.record(large, 1000, 3_000_000)
  finder
}

test "an untimed method for large inputs is priced by its loss in the nearest band, if that's more" {
  var finder = with_slow_gpu(10_000_000)
  (size, deposit) = each((200, 4_999_000), (800, 2_990_000))
  expect next_deposit(edit finder, size) == deposit
}

test "an untimed method for large inputs isn't tried until the allowance covers its nearest loss" {
  (allowance, trials) = each((4_998_999, 0), (4_999_000, 1))
  var finder = with_slow_gpu(allowance)
  expect run(edit finder, 200, [2000, 5_001_000], 10_000)[large] == trials
}

// Each of these sizes is a band of its own.
type Place = Int where 0 <= it < 9
type Thousands = Int where 0 <= it <= 6

test "what a method for large inputs took in other bands sets its price, but not its chance" (
  size: Place,
  timed: [(Thousands?, Thousands?); 9],
) {
  var finder = cpu_and_gpu(Settings { ..eager, initial_allowance: Int.max_value() })
  record_many(edit finder, small, size, 2000)
  var unaware = copy finder, losses = List<(Int, Int)>()
  for other, (cpu, gpu) in timed {
    if other == size { continue }
    if cpu is some(held) { finder.record(small, other, 1000 * held) }
    if gpu is some(tried) { finder.record(large, other, 1000 * tried) }
    if cpu is some(held) and gpu is some(tried) and tried > held {
      losses.push(((other - size).abs(), 1000 * (tried - held)))
    }
  }

  for _ in 0..200 {
    expect finder.choose(size).method == unaware.choose(size).method
  }

  nearest = losses.min_by(((distance, loss)) => (distance, -loss))
  expect next_deposit(edit finder, size) == max(2000, nearest?.1 else 0)
}

test "an untimed method for small inputs falls behind from the last size that it holds" {
  var finder = two_methods(eager)
  record_many(edit finder, large, 255, 63_000)
  expect next_deposit(edit finder, 255) == 255_000 - 63_000
}

test "an untimed method for small inputs falls behind from its lag at the nearest timed size" {
  var finder = two_methods(eager)
  race(edit finder, 127, [9999, 999])
  race(edit finder, 255, [2999, 999])
  record_many(edit finder, large, 1023, 255_000)
  expect next_deposit(edit finder, 1023) == 3 * 1_023_000 - 255_000
}

test "an unknown method for small inputs is twice as slow at its smallest valid size in use" {
  var finder = Finder.new([Method { name: "small", min_size: 5 }, Method { name: "large" }], eager)
  for size in [1, 5, 10, 15] { record_many(edit finder, large, size, 1000) }
  expect next_deposit(edit finder, 5) == 2000 - 1000
  expect next_deposit(edit finder, 15) == 6000 - 1000
}

test "a rival whose price is too large to count isn't tried" {
  var finder = two_methods(Settings { trial_every: 1, initial_allowance: Int.max_value() })
  size = each(63, 1 << 40)
  record_many(edit finder, finder.best(size), size, 1 << 62)
  expect trials_offered(finder, size, 1000) == 0
}
