import crossover { Finder, Method, NotValid, Settings }
import ./helpers { large, race, record_many, small, two_methods }

test "a boundary waits until both methods have enough timings" {
  var finder = two_methods()
  (ready, late) = each((small, large), (large, small))
  nanos = [100, 200]
  record_many(edit finder, ready, 64, nanos[ready], times: 100)
  record_many(edit finder, late, 64, nanos[late], times: 8)
  expect "{finder}" == "0-63 small, 64+ large"
  finder.record(late, 64, nanos[late])
  expect "{finder}" == "0-71 small, 72+ large"
}

test "timings from two bands aren't compared" {
  var finder = two_methods()
  record_many(edit finder, small, 71, 100)
  record_many(edit finder, large, 72, 200)
  expect "{finder}" == "0-63 small, 64+ large"
}

test "the caller says how many timings are enough, and how large a lead is" {
  var finder = two_methods(Settings { min_timings: 1, margin_percent: 50 })
  finder.record(small, 63, 150)
  finder.record(large, 63, 100)
  expect finder.best(63) == small
  finder.record(large, 63, 99)
  expect "{finder}" == "0-59 small, 60+ large"
}

test "a boundary moves back when the timings change" {
  var finder = two_methods()
  race(edit finder, 64, [100, 200])
  race(edit finder, 64, [104, 100])
  expect finder.best(64) == small
  race(edit finder, 64, [300, 200])
  expect "{finder}" == "0-63 small, 64+ large"
}

test "a spell of load doesn't make a rival's old timings look good" {
  var finder = two_methods()
  race(edit finder, 64, [150, 100])
  record_many(edit finder, large, 64, 500, times: 1000)
  expect finder.best(64) == large
}

test "the fastest of several rivals wins" {
  var finder = Finder.new(["a", "b", "c"].map(name => Method { name }))
  (a, b) = each((100, 101), (101, 100))
  race(edit finder, 0, [a, b, 200])
  expect finder.best(0) == if a < b { 0 } else { 1 }
}

test "a timing of a method that isn't valid there is refused" {
  var finder = Finder.new([Method { name: "a", min_size: 5, max_size: 9 }, Method { name: "b" }])
  expect finder.record(0, 4, 1) fails NotValid { method: 0, size: 4 }
  expect finder.record(0, 10, 1) fails NotValid { method: 0, size: 10 }
  expect finder.record(2, 7, 1) fails NotValid { method: 2, size: 7 }
}
