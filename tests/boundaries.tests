import crossover { Finder, Method, NotValid, Settings }
import ./helpers {
  large, race, record_many, saved_table, small, two_methods, unguessed, with_names,
}

test "a boundary waits until both methods have enough timings" {
  var finder = two_methods()
  (ready, late) = each((small, large), (large, small))
  nanos = [100, 200]
  record_many(edit finder, ready, 64, nanos[ready], times: 100)
  record_many(edit finder, late, 64, nanos[late], times: 8)
  expect "{finder}" == "0-63 small, 64+ large"
  finder.record(late, 64, nanos[late])
  expect "{finder}" == "0-71 small, 72+ large"
}

test "timings from two bands aren't compared" {
  var finder = two_methods()
  record_many(edit finder, small, 71, 100)
  record_many(edit finder, large, 72, 200)
  expect "{finder}" == "0-63 small, 64+ large"
}

test "the caller says how many timings are enough, and how large a lead is" {
  var finder = two_methods(Settings { min_timings: 1, margin_percent: 50 })
  finder.record(small, 63, 150)
  finder.record(large, 63, 100)
  expect finder.best(63) == small
  finder.record(large, 63, 99)
  expect "{finder}" == "0-59 small, 60+ large"
}

test "a boundary moves back when the timings change" {
  var finder = two_methods()
  race(edit finder, 64, [100, 200])
  race(edit finder, 64, [104, 100])
  expect finder.best(64) == small
  race(edit finder, 64, [300, 200])
  expect "{finder}" == "0-63 small, 64+ large"
}

test "a spell of load doesn't make a rival's old timings look good" {
  var finder = two_methods()
  race(edit finder, 64, [150, 100])
  record_many(edit finder, large, 64, 500, times: 1000)
  expect finder.best(64) == large
}

test "one of the holder's timings is kept for each of a rival's, up to a full set" {
  var finder = two_methods(Settings { min_timings: 3 })
  record_many(edit finder, large, 64, 100, times: 3)
  (rivals, kept) = each(
    (0, "[100,100,100]"),
    (1, "[100,100,101]"),
    (2, "[100,101,102]"),
    (3, "[101,102,103]"),
    (4, "[101,102,103]"),
  )

  record_many(edit finder, small, 64, 500, times: rivals)
  for nanos in 101..110 { finder.record(large, 64, nanos) }
  expect finder.to_json().contains(`"method":"large","nanos":` + kept)
}

test "a holder that has slowed down loses its band, even if the rival's timings come all at once" {
  var finder = two_methods()
  race(edit finder, 64, [200, 100])
  record_many(edit finder, small, 64, 200)
  record_many(edit finder, large, 64, 300)
  expect finder.best(64) == small
}

test "the fastest of several rivals wins" {
  var finder = with_names(["a", "b", "c"])
  (a, b) = each((100, 101), (101, 100))
  race(edit finder, 0, [a, b, 200])
  expect finder.best(0) == if a < b { 0 } else { 1 }
}

test "a timing of a method that isn't valid there is refused" {
  var finder = Finder.new([Method { name: "a", min_size: 5, max_size: 9 }, Method { name: "b" }])
  expect finder.record(0, 4, 1) fails NotValid { method: 0, size: 4 }
  expect finder.record(0, 10, 1) fails NotValid { method: 0, size: 10 }
  expect finder.record(2, 7, 1) fails NotValid { method: 2, size: 7 }
}

test "a boundary passes over sizes that were never timed" {
  var finder = two_methods()
  race(edit finder, 1024, [100, 200])
  expect "{finder}" == "0-1151 small, 1152+ large"
  race(edit finder, 8, [200, 100])
  expect "{finder}" == "0-7 small, 8-8 large, 9-1151 small, 1152+ large"
  race(edit finder, 1024, [200, 100])
  expect "{finder}" == "0-7 small, 8+ large"
}

test "a boundary doesn't pass a band where even one timing speaks for the holder" {
  var finder = two_methods()
  finder.record(small, 256, 200)
  finder.record(large, 256, 100)
  race(edit finder, 1024, [100, 200])
  expect "{finder}" == "0-63 small, 64-1023 large, 1024-1151 small, 1152+ large"
}

test "a boundary passes a band where the two are tied" {
  var finder = two_methods()
  race(edit finder, 256, [104, 100])
  race(edit finder, 1024, [100, 200])
  expect "{finder}" == "0-1151 small, 1152+ large"
}

test "a method for small inputs isn't given larger ones than it has won" {
  var finder = unguessed()
  race(edit finder, 1, [200, 100])
  race(edit finder, 10, [100, 200])
  expect "{finder}" == "0-9 large, 10-10 small, 11+ large"

  // The gap between two wins is filled, whichever came first.
  race(edit finder, 4, [100, 200])
  expect "{finder}" == "0-3 large, 4-10 small, 11+ large"
}

test "a gap is only filled if both methods have enough timings on its far side" {
  var finder = two_methods()
  finder.restore(saved_table([(0, "large"), (15, "small"), (16, "large")]))
  (smalls, larges, expected) = each(
    (9, 9, "0-15 small, 16+ large"),
    (8, 9, "0-4 small, 5-14 large, 15-15 small, 16+ large"),
    (9, 8, "0-4 small, 5-14 large, 15-15 small, 16+ large"),
  )

  record_many(edit finder, small, 15, 100, times: smalls)
  record_many(edit finder, large, 15, 200, times: larges)
  race(edit finder, 4, [100, 200])
  expect "{finder}" == expected
}

test "the guesses say which side a win spreads to, whatever the order of the list" {
  var finder = Finder.new([Method { name: "large", guess_from: 64 }, Method { name: "small" }])
  race(edit finder, 1024, [200, 100])
  expect "{finder}" == "0-1151 small, 1152+ large"
}

test "a winner isn't carried past the sizes that it's valid for" {
  var finder = Finder.new([Method { name: "a", min_size: 5, max_size: 100 }, Method { name: "b" }])
  race(edit finder, 100, [100, 200])
  expect "{finder}" == "0-95 b, 96-100 a, 101+ b"
  race(edit finder, 5, [100, 200])
  expect "{finder}" == "0-4 b, 5-100 a, 101+ b"
}

test "a third method takes the middle" {
  var finder = with_names(["a", "b", "c"])
  race(edit finder, 8, [100, 200, 300])
  race(edit finder, 512, [300, 100, 200])
  expect "{finder}" == "0-8 a, 9-575 b, 576+ c"
}

test "another stretch takes a larger lead than moving a boundary does" {
  var finder = two_methods()
  race(edit finder, 128, [200, 100])
  race(edit finder, 1024, [100, 110])
  expect "{finder}" == "0-63 small, 64+ large"
  race(edit finder, 64, [100, 106])
  race(edit finder, 1024, [100, 111])
  expect "{finder}" == "0-71 small, 72-1023 large, 1024-1151 small, 1152+ large"
}

test "the lead that another stretch takes grows with their number" {
  var finder = two_methods()
  race(edit finder, 128, [200, 100])
  race(edit finder, 1024, [100, 200])
  race(edit finder, 2048, [200, 100])
  expect finder.stretches().size == 4
  race(edit finder, 4096, [100, 120])
  expect finder.best(4096) == large
  race(edit finder, 4096, [100, 121])
  expect finder.best(4096) == small
}

test "learning may fill the table up to max_stretches" {
  var finder = two_methods(Settings { max_stretches: 4 })
  race(edit finder, 128, [200, 100])
  race(edit finder, 1024, [100, 200])
  expect finder.stretches().size == 4
}

test "a full table gets no more stretches, but its boundaries still move" {
  var finder = two_methods(Settings { max_stretches: 3 })
  race(edit finder, 128, [200, 100])
  race(edit finder, 1024, [1, 1000])
  expect "{finder}" == "0-63 small, 64+ large"
  race(edit finder, 96, [100, 200])
  expect "{finder}" == "0-103 small, 104+ large"
}

test "a rival that there's no room for doesn't keep the next fastest from moving a boundary" {
  var finder = Finder.new(
    [
      Method { name: "a" },
      Method { name: "b", guess_from: 64 },
      Method { name: "c", guess_from: 1000 },
    ],
    Settings { max_stretches: 3 },
  )

  race(edit finder, 128, [200, 100, 300])
  for _ in 0..9 {
    for (method, nanos) in [(2, 100), (0, 110), (1, 1000)] { finder.record(method, 64, nanos) }
  }

  expect "{finder}" == "0-71 a, 72-999 b, 1000+ c"
}

test "a stretch of one band changes method as soon as it's behind at all" {
  var finder = two_methods()
  race(edit finder, 128, [200, 100])
  race(edit finder, 1024, [100, 200])
  race(edit finder, 1024, [100, 100])
  expect finder.best(1024) == small
  race(edit finder, 1024, [101, 100])
  expect "{finder}" == "0-63 small, 64+ large"
}

test "a stretch of one band changes method even if the lead is lost in the scatter" {
  var finder = two_methods()
  race(edit finder, 128, [200, 100])
  race(edit finder, 1024, [100, 200])
  for nanos in 60..=140 by 10 {
    finder.record(small, 1024, nanos + 1)
    finder.record(large, 1024, nanos)
  }

  expect "{finder}" == "0-63 small, 64+ large"
}

type Speed = Int where 1 <= it <= 4
type Limit = Int where 1 <= it <= 4

// Sizes below 16 have a band each, and a step in speed is a factor of two.
test "however full the table is, no size is left with a slower method than the next size has" (
  speeds_by_size: [[Speed; 3]; 6],
  max_stretches: Limit,
) {
  var finder = Finder.new(
    [
      Method { name: "a" },
      Method { name: "b", guess_from: 2 },
      Method { name: "c", guess_from: 4 },
    ],
    Settings { max_stretches, min_timings: 1 },
  )

  // A boundary may only move by one size in each round.
  for _ in 0..20 {
    for size, speeds in speeds_by_size {
      race(edit finder, size, speeds.map(speed => 100 << speed))
    }
  }

  for size, speeds in speeds_by_size {
    for next in [max(size - 1, 0), size + 1] {
      expect speeds[finder.best(size)] <= speeds[finder.best(next)]
    }
  }
}
