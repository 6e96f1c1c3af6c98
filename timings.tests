pub fn timings_of(all: [Nanos], limit: Count = 9) -> Timings {
  var timings = Timings.none_yet()
  for nanos in all { timings.add(nanos, limit) }
  timings
}

test "the median is that of the latest timings" (all: List<Nanos>, limit: u8) {
  kept = Int(limit) % 10 + 1
  var timings = Timings.none_yet()
  for index, nanos in all {
    timings.add(nanos, kept)
    latest = all[..index + 1].last_items(kept)
    expect timings.recent == latest
    expect timings.median() == latest.sorted()[(latest.size - 1) / 2]
  }
}

test "a lead has to be more than the margin" {
  expect timings_of([100]).beats(timings_of([106]), 5)
  expect not timings_of([100]).beats(timings_of([105]), 5)
  expect not timings_of([0]).beats(timings_of([0]), 0)
  expect timings_of([0]).beats(timings_of([Int.max_value()]), 100)
}

test "two outliers in nine decide nothing" {
  fast = timings_of([50, 51, 900_000, 49, 50, 52, 700_000, 48, 50])
  slow = timings_of([80, 1, 81, 79, 80, 0, 82, 78, 80])
  expect fast.beats(slow, 5) and not slow.beats(fast, 5)
}

test "a lead that's lost in either method's scatter isn't a win" {
  scattered = timings_of([20, 40, 60, 80, 100, 120, 140, 160, 180])
  expect not scattered.beats(timings_of([130; 9]), 5)
  expect not timings_of([70; 9]).beats(scattered, 5)
}

test "two methods never beat each other" (a: List<Nanos>, b: List<Nanos>) {
  expect not (timings_of(a).beats(timings_of(b), 0) and timings_of(b).beats(timings_of(a), 0))
}

test "the pace follows a lasting change, but not an outlier" {
  var timings = timings_of([1000; 9])
  timings.nudge(Int.max_value())
  expect timings.pace == 1032
  for _ in 0..30 { timings.nudge(500) }
  expect timings.pace == 500 and timings.median() == 1000
}
