// Load slows every method alike, so it never makes a slower method the right one.
import crossover { Finder, Method, Settings }
import ./helpers { large, race, record_many, run, small, two_methods }

// The last method starts with every size.
fn with_methods(count: Size, settings: Settings = Settings {}) -> Finder {
  Finder.new(List.filled_by(count, index => Method { name: "m{index}" }), settings)
}

test "one rival's trials under load don't hand the band to another that was timed before it" {
  var finder = with_methods(4)
  _ = run(edit finder, 1000, [1500, 1500, 1500, 1000], 20_000)
  for _ in 0..3000 {
    _ = run(edit finder, 1000, [3000, 3000, 3000, 2000], 1)
    expect "{finder}" == "0+ m3"
  }
}

test "load after a benchmark of three methods doesn't undo it" {
  var finder = with_methods(3)
  race(edit finder, 1000, [150, 300, 100])
  record_many(edit finder, 2, 1000, 200)
  expect "{finder}" == "0+ m2"
}

test "load doesn't take back a band that a win has just spread to" {
  var finder = two_methods()
  record_many(edit finder, large, 100, 200)
  race(edit finder, 200, [100, 200])
  record_many(edit finder, small, 100, 300)
  expect "{finder}" == "0-207 small, 208+ large"
}

type Speed = Int where 10 <= it <= 30
type Speeds = List<Speed> where 2 <= it.size <= 5
type TrialEvery = Int where 1 <= it <= 16
type Load = Int where 1 <= it <= 5
type Calls = Int where 0 <= it <= 2000

// Makes calls at two sizes. No size may go to a method that's slower than the one it had.
fn work_under(load: Load, calls: Calls, speeds: Speeds, edit finder: Finder) {
  sizes = [500, 1000]
  for call in 0..calls {
    had = sizes.map(size => speeds[finder.best(size)])
    _ = run(edit finder, sizes[call % 2], speeds.map(speed => 100 * load * speed), 1)
    for at, size in sizes { expect speeds[finder.best(size)] <= had[at] }
  }
}

test "whenever a spell of load starts and ends, no size goes to a slower method" (
  speeds: Speeds,
  trial_every: TrialEvery,
  is_benchmarked: Bool,
  before: Calls,
  spell: Calls,
  load: Load,
) {
  var finder = with_methods(speeds.size, Settings { trial_every })
  if is_benchmarked { race(edit finder, 1000, speeds.map(speed => 100 * speed)) }
  work_under(1, before, speeds, edit finder)
  work_under(load, spell, speeds, edit finder)
  work_under(1, 500, speeds, edit finder)
}
