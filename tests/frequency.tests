// How often trials happen. No choice here is reported, so the chances stay as they began.
import crossover { Finder, InputSize, Method, Nanos, Settings }
import ./helpers { eager, large, race, record_many, small, two_methods }

// Neither trial_every nor the allowance holds a trial back.
const unlimited = Settings { ..eager, initial_allowance: Int.max_value() }

// Whether a method gets about one in so many calls of a size.
fn is_tried_once_in(odds: Int, take finder: Finder, size: InputSize, method: Size) -> Bool {
  var trials = 0
  for _ in 0..1000 * odds {
    if finder.choose(size).method == method { trials += 1 }
  }

  900 < trials < 1100
}

test "a level rival near a boundary is tried as often as trial_every allows" {
  trial_every = each(1, 16, 100)
  var finder = two_methods(Settings { trial_every })
  race(edit finder, 64, [1000, 1000])
  expect is_tried_once_in(trial_every, finder, 64, small)
}

test "the further behind a rival is, the rarer its trials are" {
  var finder = two_methods(unlimited)
  (nanos, odds) = each((1100, 2), (1300, 4), (2000, 11))
  race(edit finder, 64, [nanos, 1000])
  expect is_tried_once_in(odds, finder, 64, small)
}

test "beyond a factor of eight from a boundary, trials are 32 times rarer" {
  var finder = two_methods(unlimited)
  (size, rival, odds) = each((511, small, 1), (512, small, 32), (8, large, 1), (7, large, 32))
  race(edit finder, size, [1000, 1000])
  expect is_tried_once_in(odds, finder, size, rival)
}

test "far from a boundary, trials are no rarer for a rival that leads by more than the margin" {
  var finder = two_methods(unlimited)
  (nanos, odds) = each((1000, 32), (999, 1))
  record_many(edit finder, small, 100_000, nanos, times: each(1, 2))
  record_many(edit finder, large, 100_000, 1050)
  expect is_tried_once_in(odds, finder, 100_000, small)
}

test "far from a boundary, trials are no rarer for an untimed method for large inputs" {
  var finder = two_methods(unlimited)
  record_many(edit finder, small, 1, 1000)
  expect is_tried_once_in(11, finder, 1, large)
}

test "two level rivals share the trials" {
  var finder = Finder.new(
    [
      Method { name: "a" },
      Method { name: "b", guess_from: 64 },
      Method { name: "c", guess_from: 72 },
    ],
    unlimited,
  )

  race(edit finder, 72, [1000, 1000, 1000])
  trials = List.filled_by(3000, _ => finder.choose(72).method)
  expect trials.count(method => method == 0) > 900 and trials.count(method => method == 1) > 900
}

test "if one timing is enough, a rival that it shows to be far behind is seldom tried" {
  var finder = two_methods(Settings { ..unlimited, min_timings: 1 })
  race(edit finder, 1, [1000, 3000])
  expect is_tried_once_in(21 * 32, finder, 1, large)
}

type Enough = Int where 1 <= it <= 8
type Speed = Int where 1 <= it <= 50

test "once both methods have enough timings, min_timings makes no difference to the trials" (
  min_timings: Enough,
  rival_speed: Speed,
) {
  (size, rival) = each((1, large), (63, large), (64, small), (1000, small))
  var finder = two_methods(Settings { ..unlimited, min_timings }), usual = two_methods(unlimited)
  nanos: List<Nanos> =
    [small, large].map(method => if method == rival { 100 * rival_speed } else { 100 })
  race(edit finder, size, nanos)
  race(edit usual, size, nanos)
  for _ in 0..1000 {
    expect finder.choose(size).method == usual.choose(size).method
  }
}
