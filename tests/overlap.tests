// A spell of load, in any traffic. A run may happen at any moment from its choice to its report.
import crossover { Choice, Finder, Method, Settings }
import random

// A method takes 100 ns for each step of this.
type Speed = Int where 10 <= it <= 20
type Speeds = List<Speed> where 2 <= it.size <= 3
type Enough = Int where 5 <= it <= 9
type Load = Int where 2 <= it <= 5
type Order = oldest_first | newest_first | shuffled

data Traffic {
  min_timings: Enough,
  is_eager: Bool,
  // Choices are made until 2 to this power are running, and then one or all are reported.
  width: Width,
  is_drained: Bool,
  order: Order,
  runs_when_chosen: Bool,
}

type Width = Int where 0 <= it <= 6

// The last method has the band of size 1024, and the first has the rest.
fn with_one_band_stretch(method_count: Size, traffic: Traffic) -> Finder {
  var finder = Finder.new(
    List.filled_by(method_count, index => Method { name: "m{index}" }),
    Settings {
      min_timings: traffic.min_timings,
      trial_every: if traffic.is_eager { 1 } else { 4 },
    },
  )

  finder.restore(
    `{"version":1,"is_frozen":false,"stretches":[{"from":0,"method":"m0"},{"from":1024,"method":"m`
      + "{method_count - 1}"
      + `"},{"from":1152,"method":"m0"}]}`
  )

  finder
}

// Makes calls of one size, with a spell of load between two steps. A step is a choice or a report.
fn work(edit finder: Finder, speeds: Speeds, traffic: Traffic, load: Load, start: Int, end: Int) {
  var rng = random.new(u64(start)), running = List<(Choice, Int)>(), step = 0
  while step < 1200 {
    while running.size < 1 << traffic.width {
      running.push((finder.choose(1024), step))
      step += 1
    }

    for _ in 0..if traffic.is_drained { running.size } else { 1 } {
      (choice, chosen_at) = running.remove(match traffic.order {
        :oldest_first => 0
        :newest_first => running.size - 1
        :shuffled => rng.below(running.size)
      })

      ran_at = if traffic.runs_when_chosen { chosen_at } else { step }
      nanos = 100 * speeds[choice.method] * if start <= ran_at < end { load } else { 1 }
      had = finder.best(1024)
      finder.report(choice, nanos)
      step += 1
      expect speeds[finder.best(1024)] <= speeds[had]
    }
  }
}

test "however choices overlap, a spell of load gives no size to a slower method" (
  speeds: Speeds,
  traffic: Traffic,
  load: Load,
  seed: u64,
) {
  set_time_limit(120s)
  fresh = with_one_band_stretch(speeds.size, traffic)
  var rng = random.new(seed)
  for _ in 0..20 {
    var finder = copy fresh
    start = rng.below(600)
    work(edit finder, speeds, traffic, load, start, start + rng.below(1 << rng.between(3, 10)))
  }
}

test "and the fastest method still gets the size" (speeds: Speeds, traffic: Traffic) {
  var finder = with_one_band_stretch(speeds.size, traffic)
  far_apart: List<Speed> = speeds.map(speed => if speed < 15 { 10 } else { 14 })
  for _ in 0..10 { work(edit finder, far_apart, traffic, 2, 0, 0) }
  expect far_apart[finder.best(1024)] == far_apart.min()
}
