// A spell of load, in any traffic. A run may happen at any moment from its choice to its report.
import crossover { Choice, Finder, Settings }
import random
import ./helpers { race, saved_table, with_methods }

// A method takes 100 ns for each step of this.
type Speed = Int where 10 <= it <= 20
type Speeds = List<Speed> where 2 <= it.size <= 3
type Enough = Int where 5 <= it <= 9
type Load = Int where 2 <= it <= 5
type Order = oldest_first | newest_first | shuffled

data Traffic {
  min_timings: Enough,
  is_eager: Bool,
  // Choices are made until 2 to this power are running, and then one or all are reported.
  width: Width,
  is_drained: Bool,
  order: Order,
  runs_when_chosen: Bool,
}

type Width = Int where 0 <= it <= 6

fn Traffic.settings(self) -> Settings {
  Settings { min_timings: @min_timings, trial_every: if @is_eager { 1 } else { 4 } }
}

// The last method has the band of size 1024, and the first has the rest.
fn with_one_band_stretch(method_count: Size, traffic: Traffic) -> Finder {
  var finder = with_methods(method_count, traffic.settings())
  finder.restore(saved_table([(0, "m0"), (1024, "m{method_count - 1}"), (1152, "m0")]))
  finder
}

// Makes calls of one size, with a spell of load between two steps. A step is a choice or a report.
fn call_under_load(
  edit finder: Finder,
  speeds: Speeds,
  traffic: Traffic,
  load: Load,
  start: Int,
  end: Int,
  steps: Int = 1200,
) {
  var rng = random.new(u64(start)), running = List<(Choice, Int)>(), step = 0
  while step < steps {
    while running.size < 1 << traffic.width {
      running.push((finder.choose(1024), step))
      step += 1
    }

    for _ in 0..if traffic.is_drained { running.size } else { 1 } {
      (choice, chosen_at) = running.remove(match traffic.order {
        :oldest_first => 0
        :newest_first => running.size - 1
        :shuffled => rng.below(running.size)
      })

      ran_at = if traffic.runs_when_chosen { chosen_at } else { step }
      nanos = 100 * speeds[choice.method] * if start <= ran_at < end { load } else { 1 }
      had = finder.best(1024)
      finder.report(choice, nanos)
      step += 1
      expect speeds[finder.best(1024)] <= speeds[had]
    }
  }
}

test "however choices overlap, a spell of load gives no size to a slower method" (
  speeds: Speeds,
  traffic: Traffic,
  load: Load,
  seed: u64,
) {
  set_time_limit(120s)
  fresh = with_one_band_stretch(speeds.size, traffic)
  var rng = random.new(seed)
  for _ in 0..20 {
    var finder = copy fresh
    start = rng.below(600)
    call_under_load(
      edit finder,
      speeds,
      traffic,
      load,
      start,
      start + rng.below(1 << rng.between(3, 10)),
    )
  }
}

test "however choices overlap, the fastest method still gets the size" (
  speeds: Speeds,
  traffic: Traffic,
) {
  var finder = with_one_band_stretch(speeds.size, traffic)
  far_apart: List<Speed> = speeds.map(speed => if speed < 15 { 10 } else { 14 })
  for _ in 0..10 { call_under_load(edit finder, far_apart, traffic, 2, 0, 0) }
  expect far_apart[finder.best(1024)] == far_apart.min()
}

type Turn = Int where 0 <= it <= 60

test "load gives no size to a slower method in a benchmark that takes them in turn" (
  speeds: Speeds,
  traffic: Traffic,
  load: Load,
  spell: Turn,
) {
  fresh = with_one_band_stretch(speeds.size, traffic)
  for start in 0..40 {
    var finder = copy fresh
    for turn in 0..100 {
      (method, had) = (turn % speeds.size, finder.best(1024))
      finder.record(
        method,
        1024,
        100 * speeds[method] * if start <= turn < start + spell { load } else { 1 },
      )
      expect speeds[finder.best(1024)] <= speeds[had]
    }
  }
}

test "once a method has been seen to be slower in a band, load doesn't let its wins spread there" (
  speeds: Speeds,
  traffic: Traffic,
  load: Load,
  seed: u64,
) {
  set_time_limit(120s)

  // The last method is the fastest, by more than the margin.
  behind: List<Speed> =
    List.filled_by(speeds.size, at => if at == speeds.size - 1 { 10 } else { max(speeds[at], 11) })
  var fresh = with_methods(behind.size, traffic.settings()), rng = random.new(seed)
  race(edit fresh, 1024, behind.map(speed => 100 * speed))
  for _ in 0..40 {
    var finder = copy fresh
    start = rng.below(200)
    end = start + rng.below(1 << rng.between(3, 9))
    call_under_load(edit finder, behind, traffic, load, start, end, steps: start + rng.below(400))
    race(edit finder, 1200, List.filled_by(behind.size, method => if method == 0 {
      1
    } else {
      1000
    }))

    expect finder.best(1200) == 0 and finder.best(1024) == behind.size - 1
  }
}
