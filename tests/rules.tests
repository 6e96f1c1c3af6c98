// Checks the rules from outside, after each step of any history that a caller could have.
import crossover { Choice, Finder, InputSize, Method, MethodIndex, Nanos, Settings, Stretch }
import tasks
import ./helpers { large, race, restorable, two_methods }

// Few sizes, so that steps often meet. Each is in a band of its own.
const sizes: List<InputSize> = [0, 3, 4, 9, 10, 1000, 1 << 40, Int.max_value()]

type Place = Int where 0 <= it < 8
type AnyMethod = Int where 0 <= it < 3
type MinTimings = Int where 1 <= it <= 3

type Step =
  | call(Place, Nanos)
  | start(Place)
  | finish(Nanos)
  | give_up(Nanos)
  | record(Place, AnyMethod, Nanos)
  | race(Place, AnyMethod)
  | freeze
  | thaw
  | reload

fn three_methods(settings: Settings) -> Finder {
  Finder.new(
    [
      Method { name: "a", max_size: 1000 },
      Method { name: "b", min_size: 4, guess_from: 10 },
      Method { name: "c", guess_from: 500 },
    ],
    settings,
  )
}

fn is_valid(method: MethodIndex, size: InputSize) -> Bool {
  [size <= 1000, size >= 4, true][method]
}

// A finder, and a count of the timings that it was given for each size and method.
type Watched { finder: Finder, given: Map<(InputSize, MethodIndex), Int> = Map() }

fn Watched.choose(edit self, size: InputSize) -> Choice {
  had = @finder.allowance_left()
  choice = @finder.choose(size)
  expect is_valid(choice.method, size)
  if choice.method != @finder.best(size) { expect had > 0 and not @finder.is_frozen }
  choice
}

// Called after each timing, with the table and the size's method from before it.
fn Watched.check_change(
  edit self,
  method: MethodIndex,
  size: InputSize,
  before: [Stretch],
  loser: MethodIndex,
) {
  if not @finder.is_frozen { @given.increment((size, method)) }
  after = @finder.stretches()
  if after == before { return }

  winner = @finder.best(size)
  expect winner != loser and not @finder.is_frozen
  for side in [winner, loser] {
    expect (@given.get((size, side)) else 0) >= @finder.settings().min_timings
  }

  for stretch in after {
    expect is_valid(stretch.method, stretch.first) and is_valid(stretch.method, stretch.last)
    is_new = not before.any(other => other.first == stretch.first)
    if is_new { expect (stretch.first - size).abs() <= size / 8 + 1 }
  }

  expect after.size <= @finder.settings().max_stretches
}

fn Watched.report(edit self, take choice: Choice, nanos: Nanos) {
  (method, size) = (choice.method, choice.size)
  (before, loser) = (@finder.stretches(), @finder.best(size))
  @finder.report(choice, nanos)
  @check_change(method, size, before, loser)
}

// It isn't counted as a timing, so no boundary may move on the strength of it.
fn Watched.give_up(edit self, take choice: Choice, nanos: Nanos) {
  (is_trial, before, exported) = (choice.is_trial(), @finder.stretches(), @finder.to_json())
  @finder.give_up(choice, nanos)
  expect @finder.stretches() == before
  if not is_trial { expect @finder.to_json() == exported }
}

fn Watched.record(edit self, method: MethodIndex, size: InputSize, nanos: Nanos) {
  if not is_valid(method, size) { return }
  (before, loser) = (@finder.stretches(), @finder.best(size))
  @finder.record(method, size, nanos)
  @check_change(method, size, before, loser)
}

test "no history breaks a rule" (
  steps: List<Step>,
  min_timings: MinTimings,
  allowance: Nanos,
  is_fixed: Bool,
) {
  settings = Settings {
    min_timings,
    max_stretches: 5,
    trial_every: 1,
    initial_allowance: allowance,
    allowance_percent: if is_fixed { 0 } else { 100 },
  }

  var watched = Watched { finder: three_methods(settings) }, running = List<Choice>()
  for step in steps {
    match step {
      :call(place, nanos) => {
        choice = watched.choose(sizes[place])
        watched.report(choice, nanos)
      }
      :start(place) => running.push(watched.choose(sizes[place]))
      :finish(nanos) => if running.pop() is some(choice) { watched.report(choice, nanos) }
      :give_up(nanos) => if running.pop() is some(choice) { watched.give_up(choice, nanos) }
      :record(place, method, nanos) => watched.record(method, sizes[place], nanos)
      :race(place, fastest) => for turn in 0..9 {
        watched.record(turn % 3, sizes[place], if turn % 3 == fastest { 100 } else { 200 })
      }
      :freeze => watched.finder.freeze()
      :thaw => watched.finder.thaw()
      :reload => {
        saved = watched.finder.to_json()
        var fresh = three_methods(settings)
        fresh.restore(saved)
        expect fresh.stretches() == watched.finder.stretches()
        expect restorable(fresh) == restorable(watched.finder)
        fresh.resume(saved)
        expect fresh.to_json() == saved
        watched.finder.restore(saved)
      }
    }
  }
}

shared port Shared = Finder { choose, report, give_up, allowance_left }

test "tasks that share a finder stay within its allowance" {
  var finder =
    two_methods(Settings { trial_every: 1, initial_allowance: 300, allowance_percent: 0 })
  race(edit finder, 60, [1000, 1100])
  with Shared = take finder {
    trials = tasks.map([60, 61, 62, 63], size => {
      var count = 0
      for _ in 0..400 {
        choice = Shared.choose(size)
        if choice.is_trial() { count += 1 }
        _ = tasks.sleep(1ms)
        nanos = if choice.method == large { 1100 } else { 1000 }
        Shared.report(choice, nanos)
      }

      count
    })

    expect trials.sum() == 3
  }
}

test "tasks that give up at the same time are each charged their own time, once" {
  var finder = two_methods(Settings { trial_every: 1, allowance_percent: 0 })
  race(edit finder, 60, [1000, 1100])
  with Shared = take finder {
    lost = tasks.map([60, 61, 62, 63], size => {
      var total = 0
      for _ in 0..400 {
        choice = Shared.choose(size)
        _ = tasks.sleep(1ms)
        if choice.is_trial() {
          total += 20 * size
          Shared.give_up(choice, 20 * size)
        } else {
          Shared.report(choice, 1000)
        }
      }

      total
    })

    expect lost.all(total => total > 0) and Shared.allowance_left() == 10_000_000 - lost.sum()
  }
}
