// A caller that cancels a run, and gives its choice up in place of reporting it.
import crossover { Finder, InputSize, Method, Nanos, Settings }
import ./helpers {
  call_until_trial, cpu_and_gpu, fixed, large, next_deposit, next_trial, race, record_many,
  restorable, run, saved_runs, saved_table, saved_timings, small, trials_offered, unguessed,
}

fn given_up_once(nanos: Nanos) -> Finder {
  var finder = unguessed(fixed)
  choice = call_until_trial(edit finder)
  expect choice.method == small and finder.allowance_left() == 9_999_000
  finder.give_up(choice, nanos)
  finder
}

test "a trial that's given up costs all of its time, in place of its expected overhead" {
  nanos = each(0, 999, 1000, 6_000_000, Int.max_value())
  expect given_up_once(nanos).allowance_left() == 10_000_000 - nanos
}

test "a trial that's given up may overdraw the allowance" {
  var finder = given_up_once(25_000_000)
  expect finder.allowance_left() == -15_000_000
  expect run(edit finder, 1000, [500, 1000], 100_000)[small] == 0
}

test "trials that overlap each get their own deposit back" {
  var finder = unguessed(fixed)
  race(edit finder, 1000, [1300, 1000])
  first = next_trial(edit finder, 1000)
  race(edit finder, 1000, [1100, 1000])
  second = next_trial(edit finder, 1000)
  finder.give_up(first, 5000)
  expect finder.allowance_left() == 10_000_000 - 5000 - 100
  finder.give_up(second, 70)
  expect finder.allowance_left() == 10_000_000 - 5000 - 70
}

test "a frozen finder charges the trial, but learns nothing from it" {
  var finder = unguessed(fixed)
  choice = call_until_trial(edit finder)
  finder.freeze()
  finder.give_up(choice, 6_000_000)
  finder.thaw()
  expect finder.allowance_left() == 4_000_000
  _ = call_until_trial(edit finder, calls: 5000)
  expect finder.allowance_left() == 3_999_000
}

test "giving up a choice that isn't a trial changes nothing, and earns nothing" {
  var finder = unguessed(Settings { allowance_percent: 1 })
  choice = finder.choose(1000)
  expect choice.method == large and not choice.is_trial()
  had = finder.to_json()
  finder.give_up(choice, 5_000_000)
  expect finder.allowance_left() == 10_000_000 and finder.to_json() == had
}

test "the allowance has to cover the time that a method is known to take, there and above" {
  var finder = given_up_once(6_000_000)
  expect finder.allowance_left() == 4_000_000
  expect run(edit finder, 1000, [500, 1000], 100_000)[small] == 0 and "{finder}" == "0+ large"
  expect run(edit finder, 2000, [500, 2000], 100_000)[small] == 0
}

test "the allowance has to cover what a method for large inputs lost by a give-up in another band" {
  var finder = cpu_and_gpu(fixed)
  for size in [100, 200] { record_many(edit finder, small, size, 1000) }
  finder.give_up(next_trial(edit finder, 100), 3_000_000)
  expect next_deposit(edit finder, 200) == 2_999_000
}

// Makes calls of one size, and gives up every trial after this long. Returns what each set aside.
fn give_up_trials(
  edit finder: Finder,
  nanos: Nanos,
  calls: Size,
  size: InputSize = 1000,
  usual: Nanos = 1000,
) -> List<i128> {
  var deposits = List<i128>()
  for _ in 0..calls {
    had = finder.allowance_left()
    choice = finder.choose(size)
    if choice.is_trial() {
      deposits.push(had - finder.allowance_left())
      finder.give_up(choice, nanos)
    } else {
      finder.report(choice, usual)
    }
  }

  deposits
}

test "a hopeless trial is seldom offered again" {
  var finder = unguessed(fixed)
  trials = give_up_trials(edit finder, 20_000, 100_000).size
  expect 1 <= trials <= 20
  expect finder.allowance_left() == 10_000_000 - 20_000 * trials and "{finder}" == "0+ large"
}

test "a hopeless trial is seldom offered again, even if the table's method has become much faster" {
  var finder = unguessed(Settings { ..fixed, initial_allowance: 1_000_000_000 })
  record_many(edit finder, large, 1000, 1_000_000)
  record_many(edit finder, large, 1000, 1000, times: 1000)
  expect 1 <= give_up_trials(edit finder, 20_000, 100_000).size <= 20
}

test "giving up isn't a ban, so the method can still win" {
  var finder = given_up_once(2000)
  _ = run(edit finder, 1000, [500, 1000], 100_000)
  expect "{finder}" == "0-1023 small, 1024+ large"
}

test "giving up early doesn't make a method look faster" {
  var finder = unguessed(fixed), unreported = unguessed(fixed)
  trials = give_up_trials(edit finder, each(0, 500), 100_000).size
  record_many(edit unreported, large, 1000, 1000)
  unreported_trials = trials_offered(unreported, 1000, 100_000)
  expect (trials - unreported_trials).abs() <= 2 and "{finder}" == "0+ large"
  expect next_deposit(edit finder, 1000) == 1000
}

test "giving up early doesn't displace the timings that show a method to be slow" {
  var finder = unguessed(Settings { ..fixed, trial_every: 1 })
  race(edit finder, 1000, [3000, 1000])
  expect give_up_trials(edit finder, 0, 20_000).size > 9
  expect next_deposit(edit finder, 1000) == 2000
}

test "a time that was given up never wins a band, however slow the table's method gets" {
  var finder = unguessed(Settings { ..fixed, min_timings: each(1, 9), trial_every: 1 })
  expect give_up_trials(edit finder, 2000, 10_000).size > 9
  expect give_up_trials(edit finder, 2000, 10_000, usual: 5000).size > 9
  expect "{finder}" == "0+ large"
}

test "a method that mostly drags on doesn't win by the few runs that finish" {
  var finder = unguessed(Settings { ..fixed, trial_every: 1 })
  record_many(edit finder, large, 1000, 1000)
  for _ in 0..20 {
    finder.record(small, 1000, 500)
    record_many(edit finder, large, 1000, 1000, times: 2)
    for _ in 0..2 {
      finder.give_up(next_trial(edit finder, 1000), 1500)
      finder.record(large, 1000, 1000)
    }
  }

  expect "{finder}" == "0+ large"
}

// Times small at 500 and large at 1000 in turn, at size 1000.
fn finish_runs(edit finder: Finder, rounds: Size) { race(edit finder, 1000, [500, 1000], rounds) }

test "a method wins once it has finished a full set of runs since it was last given up on" {
  var finder = given_up_once(2000)
  finish_runs(edit finder, 8)
  finder.give_up(next_trial(edit finder, 1000), each(0, 2000))
  finish_runs(edit finder, 8)
  expect finder.best(1000) == large
  finish_runs(edit finder, 1)
  expect finder.best(1000) == small
}

test "a win elsewhere doesn't spread over a band where it was given up on" {
  var finder = given_up_once(each(0, 2000))
  race(edit finder, 2000, [500, 1000])
  expect "{finder}" == "0-1919 large, 1920-2047 small, 2048+ large"
  finish_runs(edit finder, 9)
  expect "{finder}" == "0-2047 small, 2048+ large"
}

test "a trial whose method got the band while it ran is only charged" {
  var finder = unguessed(fixed)
  choice = call_until_trial(edit finder)
  race(edit finder, 1000, [500, 1000])
  expect finder.best(1000) == small
  had = restorable(finder)
  finder.give_up(choice, 6_000_000)
  expect finder.allowance_left() == 4_000_000 and restorable(finder) == had
}

test "what giving up taught is exported apart from the timings" {
  expect given_up_once(6_000_000)
    .to_json()
    .contains(
      `{"size":960,"method":"small","nanos":[],"pairing":{"unpaired":1,"owed":0},`
        + `"given_up":{"runs":[6000000],"finished_since":0}}`
    )
}

test "both a restore and a resume take what giving up taught" {
  exported = given_up_once(3_000_000).to_json()
  var finder = unguessed(fixed)
  if each(false, true) { finder.resume(exported) } else { finder.restore(exported) }
  expect next_deposit(edit finder, 1000) == 2_999_000
}

test "a finder with another min_timings needs its own full set of finished runs" {
  var exporter = given_up_once(2000)
  finish_runs(edit exporter, 4)
  min_timings = each(3, 4, 5, 12)
  var finder = unguessed(Settings { ..fixed, min_timings })
  finder.restore(exporter.to_json())
  expect finder.to_json().contains("given_up") == (min_timings > 4)
  finish_runs(edit finder, max(min_timings - 5, 0))
  expect finder.best(1000) == large
  finish_runs(edit finder, 1)
  expect finder.best(1000) == small
}

test "a file is refused if it gave up on a method where that's no longer valid" {
  var finder = Finder.new([Method { name: "small", max_size: 500 }, Method { name: "large" }])
  expect finder.restore(given_up_once(2000).to_json()) fails :not_valid_for_size(960)
}

test "a calibration can give a band to a method that was given up on there" {
  var finder = given_up_once(6_000_000)
  result = finder.calibrate(1000, 1000, 1_000_000, (method, _) => [500, 1000][method])
  expect result.ending is :finished and "{finder}" == "0-1023 small, 1024+ large"
}

// Makes calls at which large takes as long as the size, and returns the least that a trial set
// aside. Each trial is given up at 500.
fn least_deposit(edit finder: Finder, size: InputSize) -> i128? {
  give_up_trials(edit finder, 500, 100_000, size, usual: size).min()
}

test "a short give-up doesn't undo a longer one" {
  var finder = given_up_once(4_000_000)
  expect least_deposit(edit finder, 1000) == 3_999_000
}

test "a long give-up counts in full after a short one" {
  var finder = given_up_once(500)
  finder.give_up(call_until_trial(edit finder), 6_000_000)
  expect finder.allowance_left() == 3_999_500
  expect least_deposit(edit finder, 1000) is none
}

test "a short give-up at a nearer size doesn't undo a longer one" {
  var finder = unguessed(fixed)
  running = call_until_trial(edit finder, size: 2000)
  finder.give_up(call_until_trial(edit finder), 1_000_000)
  finder.give_up(running, 500)
  expect finder.allowance_left() == 8_999_500
  expect least_deposit(edit finder, 8000) is none
}

test "short give-ups don't push out a longer one, however many follow" {
  var finder = unguessed(Settings { ..fixed, trial_every: 1, initial_allowance: 1_000_000_000 })
  finder.give_up(call_until_trial(edit finder), 5000)
  expect give_up_trials(edit finder, 0, 10_000).size > 9
  expect next_deposit(edit finder, 1000) == 4000
}

test "one long give-up counts for no more than a finished run would among several timings" {
  var finder = unguessed(fixed)
  race(edit finder, 1000, [1300, 1000])
  finder.give_up(next_trial(edit finder, 1000), 4_000_000)
  expect next_deposit(edit finder, 1000) == 300
}

test "after a give-up, the price falls once most of a set of runs have finished sooner" {
  var finder = unguessed()
  (rounds, deposit) = each((4, 2000), (5, 100))
  race(edit finder, 1000, [3000, 1000])
  finder.give_up(next_trial(edit finder, 1000), 5000)
  race(edit finder, 1000, [1100, 1000], rounds)
  expect next_deposit(edit finder, 1000) == deposit
}

test "a run that would have won the band leaves trials above it no cheaper for being given up" {
  var finder = unguessed(fixed)
  record_many(edit finder, large, 2047, 100_000)
  record_many(edit finder, large, 1000, 1000)
  finish_runs(edit finder, 8)
  var finished = copy finder
  finder.give_up(next_trial(edit finder, 1000), 500)
  finish_runs(edit finished, 1)
  expect finished.best(1000) == small
  expect next_deposit(edit finder, 2047) >= next_deposit(edit finished, 2047)
}

test "in a saved table, a run that's shorter than the timing in its place counts as that timing" {
  var finder = unguessed(fixed)
  timings: List<Nanos> = [1100, 1100, 1100, 1100, 1100, 3000, 3000, 3000, 3000]
  entry = saved_timings(960, "small", timings, saved_runs([0; 9]))
  finder.restore(saved_table([(0, "large")], [entry]))
  record_many(edit finder, large, 1000, 1000)
  finder.give_up(next_trial(edit finder, 1000), 3000)
  expect next_deposit(edit finder, 1000) == 2000
}
