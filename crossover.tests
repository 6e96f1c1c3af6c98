// These tests are here so that they can see inside a finder. The first notices whatever an export
// leaves out. Those of giving up make their own trials, and read the prices of many draws.
import ./tests/helpers { record_many, saved_table, with_names }

// Few sizes, so that steps often meet. The last two share a band, unless a saved table cuts it.
const sizes: List<InputSize> = [10, 11, 1000, 1001]

// A position in `sizes`, or in `ladder` below.
type Place = Int where 0 <= it < 4

type AnyMethod = Int where 0 <= it < 3
type LowMinTimings = Int where 1 <= it <= 3
type Time = Int where 0 <= it <= 3000
type Calls = Int where 1 <= it <= 20
type Steps = List<Step> where it.size <= 30

type Step =
  | calls(Place, [Time; 3], Calls)
  | giving_up_trials(Place, Time, Calls)
  | unreported(Place)
  | record(Place, AnyMethod, Nanos)
  | freeze
  | thaw
  | restore_boundary(Place)
  | pass_through_min_timings(LowMinTimings)
  | restart

// Takes a step, and returns the choices that it made.
fn Finder.take_step(edit self, step: Step) -> List<MethodIndex> {
  var chosen = List<MethodIndex>()
  match step {
    :calls(place, times, count) => for _ in 0..count {
      choice = @choose(sizes[place])
      method = choice.method
      chosen.push(method)
      @report(choice, times[method])
    }
    :giving_up_trials(place, nanos, count) => for _ in 0..count {
      choice = @choose(sizes[place])
      chosen.push(choice.method)
      if choice.is_trial() { @give_up(choice, nanos) } else { @report(choice, 1000) }
    }
    :unreported(place) => chosen.push(@choose(sizes[place]).method)
    :record(place, method, nanos) => @record(method, sizes[place], nanos)
    :freeze => @freeze()
    :thaw => @thaw()
    :restore_boundary(place) => @restore(saved_table([(0, "b"), (sizes[place], "c")]))
    :pass_through_min_timings(min_timings) => {
      var other = Finder.new(@methods(), Settings { min_timings })
      other.resume(@to_json())
      @resume(other.to_json())
    }
    :restart => {}
  }

  chosen
}

// Returns all of the learner but its proof-only field, which can't be compared.
fn Finder.learned(self) -> Learned {
  known = @learner
  given_up = Map.of_pairs(known.given_up.map((place, its) => {
    (place, (its.runs, its.ceilings, its.finished_since, its.hides_shorter))
  }))

  Learned { options: known.settings, bands: known.sizes, kept: known.timings, given_up }
}

data Learned {
  options: Settings,
  bands: SizeTable,
  kept: List<learner.BandTimings>,
  given_up: Map<(Size, MethodIndex), (timings.Timings, List<Nanos>, timings.Tally, Bool)>,
}

test "whatever it has been through, a finder that's restarted is the one that never stopped" (
  steps: Steps,
  min_timings: LowMinTimings,
  initial_allowance: Time,
  allowance_percent: Percent,
) {
  fresh = with_names(["a", "b", "c"], Settings {
    min_timings,
    trial_every: 2,
    initial_allowance,
    allowance_percent,
  })

  var unbroken = copy fresh, restarted = copy fresh
  for step in steps + [:restart] {
    if step is :restart {
      exported = restarted.to_json()
      restarted = copy fresh
      restarted.resume(exported)
    }

    expect restarted.take_step(step) == unbroken.take_step(step)
    expect restarted.allowance == unbroken.allowance and restarted.is_frozen == unbroken.is_frozen
    expect restarted.learned() == unbroken.learned()
    expect restarted.rng.stand_in() == unbroken.rng.stand_in()
  }
}

type Fate = given_up | finished | unreported

// Returns a finder with two methods, and a full set of the holder's timings, of 1000, at each size.
// With one stretch at most, the holder keeps every size whatever the timings.
fn contest_at(contested: [InputSize], rival_is_first: Bool, options: Settings) -> Finder {
  names = if rival_is_first { ["rival", "holder"] } else { ["holder", "rival"] }
  var finder = with_names(names, Settings { ..options, trial_every: 1, max_stretches: 1 })
  finder.restore(saved_table([(0, "holder")]))
  for size in contested { finder.time_holder(size, 1000, options.min_timings) }
  finder
}

fn Finder.time_holder(edit self, size: InputSize, nanos: Nanos, times: Size) {
  record_many(edit self, @best(size), size, nanos, times)
}

// Ends a run of the rival's in a contest.
fn Finder.end_run(edit self, size: InputSize, nanos: Nanos, fate: Fate) {
  holder = @best(size)
  rival = 1 - holder
  match fate {
    :given_up => {
      trial = Trial { rival, holder, usual: 0, expected_overhead: 1 }
      @give_up(Choice { method: rival, size, trial }, nanos)
    }
    :finished => @record(rival, size, nanos)
    :unreported => {}
  }
}

// Returns what each of the same 300 draws sets aside for a trial at a size, or none for no trial.
fn Finder.offers(self, size: InputSize) -> List<Count?> {
  band = @learner.sizes.band_of(size)
  List.filled_by(300, seed => {
    var rng = random.new(u64(seed))
    trials.propose(@learner, band, @allowance, edit rng)?.expected_overhead
  })
}

// Each draw that offers a trial has to offer one otherwise too, at no higher a price.
fn expect_no_cheaper_or_likelier(offers: [Count?], otherwise: [Count?]) {
  for draw, offer in offers {
    if offer is some(price) { expect otherwise[draw] is some(least) and price >= least }
  }
}

// A run of the rival's, and how many of the holder's follow it.
data Lesson { place: Place, nanos: Time, is_given_up: Bool, holders_runs: HoldersRuns }

type HoldersRuns = Int where 0 <= it <= 2
type Lessons = List<Lesson> where it.size <= 40

test "a trial is no cheaper and no likelier than if those that were given up had finished" (
  lessons: Lessons,
  min_timings: LowMinTimings,
  rival_is_first: Bool,
) {
  var finder = contest_at(sizes, rival_is_first, Settings { min_timings })
  var as_if = copy finder
  for Lesson { place, nanos, is_given_up, holders_runs } in lessons {
    size = sizes[place]
    finder.end_run(size, nanos, if is_given_up { :given_up } else { :finished })
    as_if.end_run(size, nanos, :finished)
    finder.time_holder(size, 500 + nanos % 1000, holders_runs)
    as_if.time_holder(size, 500 + nanos % 1000, holders_runs)
  }

  for size in sizes {
    expect_no_cheaper_or_likelier(finder.offers(size), as_if.offers(size))
  }
}

// Each is in a band of its own.
const ladder: List<InputSize> = [10, 11, 13, 100]

// A few times, so that they often tie. The table's method takes 1000.
const run_times: List<Nanos> = [0, 500, 1000, 1500, 2100, 3000, 50_000, 4_000_000]

type RunTime = Int where 0 <= it < 8
data Run { place: Place, time: RunTime, is_given_up: Bool }
type Runs = List<Run> where it.size <= 14

// Before the run at this position, or after the last, a new finder takes the export.
data Restart { at: Size, min_timings: Count, is_resumed: Bool }

// Returns the new finder, once it has enough timings of the table's method.
fn Finder.restarted(self, restart: Restart) -> Finder {
  var finder = Finder.new(@methods(), Settings { ..@settings(), min_timings: restart.min_timings })
  if restart.is_resumed { finder.resume(@to_json()) } else { finder.restore(@to_json()) }
  for size in ladder { finder.time_holder(size, 1000, restart.min_timings) }
  finder
}

// Compares the trials after a history with those after another fate for any one of its give-ups.
fn compare_fates(
  runs: [Run],
  restarts: [Restart],
  min_timings: Count,
  rival_is_first: Bool,
  has_sped_up: Bool,
) {
  options = Settings { min_timings, initial_allowance: Int.max_value() }
  fresh = contest_at(ladder, rival_is_first, options)

  // The first history is as it was drawn. Each other one has another fate for one give-up.
  var changes: List<(Int, Fate)> = [(-1, :given_up)]
  for at, run in runs {
    if run.is_given_up { changes.extend([(at, Fate.finished), (at, Fate.unreported)]) }
  }

  offers = changes.map(((changed, other_fate)) => {
    var finder = copy fresh
    for at in 0..=runs.size {
      for restart in restarts {
        if restart.at == at { finder = finder.restarted(restart) }
      }

      run = runs.get(at) else break
      fate = if run.is_given_up { Fate.given_up } else { Fate.finished }
      size = ladder[run.place]
      finder.end_run(size, run_times[run.time], if at == changed { other_fate } else { fate })
      finder.time_holder(size, 1000, 1)
    }

    ladder.flat_map(size => {
      if has_sped_up { finder.time_holder(size, 100, 30) }
      finder.offers(size)
    })
  })

  for otherwise in offers[1..] { expect_no_cheaper_or_likelier(offers[0], otherwise) }
}

// The min_timings that a history starts with.
type FirstMinTimings = Int where 1 <= it <= 5

test "whatever comes before or after, giving up leaves trials no cheaper and no likelier" (
  runs: Runs,
  min_timings: FirstMinTimings,
  rival_is_first: Bool,
  has_sped_up: Bool,
) {
  compare_fates(runs, [], min_timings, rival_is_first, has_sped_up)
}

type NextMinTimings = Int where 1 <= it <= 7
data Release { runs: List<Run> where it.size <= 7, next_keeps: NextMinTimings, is_resumed: Bool }

test "giving up leaves trials no cheaper and no likelier through restarts with any min_timings" (
  releases: [Release; 3],
  min_timings: FirstMinTimings,
  rival_is_first: Bool,
  has_sped_up: Bool,
) {
  var runs = List<Run>(), restarts = List<Restart>()
  for release in releases {
    // Most are in one band, so that they often push each other out.
    for run in release.runs { runs.push(Run { ..run, place: 1 + run.place / 3 }) }
    restarts.push(Restart {
      at: runs.size,
      min_timings: release.next_keeps,
      is_resumed: release.is_resumed,
    })

    compare_fates(runs, restarts, min_timings, rival_is_first, has_sped_up)
  }
}
