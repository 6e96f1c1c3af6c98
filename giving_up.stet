// What's known of a method in a band where it was given up on, and the worst that this could mean.
//
// A run that was given up took at least that long. That's no timing, so it never helps to win a
// band. But it mustn't leave the method's trials cheaper or likelier than either of two other fates
// would: finishing at that moment, or going unreported. `Worst` bounds the median under every mix
// of those fates, and `GivenUp` keeps three things to work it out from:
//
// - `runs` are the times that could be among the timings, so they say how high the median could be.
// - `ceilings` stand for the runs that did finish. No fate leaves those out, so they hold it down.
// - `hides_shorter` says that `runs` may lack a shorter one that matters.
//
// While min_timings stays as it is, the ceilings are just the timings, and hides_shorter has no
// effect. They matter once an export is restored with a higher one. Say that min_timings is 1, and
// a method is timed at 1100, given up at 1500, and given up at 5000. Its runs are then [5000].
//
// - Had the last run finished, it would have pushed the 1100 out. Under a min_timings of 9 there's
//   room for both, and the 1100 would hold the median down. So its ceiling becomes 5000.
// - The 1500 has left no trace. If the holder takes 1000, a forecast takes a lone 5000 for an
//   interruption, but would have believed a lone 1500. So hides_shorter has it allow for that.
part proofs/giving_up

import ./timings { Count, Nanos, Tally, Timings, median_of, with_latest }

// It's kept until the method has finished a full set of runs in the band since its last give-up.
pub type GivenUp {
  // Its latest runs, finished or not. None is shorter than the timing that's as far from the end.
  pub readonly runs: Timings,
  // One for each of its timings, with the shortest first. It's the timing itself, or else the run
  // that would have pushed that out under a lower min_timings.
  pub readonly ceilings: List<Nanos>,
  pub readonly finished_since: Tally,
  // Whether min_timings has been 1, so that the longest run left no trace of any shorter ones.
  pub readonly hides_shorter: Bool,
  // What its timings would be if each run that was given up had finished at that moment. After a
  // restore, that starts from the saved runs.
  pub readonly if_finished: ProofOnly<List<Nanos>>,
}
  claim outlasts(@runs.recent, @if_finished)
  claim @ceilings.is_sorted()

pub fn GivenUp.new(
  take runs: Timings,
  timings: [Nanos],
  finished_since: Tally,
  hides_shorter: Bool,
  enough: Count,
) -> GivenUp {
  proved require timings.size <= runs.count() <= enough
  claim result.suits(enough) and result.ceilings.size == timings.size
  claim result.runs.recent == runs.recent and result.if_finished == runs.recent
  claim result.finished_since == finished_since

  // A set that isn't full has every timing in it, unless it was full under a lower min_timings. So
  // only then does a run take a timing's place.
  var ceilings = timings.sorted()
  if runs.count() < enough {
    ceilings = List.filled_by(timings.size, rank => max(ceilings[rank], runs.ranked(rank)))
    proof no_shorter_by_rank(ceilings, runs.recent)
  }

  GivenUp {
    runs,
    ceilings,
    finished_since,
    hides_shorter: hides_shorter or enough == 1,
    if_finished: proof_only(runs.recent),
  }
}

// What an export has of a GivenUp. The exporter may have had another min_timings.
pub data LoadedGivenUp {
  runs: List<Nanos>,
  ceilings: List<Nanos>,
  finished_since: Tally,
  hides_shorter: Bool,
}

// Fits an export's runs to this min_timings. Returns none if enough have finished since.
pub fn GivenUp.restored(loaded: LoadedGivenUp, timings: [Nanos], enough: Count) -> GivenUp? {
  proved require timings.size <= min(loaded.runs.size, enough)
  claim if result is some(given_up) {
    given_up.suits(enough) and given_up.ceilings.size == timings.size
  }

  if loaded.finished_since >= enough { return none }
  var runs = Timings.none_yet()
  runs.add_all(loaded.runs, enough)

  // If the timings have overflowed, they're their own ceilings again.
  ceilings = if loaded.ceilings.size == timings.size { loaded.ceilings[..] } else { timings }
  GivenUp.new(runs, ceilings, loaded.finished_since, loaded.hides_shorter, enough)
}

pub fn GivenUp.add_given_up(edit self, nanos: Nanos, enough: Count) {
  proved require @suits(enough)
  claim @suits(enough) and @ceilings == old @ceilings
  claim took_lower_bound(old @runs.recent, @runs.recent, nanos, enough) and @finished_since == 0
  claim @if_finished == with_latest(old @if_finished, nanos, enough)

  add_lower_bound(edit @runs, nanos, enough)
  proof counts_with_room(old @runs.recent, @runs.recent, nanos, enough)
  proof outlasts_with_lower_bound(old @runs.recent, @runs.recent, @if_finished, nanos, enough)
  @if_finished = proof_only(with_latest(@if_finished, nanos, enough))
  @finished_since = 0
}

// The timings already have this run. Once they overflow, they're their own ceilings again.
pub fn GivenUp.add_finished(edit self, nanos: Nanos, timings: [Nanos], enough: Count) {
  proved require @suits(enough) and @finished_since < enough and timings.size <= enough
  claim @suits(enough) and @finished_since == old @finished_since + 1
  claim @runs.recent == with_latest(old @runs.recent, nanos, enough)
  claim @if_finished == with_latest(old @if_finished, nanos, enough)

  proof outlasts_with_latest(@runs.recent, @if_finished, nanos, enough)
  @if_finished = proof_only(with_latest(@if_finished, nanos, enough))
  @runs.add(nanos, enough)
  @finished_since += 1
  if @ceilings.size < enough {
    @ceilings.insert(@ceilings.partition_point(other => other < nanos), nanos)
  } else {
    @ceilings = timings.sorted()
  }
}

// Adds a time that mustn't push out a longer one, since the run might have gone unreported. It
// takes the place of the latest that's shorter, which does the same in turn, and only the shortest
// can be forgotten. So adding 4 to the full set [3, 1, 9, 2, 7] gives [3, 2, 9, 4, 7].
fn add_lower_bound(edit runs: Timings, nanos: Nanos, limit: Count) {
  proved require runs.recent.size <= limit
  claim took_lower_bound(old runs.recent, runs.recent, nanos, limit)

  var times = copy runs.recent, shortest: Nanos = nanos
  for at in reverse 0..times.size {
    invariant times.size == runs.recent.size and shortest == shortest_of(runs.recent, at, nanos)
    invariant every i in 0..times.size {
      had = runs.recent[i]
      times[i] == if i < at { had } else { max(had, shortest_of(runs.recent, i + 1, nanos)) }
    }

    if times[at] < shortest { swap(edit times[at], edit shortest) }
  }

  runs = Timings.none_yet()
  runs.add(shortest, limit)
  runs.add_all(times, limit)
}

// The worst that a method's runs in a band could show, if each that was given up had either
// finished at that moment or gone unreported. With none given up, it's just the median.
pub data Worst {
  // The longest that its only timing could be, if it could have just one.
  lone: Nanos?,
  // The highest that its median could be, if it could have several.
  of_several: Nanos?,
  // Whether its only timing could also be any time that's shorter than `lone`.
  hides_shorter: Bool = false,
}

// Returns what the timings show, as they do if every run that was given up went unreported.
pub inline fn Worst.of(timings: Timings) -> Worst {
  Worst {
    lone: if timings.count() == 1 { timings.median() } else { none },
    of_several: if timings.count() > 1 { timings.median() } else { none },
  }
}

pub fn Worst.median(self) -> Nanos? {
  if @lone is some(lone) { max(lone, @of_several else 0) } else { @of_several }
}

// Takes in the other fates of the runs that were given up.
//
// A median is highest if the longest of those finished, and the rest went unreported. So this tries
// each of the longest runs as the median, in a set that has `longer` runs above it and as many
// below. The timings have to be in that set too. If more than `longer` of them are below the run,
// then the median is only the timing of that rank, which is `ceilings[longer]`. There's no such cap
// once the long runs fill half of a full set, since they could have pushed those timings out.
//
// Say that a method was timed at 1100 and 1200, and given up at 500, 2000, 5000 and 9000:
//
//   longer   run    ceiling   median   of the set
//   0        9000   1100      none     (with two timings, it can't have just one)
//   1        5000   1200      1200     1100, 1200, 9000
//   2        2000   none      2000     1100, 1200, 2000, 5000, 9000
//
// The shorter runs give less, so the worst is 2000. That's above both the 1100 of the timings
// alone, and the 1200 of all six runs.
pub fn Worst.allow_for(edit self, given_up: GivenUp, enough: Count) {
  proved require given_up.suits(enough)
  spec all = given_up.runs
  spec is_untimed = given_up.ceilings.size == 0 and old @lone is none
  claim @is_as_bad_as(old self)
  claim if is_untimed and all.count() > 0 { @lone == all.ranked(all.count() - 1) }
  claim @is_within(old self, all)
  claim @covers(all.recent) and @covers(given_up.if_finished)

  runs = given_up.runs
  ceilings = given_up.ceilings
  spec middle = runs.count() / 2
  prove if middle < min(ceilings.size, enough / 2) { ceilings[middle] >= runs.median() } by {
    ranks_no_shorter(ceilings, runs.recent, middle)
  }

  for longer in 0..min(runs.count(), enough / 2 + 1) {
    invariant longer <= middle or @covers(runs.recent)
    invariant if is_untimed {
      @lone == if longer > 0 { runs.ranked(runs.count() - 1) } else { none }
    }

    run = runs.ranked(runs.count() - 1 - longer)
    is_capped = longer < min(ceilings.size, enough / 2)
    median = if is_capped { min(run, ceilings[longer]) } else { run }
    if longer > 0 {
      @of_several = max(median, @of_several else 0)
    } else if ceilings.size <= 1 {
      @lone = max(median, @lone else 0)
    }
  }

  @hides_shorter = given_up.hides_shorter
  proof has_no_lower_median(runs.recent, given_up.if_finished)
}

// The claims are written in these terms.

// Until the runs are a full set, no ceiling is below the run of its rank. So none caps their
// median.
pub spec fn GivenUp.suits(self, enough: Count) -> Bool {
  @ceilings.size <= @runs.recent.size <= enough
    and (@runs.recent.size == enough or is_no_shorter(@ceilings, @runs.recent))
}

// Whether each time is replaced by the shortest of the later ones and a new one, if it's below
// that. If there's room, the shortest of them all becomes the oldest.
pub spec fn took_lower_bound(before: [Nanos], after: [Nanos], nanos: Nanos, limit: Count) -> Bool {
  added = Int(before.size < limit)
  after.size == before.size + added
    and (added == 0 or after[0] == shortest_of(before, 0, nanos))
    and every at in 0..before.size {
      after[at + added] == max(before[at], shortest_of(before, at + 1, nanos))
    }
}

spec fn shortest_of(times: [Nanos], from: Int, nanos: Nanos) -> Nanos {
  decreases times.size - from

  if from < 0 or from >= times.size {
    nanos
  } else {
    min(times[from], shortest_of(times, from + 1, nanos))
  }
}

// Whether it's at least as bad as these timings would show.
pub spec fn Worst.covers(self, times: [Nanos]) -> Bool {
  if times.size == 0 { return true }
  median = median_of(times)
  if times.size == 1 { (@lone else -1) >= median } else { (@of_several else -1) >= median }
}

spec fn Worst.is_as_bad_as(self, other: Worst) -> Bool {
  (@lone else -1) >= (other.lone else -1) and (@of_several else -1) >= (other.of_several else -1)
}

// Whether each time is an earlier one, or else is no longer than the longest of some runs.
spec fn Worst.is_within(self, before: Worst, runs: Timings) -> Bool {
  longest = if runs.count() > 0 { runs.ranked(runs.count() - 1) } else { -1 }
  (@lone else -1) <= max(before.lone else -1, longest)
    and (@of_several else -1) <= max(before.of_several else -1, longest)
}
