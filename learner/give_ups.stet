// Keeps a GivenUp for each method and band that has one, from the first give-up until enough runs
// have finished. giving_up.stet explains what's in it, and what that means for trials.
part of learner

// Takes in that a rival takes at least this long. It moves nothing. A trial's method may have got
// the band while it ran, and a holder's run that's given up teaches nothing.
pub fn Learner.give_up(edit self, band: Size, method: MethodIndex, nanos: Nanos) {
  proved require @sizes.has(band, method) and @sizes.is_valid_in(band, method)
  claim @has_same_timings(old self)
  claim if method == (old self).holder(band) {
    identical(self, old self)
  } else {
    @took_given_up(old self, band, method, nanos)
  }

  if method == @holder(band) { return }
  enough = @settings.min_timings
  if not @given_up.has((band, method)) {
    finished = @timings[band].by_method[method]
    @given_up[(band, method)] =
      GivenUp.new(finished, finished.recent, 0, hides_shorter: false, enough)
  }

  @given_up[(band, method)].add_given_up(nanos, enough)

  // It's weighed against the holder's timings, so those have to keep up with it.
  @timings[band].standings[method].pairing.add_waiting(enough)
}

// Adds a finished run to those that were given up, and forgets them once it has displaced the last.
fn Learner.count_finished(edit self, band: Size, method: MethodIndex, nanos: Nanos) {
  proved require @sizes.has(band, method) and @is_timed(band, method)
  claim identical(self, Learner { ..old self, given_up: @given_up })
  claim @counted_finished(old self, band, method, nanos)

  enough = @settings.min_timings
  edit given_up = @given_up.get((band, method)) else return
  if given_up.finished_since < enough - 1 {
    given_up.add_finished(nanos, @timings[band].by_method[method].recent, enough)
  } else {
    @given_up.swap_remove((band, method))
  }
}

// Puts back a method's runs in a band where it was given up on. Its timings are loaded first.
pub fn Learner.load_given_up(edit self, band: Size, method: MethodIndex, loaded: LoadedGivenUp) {
  proved require @sizes.has(band, method) and @sizes.is_valid_in(band, method)
  proved require loaded.runs.size >= @kept(band, method).size
  claim identical(self, Learner { ..old self, given_up: @given_up })

  timings = @timings[band].by_method[method].recent
  given_up = GivenUp.restored(loaded, timings, @settings.min_timings) else return
  @given_up[(band, method)] = given_up
}

pub fn Learner.was_given_up(self, band: Size, method: MethodIndex) -> Bool {
  not @given_up.is_empty() and @given_up.has((band, method))
}

// It's inline because a search asks it of every band.
pub inline fn Learner.worst(self, band: Size, method: MethodIndex) -> Worst {
  proved require @sizes.has(band, method)
  spec timings = @timings[band].by_method[method]
  spec median = if timings.count() > 0 { timings.median() } else { -1 }

  // Giving up never makes a method look faster than its timings do.
  claim (result.lone else -1) >= if timings.count() == 1 { median } else { -1 }
  claim (result.of_several else -1) >= if timings.count() > 1 { median } else { -1 }
  claim if not @given_up.has((band, method)) {
    (result.median() else -1) == median
      and (result.lone is not none) == (timings.count() == 1)
      and (result.of_several is not none) == (timings.count() > 1)
  }

  // Nor does it look faster than if every run had finished, or than the runs that are kept do.
  claim result.covers(@if_finished(band, method))
  claim if @given_up.get((band, method)) is some(given_up) { result.covers(given_up.runs.recent) }

  // If none has finished, it's taken to be as slow as the longest that was given up.
  claim if timings.count() == 0 and @given_up.get((band, method)) is some(given_up) {
    given_up.runs.count() == 0 or result.lone == given_up.runs.ranked(given_up.runs.count() - 1)
  }

  var worst = Worst.of(@timings[band].by_method[method])
  if @was_given_up(band, method) {
    worst.allow_for(@given_up[(band, method)], @settings.min_timings)
  }

  worst
}

// The claims are written in these terms.

// Returns the timings that a method would have in a band, if each run that was given up had
// finished.
pub spec fn Learner.if_finished(self, band: Size, method: MethodIndex) -> [Nanos] {
  if @given_up.get((band, method)) is some(known) { known.if_finished } else { @kept(band, method) }
}

// Whether the settings, the table and every method's timings are the earlier ones.
pub spec fn Learner.has_same_timings(self, before: Learner) -> Bool {
  @settings == before.settings
    and identical(@sizes, before.sizes)
    and every band in 0..@timings.size {
      identical(@timings[band].by_method, before.timings[band].by_method)
    }
}

// Whether a method's runs in a band took this time as a lower bound, and none has finished since.
pub spec fn Learner.took_given_up(
  self,
  before: Learner,
  band: Size,
  method: MethodIndex,
  nanos: Nanos,
) -> Bool {
  if not before.sizes.has(band, method) { return false }
  now = @given_up.get((band, method)) else return false
  had = if before.given_up.get((band, method)) is some(was) {
    was.runs.recent
  } else {
    before.kept(band, method)
  }

  took_lower_bound(had, now.runs.recent, nanos, before.settings.min_timings)
    and now.if_finished
      == with_latest(before.if_finished(band, method), nanos, before.settings.min_timings)
    and now.finished_since == 0
    and @keeps_other_given_up(before, band, method)
}

// Whether a finished run was counted once toward the full set that clears a method in a band.
pub spec fn Learner.counted_finished(
  self,
  before: Learner,
  band: Size,
  method: MethodIndex,
  nanos: Nanos,
) -> Bool {
  was = before.given_up.get((band, method)) else return identical(@given_up, before.given_up)
  (had, enough) = (was.runs.recent, before.settings.min_timings)
  @keeps_other_given_up(before, band, method) and match @given_up.get((band, method)) {
    some(now) => now.finished_since == was.finished_since + 1
      and now.finished_since < enough
      and now.runs.recent == with_latest(had, nanos, enough)
      and now.if_finished == with_latest(was.if_finished, nanos, enough)
    none => was.finished_since + 1 >= enough
  }
}

spec fn Learner.keeps_other_given_up(self, before: Learner, band: Size, method: Size) -> Bool {
  every other: (Size, MethodIndex) {
    other == (band, method) or identical(@given_up.get(other), before.given_up.get(other))
  }
}
