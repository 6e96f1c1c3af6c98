// Keeps timings by band, and decides when a band changes method.
//
// A band's *holder* is the method that the table has for it. The other valid methods are its
// *rivals*. A method has *enough* timings in a band, or a *full set*, once it has min_timings.
part learner/pairing, learner/challenges, learner/trailing, learner/moves, learner/give_ups

import ./giving_up { GivenUp, LoadedGivenUp, Worst, took_lower_bound }
import ./methods { MethodIndex, suits_smaller }
import ./settings { Percent, Settings }
import ./size_table { Band, Move, SizeTable, has_valid_method, is_boundary }
import ./timings { Count, Nanos, Tally, Timings, is_lead, latest, with_latest }

// How one method stands against a band's holder, beyond what their timings show.
pub data Standing {
  pairing: Pairing = Pairing {},
  // The holder whose pace its latest trial beat, until later calls have checked that.
  challenged: MethodIndex? = none,
  // The holder that it has been seen to be behind. Load can hide that from their medians.
  trailed: MethodIndex? = none,
}

pub spec fn Standing.is_among(self, method_count: Size) -> Bool {
  every holder in [@pairing.led, @challenged, @trailed] {
    if holder is some(method) { method < method_count }
  }
}

// Where a timing comes from, and what was so when it was chosen.
pub type Source =
  | recorded
  // The holder, and its pace.
  | trial(MethodIndex, Nanos)
  // The rival that was challenging the holder.
  | call(MethodIndex?)

pub type BandTimings {
  pub readonly by_method: List<Timings>,
  pub readonly standings: List<Standing>,
}
  claim @standings.size == @by_method.size
  claim every standing in @standings { standing.is_among(@by_method.size) }

pub type Learner {
  pub readonly settings: Settings,
  pub readonly sizes: SizeTable,
  pub readonly timings: List<BandTimings>,
  // By band and method.
  pub readonly given_up: Map<(Size, MethodIndex), GivenUp>,
}
  claim @timings.size == @sizes.bands.size
  claim every band in @timings { band.by_method.size == @sizes.methods.size }
  claim every band in @timings {
    every standing in band.standings { standing.pairing.unpaired <= @settings.min_timings }
  }
  claim every band in @timings {
    every kept in band.by_method { kept.recent.size <= @settings.min_timings }
  }
  claim every _, known in @given_up { known.suits(@settings.min_timings) }
  claim every place, known in @given_up {
    known.ceilings.size == 0 or @kept(place.0, place.1).size > 0
  }
  // A timing of a method where it isn't valid would be exported, and then refused by a restore.
  claim every band in 0..@timings.size {
    every method in 0..@sizes.methods.size {
      @timings[band].by_method[method].recent.size == 0
        or has_valid_method(Band { ..@sizes.bands[band], method }, @sizes.methods)
    }
  }
  // So would a run that was given up there.
  claim every band in 0..@timings.size {
    every method in 0..@sizes.methods.size {
      not @given_up.has((band, method))
        or has_valid_method(Band { ..@sizes.bands[band], method }, @sizes.methods)
    }
  }

pub fn Learner.new(take sizes: SizeTable, settings: Settings) -> Learner {
  claim result.sizes.methods == sizes.methods and result.settings == settings
  claim result.sizes.bands == sizes.bands and result.is_untimed()

  untimed = BandTimings {
    by_method: List.filled(sizes.methods.size, Timings.none_yet()),
    standings: List.filled(sizes.methods.size, Standing {}),
  }

  timings = List.filled(sizes.bands.size, untimed)
  Learner { settings, sizes, timings, given_up: Map() }
}

pub fn Learner.holder(self, band: Size) -> MethodIndex {
  proved require band < @sizes.bands.size
  claim result == @sizes.bands[band].method and result < @sizes.methods.size

  @sizes.bands[band].method
}

pub fn Learner.has_enough(self, band: Size, method: MethodIndex) -> Bool {
  proved require @sizes.has(band, method)

  @timings[band].by_method[method].count() >= @settings.min_timings
}

pub fn Learner.is_timed(self, band: Size, method: MethodIndex) -> Bool {
  proved require @sizes.has(band, method)

  @timings[band].by_method[method].count() > 0
}

// Puts back saved timings. It moves nothing, so that the table is just as it was saved.
pub fn Learner.load(
  edit self,
  band: Size,
  method: MethodIndex,
  saved: [Nanos],
  pace: Nanos?,
  standing: Standing,
) {
  proved require @sizes.has(band, method) and @sizes.is_valid_in(band, method)
  proved require standing.is_among(@sizes.methods.size)
  claim @settings == old @settings and identical(@sizes, old @sizes)
  claim every at in 0..@timings.size {
    every other in 0..@sizes.methods.size {
      had = (old self).kept(at, other)
      @kept(at, other)
        == if at == band and other == method {
          latest(had + saved, @settings.min_timings)
        } else {
          had
        }
    }
  }

  enough = @settings.min_timings
  @timings[band].by_method[method].add_all(saved, enough)
  if pace is some(nanos) { @timings[band].by_method[method].resume_pace(nanos) }
  @timings[band].standings[method] = Standing {
    ..standing,
    pairing: standing.pairing.cut_to(enough),
  }
}

// Takes in one timing, and hands its band to a rival if the timings now show that it's faster.
// It's inline because it's on every call's path.
pub inline fn Learner.learn(
  edit self,
  band: Size,
  method: MethodIndex,
  nanos: Nanos,
  source: Source,
) {
  proved require @sizes.has(band, method) and @sizes.is_valid_in(band, method)
  claim @settings == old @settings and @sizes.methods == old @sizes.methods
  claim @sizes.stretch_count <= max(old @sizes.stretch_count, @settings.max_stretches)
  claim @sizes.bands == old @sizes.bands or @moved_on_evidence(old @sizes.bands, band)
  claim @took_timing(old self, band, method, nanos)
  claim @counted_finished(old self, band, method, nanos)
    or (method == (old self).holder(band) and identical(@given_up, old @given_up))
  claim source is :recorded or @was_checked(old self, band, nanos, source)

  is_kept = @keep_timing(band, method, nanos)
  if is_kept and not @given_up.is_empty() { @count_finished(band, method, nanos) }

  // Nearly every call ends here.
  if source is :call(none) { return }
  @judge(band, method, nanos, source, is_kept)
}

// Updates a method's standing after a timing, and moves the table if that completes a win.
fn Learner.judge(
  edit self,
  band: Size,
  method: MethodIndex,
  nanos: Nanos,
  source: Source,
  is_kept: Bool,
) {
  proved require @sizes.has(band, method)
  claim @sizes.stretch_count <= max(old @sizes.stretch_count, @settings.max_stretches)
  claim @sizes.bands == old @sizes.bands or @moved_on_evidence(old @sizes.bands, band)
  claim source is :recorded or @was_checked(old self, band, nanos, source)

  holder = @holder(band)
  match source {
    :recorded => {
      @timings[band].note_recorded(method, holder, nanos, @settings.margin_percent)
      if is_kept and @winning_rival(band) is some(winner) { @hand_over(band, winner) }
    }
    :trial(tried_against, usual) =>
      @timings[band].note_trial(method, holder, nanos, tried_against, usual)
    :call(challenger) => if challenger is some(rival)
        and @timings[band].check_challenge(rival, method, holder, nanos) {
      @timings[band].stop_trailing(rival)
      if @winning_rival(band) == rival { @hand_over(band, rival) }
    }
  }
}

// The claims are written in these terms.

// Returns a method's timings in a band, with the oldest first.
pub spec fn Learner.kept(self, band: Int, method: Int) -> [Nanos] {
  if 0 <= band < @timings.size and 0 <= method < @timings[band].by_method.size {
    @timings[band].by_method[method].recent
  } else {
    []
  }
}

pub spec fn Learner.is_untimed(self) -> Bool {
  @given_up.is_empty() and every band in @timings {
    (every standing in band.standings { standing == Standing {} })
      and every timings in band.by_method { timings.recent.size == 0 }
  }
}
