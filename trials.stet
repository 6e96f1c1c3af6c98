// Decides when to run a rival in place of a band's holder. A *forecast* says what to expect of the
// rival. That sets its *chance* of a trial, and the trial's *price*.
//
// A run that was given up took at least that long, so it can only count against a rival. Each band
// is read at its worst, and a search for the nearest band goes on past one that might not count.
import random { Rng }
import ./allowance { Allowance }
import ./learner { Learner }
import ./methods { MethodIndex }
import ./timings { Count, Nanos, median_of }
import ./trials/chance { chance_of }
import ./trials/forecast { expected_range, forecast_for, is_for_larger }
import ./trials/price { covers_nearest_loss, covers_quadratic_growth, price_of }

// A rival isn't tried while this many of its timings are waiting for the holder's. A longer run of
// trials could catch a quiet moment that none of the holder's timings are from.
const max_unpaired = 2

pub data Trial {
  rival: MethodIndex,
  holder: MethodIndex,
  // The holder's pace. Whatever the trial takes beyond that is its overhead.
  usual: Nanos,
  // This is never 0, so that no trial is free once the allowance is gone.
  expected_overhead: Count,
}

// Most calls get no trial. The others consider each rival, starting from a random one. It's
// inline because it's on every call's path, and nearly always returns at once.
pub inline fn propose(learner: Learner, band: Size, allowance: Allowance, edit rng: Rng) -> Trial? {
  proved require band < learner.sizes.bands.size
  claim if result is some(trial) {
    trial.rival < learner.sizes.methods.size
      and trial.holder == learner.holder(band)
      and trial.rival != trial.holder
      and learner.sizes.is_valid_in(band, trial.rival)
      and is_fairly_priced(trial, learner, band)
  }

  if rng.below(learner.settings.trial_every) != 0 { return none }
  holder = learner.holder(band)
  if not learner.has_enough(band, holder) { return none }

  usual = learner.timings[band].by_method[holder].pace
  count = learner.sizes.methods.size
  start = rng.below(count)
  for offset in 0..count {
    rival = (start + offset) % count
    if rival == holder or not learner.sizes.is_valid_in(band, rival) { continue }
    if learner.timings[band].standings[rival].pairing.unpaired >= max_unpaired { continue }

    forecast = forecast_for(learner, band, rival, usual) else continue
    if not rng.chance(chance_of(learner, band, usual, forecast)) { continue }

    expected_overhead = price_of(learner, band, rival, usual, forecast, allowance) else continue
    return Trial { rival, holder, usual, expected_overhead }
  }

  none
}

// The claims are written in these terms.

// Whether a trial's usual time and expected overhead follow from the timings.
pub spec fn is_fairly_priced(trial: Trial, learner: Learner, band: Size) -> Bool {
  if not learner.sizes.has(band, trial.rival) { return false }
  held = learner.timings[band].by_method[learner.sizes.bands[band].method]
  if held.count() < learner.settings.min_timings or trial.usual != held.pace { return false }
  if not covers_median(trial, learner.if_finished(band, trial.rival), held.median()) {
    return false
  }

  (shortest, longest) = expected_range(learner, band, trial.rival, trial.usual)
  (least, most) = (max(shortest - trial.usual, 1), max(longest - trial.usual, 1))
  if learner.is_timed(band, trial.rival) { return least <= trial.expected_overhead <= most }
  if not is_for_larger(learner, band, trial.rival) {
    return trial.expected_overhead >= least
      and covers_quadratic_growth(trial.expected_overhead, learner, band, trial.rival)
  }

  // An untimed method for large inputs may lose the usual time, or what it lost nearby.
  trial.expected_overhead >= max(least, trial.usual)
    and covers_nearest_loss(
      trial.expected_overhead,
      max(most, trial.usual),
      learner,
      band,
      trial.rival,
    )
}

// Whether a trial sets aside what the median of these times is behind by. If the holder has sped up
// from its own median, one of several is scaled down with it.
spec fn covers_median(trial: Trial, times: [Nanos], held: Nanos) -> Bool {
  if times.size == 0 { return true }
  median = median_of(times)
  expected = if times.size > 1 and trial.usual < held {
    median * trial.usual / held
  } else {
    median
  }

  trial.expected_overhead >= expected - trial.usual
}
