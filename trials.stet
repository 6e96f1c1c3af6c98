// Decides when to run a rival in place of a band's holder.
import random { Rng }
import ./allowance { Allowance }
import ./learner { Direction, Learner, Runs }
import ./methods { InputSize, MethodIndex, suits_smaller }
import ./timings { Count, Nanos, is_lead }

// A band is near a boundary if it's among the first few in use beside it, and isn't too many bands
// away in all. 24 bands are a factor of about eight in size.
const near_bands_in_use = 3
const near_bands = 24

// How many times rarer trials are away from every boundary.
const far_rarity = 32

// A rival isn't tried while this many of its timings are waiting for the holder's. A longer run of
// trials could catch a quiet moment that none of the holder's timings are from.
const max_unpaired = 2

pub data Trial {
  rival: MethodIndex,
  // The holder's pace. Whatever the trial takes beyond that is its overhead.
  usual: Nanos,
  // This is never 0, so that no trial is free once the allowance is gone.
  expected_overhead: Count,
}

// What to expect of a rival in one band.
data Forecast {
  nanos: Nanos,
  // It looks faster, or nothing yet says that it's slower. Such a rival is tried even away from the
  // boundaries, which is how a crossover that nobody guessed is found.
  is_hopeful: Bool,
}

fn Forecast.or_worse(self, other: Forecast) -> Forecast {
  Forecast { nanos: max(@nanos, other.nanos), is_hopeful: @is_hopeful and other.is_hopeful }
}

// Most calls get no trial. The others consider each rival, starting from a random one. It's
// inline because it's on every call's path, and nearly always returns at once.
pub inline fn propose(learner: Learner, band: Size, allowance: Allowance, edit rng: Rng) -> Trial? {
  proved require band < learner.sizes.bands.size
  claim if result is some(trial) {
    trial.rival < learner.sizes.methods.size
      and trial.rival != learner.holder(band)
      and learner.sizes.is_valid_in(band, trial.rival)
      and is_fairly_priced(trial, learner, band)
  }

  if rng.below(learner.settings.trial_every) != 0 { return none }
  holder = learner.holder(band)
  if not learner.has_enough(band, holder) { return none }

  usual = learner.timings[band].by_method[holder].pace
  count = learner.sizes.methods.size
  start = rng.below(count)
  for offset in 0..count {
    rival = (start + offset) % count
    if rival == holder or not learner.sizes.is_valid_in(band, rival) { continue }
    if learner.timings[band].pairings[rival].unpaired >= max_unpaired { continue }

    // A run that was given up took at least that long, so it can only count against a rival. The
    // trial has to be worth it both with such runs and without them.
    has_given_up = not learner.given_up.is_empty()
    finished = forecast_for(learner, :finished, band, rival, usual) else continue
    var all = finished
    if has_given_up {
      all = forecast_for(learner, :all, band, rival, usual) else continue
    }

    if not rng.chance(chance_of(learner, band, usual, finished.or_worse(all))) { continue }

    var expected_overhead =
      price_of(learner, :finished, band, rival, finished, allowance) else continue
    if has_given_up {
      price = price_of(learner, :all, band, rival, all, allowance) else continue
      expected_overhead = max(expected_overhead, price)
    }

    return Trial { rival, usual, expected_overhead }
  }

  none
}

// Returns a trial's expected overhead, or none if the allowance won't cover that. The forecast may
// discount a rival's only timing, and the worst that its timings in other bands allow, but the
// allowance has to cover them.
fn price_of(
  learner: Learner,
  runs: Runs,
  band: Size,
  rival: MethodIndex,
  forecast: Forecast,
  allowance: Allowance,
) -> Count? {
  proved require learner.sizes.has(band, rival)

  holder = learner.holder(band)
  timings = learner.times_of(runs, band, rival)
  expected = if timings.count() == 1 { timings.median() } else { forecast.nanos }
  var price = max(expected - learner.timings[band].by_method[holder].pace, 1)

  // A search can visit every band, and would be repeated for good once the allowance is spent.
  if timings.count() == 0 and allowance.covers(price) {
    at_worst = if suits_smaller(learner.sizes.methods, holder, rival) {
      nearest_loss(learner, runs, band, rival)
    } else {
      try quadratic_time(learner, runs, band, rival)
    }

    price = max(price, at_worst)
  }

  if allowance.covers(price) { price } else { none }
}

// Returns what a rival takes if its time grows quadratically from the nearest smaller band where it
// was timed. That's 0 if there's no such band, and none if it's too long to count. The holder's
// timings play no part, since there may be few of them, or they may be mostly a setup.
fn quadratic_time(learner: Learner, runs: Runs, band: Size, rival: MethodIndex) -> Nanos? {
  proved require learner.sizes.has(band, rival)

  for other in reverse 0..band {
    tried = learner.times_of(runs, other, rival)
    if tried.count() == 0 { continue }
    return squared_up(
      tried.median(),
      learner.sizes.bands[other].first,
      learner.sizes.bands[band].last,
    )
  }

  0
}

// A clock rounds down, so a time of 0 still grows.
fn squared_up(nanos: Nanos, from: InputSize, to: InputSize) -> Nanos? {
  claim if result is some(grown) { grown * max(from, 1) * max(from, 1) >= (nanos + 1) * to * to }

  rounded_up = try nanos.checked_add(1)
  linear = try rounded_up.mul_div(to, max(from, 1), :ceiling)
  linear.mul_div(to, max(from, 1), :ceiling)
}

// Returns what a rival loses to the holder in the nearest band where it's behind, or 0 if
// there's none. A setup cost is much the same at every size.
fn nearest_loss(learner: Learner, runs: Runs, band: Size, rival: MethodIndex) -> Nanos {
  proved require learner.sizes.has(band, rival)
  claim if result == 0 {
    every at in 0..learner.sizes.bands.size { behind_by(learner, runs, at, rival) <= 0 }
  } else {
    any at in 0..learner.sizes.bands.size {
      is_nearest_loss(learner, runs, band, rival, at)
        and result == behind_by(learner, runs, at, rival)
    }
  }

  count = learner.sizes.bands.size
  for distance in 0..count {
    invariant every at in 0..count {
      (at - band).abs() >= distance or behind_by(learner, runs, at, rival) <= 0
    }

    below = if distance <= band { loss_in(learner, runs, band - distance, rival) } else { 0 }
    above = if band + distance < count { loss_in(learner, runs, band + distance, rival) } else { 0 }
    if below > 0 or above > 0 { return max(below, above) }
  }

  0
}

fn loss_in(learner: Learner, runs: Runs, band: Size, rival: MethodIndex) -> Nanos {
  proved require learner.sizes.has(band, rival)
  claim result == max(behind_by(learner, runs, band, rival), 0)

  held = learner.timings[band].by_method[learner.holder(band)]
  if held.count() == 0 { return 0 }
  tried = learner.times_of(runs, band, rival)
  if held.leads(tried, 0) { tried.median() - held.median() } else { 0 }
}

// The closer the contest, the likelier the trial, so the runner-up gets the most, and gets them at
// the crossover. A rival that's 10% behind has half the chance of one that's level.
fn chance_of(learner: Learner, band: Size, usual: Nanos, forecast: Forecast) -> F64 {
  proved require band < learner.sizes.bands.size

  level = F64(usual) + 1.0
  closeness = level / (level + 10.0 * F64(max(forecast.nanos - usual, 0)))
  deserves_attention = forecast.is_hopeful
    or is_near_boundary(learner, band, :down)
    or is_near_boundary(learner, band, :up)
  if deserves_attention { closeness } else { closeness / F64(far_rarity) }
}

fn is_near_boundary(learner: Learner, band: Size, direction: Direction) -> Bool {
  proved require band < learner.sizes.bands.size

  holder = learner.holder(band)
  var in_use = 1
  for distance in 1..=near_bands {
    other = Size.of(band + distance * direction.step) else return false
    if other >= learner.sizes.bands.size { return false }
    if learner.holder(other) != holder { return true }
    if learner.has_enough(other, holder) { in_use += 1 }
    if in_use > near_bands_in_use { return false }
  }

  false
}

// Returns none if the rival is likely to take too long to count.
fn forecast_for(
  learner: Learner,
  runs: Runs,
  band: Size,
  rival: MethodIndex,
  usual: Nanos,
) -> Forecast? {
  proved require learner.sizes.has(band, rival) and learner.has_enough(band, learner.holder(band))

  timings = learner.times_of(runs, band, rival)
  if timings.count() == 0 { return untimed_forecast(learner, runs, band, rival, usual) }

  // A single slow timing may have been an interruption, so it doesn't put off a second, unless the
  // caller says that one is enough.
  if timings.count() == 1
      and learner.settings.min_timings > 1
      and untimed_forecast(learner, runs, band, rival, usual) is some(untimed)
      and untimed.nanos < timings.median() {
    return untimed
  }

  // The holder's pace may have changed since the two were compared. If it has sped up, the rival
  // may have too, and if it has slowed down, the rival may not have. Only a trial can tell.
  held = learner.timings[band].by_method[learner.holder(band)].median()
  nanos = if usual < held {
    try timings.median().mul_div(usual, held, :half_even)
  } else {
    timings.median()
  }

  Forecast { nanos, is_hopeful: is_lead(nanos, usual, learner.settings.margin_percent) }
}

fn untimed_forecast(
  learner: Learner,
  runs: Runs,
  band: Size,
  rival: MethodIndex,
  usual: Nanos,
) -> Forecast? {
  proved require learner.sizes.has(band, rival)

  // At worst, a method for large inputs wastes its time on setting up.
  if suits_smaller(learner.sizes.methods, learner.holder(band), rival) {
    return Forecast { nanos: try usual.checked_mul(2), is_hopeful: true }
  }

  // A method for small inputs may be quadratic, and one try at a large size could take hours. So
  // suppose that it falls behind in proportion to the size, from the last place where it's known.
  // If there's none, it's taken to be twice as slow at the smallest size in use.
  (known, slowdown) = last_known_slowdown(learner, runs, band, rival)
  growth = F64(learner.sizes.bands[band].last) / max(F64(learner.sizes.bands[known].last), 1.0)
  nanos = F64(usual) * (slowdown else 2.0) * growth
  has_lost = slowdown is some(ratio) and ratio > 1.0
  Forecast { nanos: try nanos.ceil().to_int(0, Int.max_value()), is_hopeful: not has_lost }
}

// Returns the nearest smaller band that a rival holds or was timed in, with its time there as a
// multiple of the holder's. Failing that, it returns the smallest band in use.
fn last_known_slowdown(
  learner: Learner,
  runs: Runs,
  band: Size,
  rival: MethodIndex,
) -> (Size, F64?) {
  proved require learner.sizes.has(band, rival)
  claim result.0 <= band

  var smallest_in_use = band
  for other in reverse 0..band {
    holder = learner.holder(other)
    if holder == rival { return (other, 1.0) }
    if not learner.sizes.is_valid_in(other, rival) { break }
    (tried, held) = (learner.times_of(runs, other, rival), learner.timings[other].by_method[holder])
    if tried.count() > 0 and held.count() > 0 {
      ratio = (F64(tried.median()) + 1.0) / (F64(held.median()) + 1.0)
      return (other, ratio)
    }

    if learner.has_enough(other, holder) { smallest_in_use = other }
  }

  (smallest_in_use, none)
}

// Whether a trial's usual time and expected overhead follow from the timings.
pub spec fn is_fairly_priced(trial: Trial, learner: Learner, band: Size) -> Bool {
  if not learner.sizes.has(band, trial.rival) { return false }
  held = learner.timings[band].by_method[learner.sizes.bands[band].method]
  if held.count() < learner.settings.min_timings or trial.usual != held.pace { return false }
  if learner.given_up.is_empty() { return is_priced_by(trial, learner, :finished, band) }

  // It's the larger of the prices with and without the runs that were given up.
  any without: Count {
    any counting: Count {
      is_priced_by(Trial { ..trial, expected_overhead: without }, learner, :finished, band)
        and is_priced_by(Trial { ..trial, expected_overhead: counting }, learner, :all, band)
        and trial.expected_overhead == max(without, counting)
    }
  }
}

spec fn is_priced_by(trial: Trial, learner: Learner, runs: Runs, band: Size) -> Bool {
  if not learner.sizes.has(band, trial.rival) { return false }
  holder = learner.sizes.bands[band].method
  held = learner.timings[band].by_method[holder]
  tried = learner.times_of(runs, band, trial.rival)
  if held.count() == 0 { return false }

  if tried.count() == 0 {
    methods = learner.sizes.methods
    is_for_larger =
      (methods[trial.rival].guess_from, trial.rival) > (methods[holder].guess_from, holder)
    if is_for_larger { return covers_nearest_loss(trial, learner, runs, band) }
    return covers_quadratic_growth(trial, learner, runs, band)
  }

  if tried.count() == 1 or trial.usual >= held.median() {
    return trial.expected_overhead == max(tried.median() - trial.usual, 1)
  }

  // The holder has sped up, so the rival's median is scaled down with it, to within a nanosecond.
  scaled = tried.median() * trial.usual / held.median()
  max(scaled - trial.usual, 1) <= trial.expected_overhead <= max(scaled + 1 - trial.usual, 1)
}

// Whether a trial sets aside its rival's median in the nearest smaller band where it was timed,
// grown with the square of the size, whichever sizes in the two bands those are. Size 0 counts
// as 1.
spec fn covers_quadratic_growth(trial: Trial, learner: Learner, runs: Runs, band: Size) -> Bool {
  if not learner.sizes.has(band, trial.rival) { return false }
  every at in 0..band {
    tried = learner.times_of(runs, at, trial.rival)
    (from, to) = (max(learner.sizes.bands[at].first, 1), learner.sizes.bands[band].last)
    is_nearest = tried.count() > 0
      and every nearer in at + 1..band { learner.times_of(runs, nearer, trial.rival).count() == 0 }

    if is_nearest {
      trial.expected_overhead * from * from >= tried.median() * to * to
    }
  }
}

// Whether a trial is expected to lose the usual time, or else what its rival lost in the nearest
// band where it was behind, if that's more.
spec fn covers_nearest_loss(trial: Trial, learner: Learner, runs: Runs, band: Size) -> Bool {
  count = learner.sizes.bands.size
  if every at in 0..count { behind_by(learner, runs, at, trial.rival) <= 0 } {
    return trial.expected_overhead == max(trial.usual, 1)
  }

  any at in 0..count {
    is_nearest_loss(learner, runs, band, trial.rival, at)
      and trial.expected_overhead == max(trial.usual, behind_by(learner, runs, at, trial.rival))
  }
}

// Whether a rival is behind in the band `at`, in none that's nearer, and by no more in one as near.
spec fn is_nearest_loss(
  learner: Learner,
  runs: Runs,
  band: Size,
  rival: MethodIndex,
  at: Int,
) -> Bool {
  behind_by(learner, runs, at, rival) > 0 and every other in 0..learner.sizes.bands.size {
    (distance, loss) = ((other - band).abs(), behind_by(learner, runs, other, rival))
    (if distance < (at - band).abs() { loss <= 0 })
      and if distance == (at - band).abs() { loss <= behind_by(learner, runs, at, rival) }
  }
}

// Returns a method's median in a band less the holder's, or 0 unless both were timed there.
spec fn behind_by(learner: Learner, runs: Runs, band: Int, method: MethodIndex) -> Int {
  if band < 0 or band >= learner.sizes.bands.size or method >= learner.sizes.methods.size {
    return 0
  }

  tried = learner.times_of(runs, band, method)
  held = learner.timings[band].by_method[learner.sizes.bands[band].method]
  if tried.count() > 0 and held.count() > 0 { tried.median() - held.median() } else { 0 }
}
