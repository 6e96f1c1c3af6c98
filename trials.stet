// Decides when to run a rival in place of a band's holder.
//
// A run that was given up took at least that long, so it can only count against a rival. Each band
// is read at its worst, and a search for the nearest band goes on past one that might not count.
import random { Rng }
import ./allowance { Allowance }
import ./learner { Direction, Learner }
import ./methods { InputSize, MethodIndex, suits_smaller }
import ./size_table { Band }
import ./timings { Count, Nanos, is_lead }

// A band is near a boundary if it's among the first few in use beside it, and isn't too many bands
// away in all. 24 bands are a factor of about eight in size.
const near_bands_in_use = 3
const near_bands = 24

// How many times rarer trials are away from every boundary.
const far_rarity = 32

// A rival isn't tried while this many of its timings are waiting for the holder's. A longer run of
// trials could catch a quiet moment that none of the holder's timings are from.
const max_unpaired = 2

pub data Trial {
  rival: MethodIndex,
  holder: MethodIndex,
  // The holder's pace. Whatever the trial takes beyond that is its overhead.
  usual: Nanos,
  // This is never 0, so that no trial is free once the allowance is gone.
  expected_overhead: Count,
}

// What to expect of a rival in one band.
data Forecast {
  nanos: Nanos,
  // It looks faster, or nothing yet says that it's slower. Such a rival is tried even away from the
  // boundaries, which is how a crossover that nobody guessed is found.
  is_hopeful: Bool,
}

const best_case = Forecast { nanos: 0, is_hopeful: true }

fn Forecast.or_worse(self, other: Forecast) -> Forecast {
  Forecast { nanos: max(@nanos, other.nanos), is_hopeful: @is_hopeful and other.is_hopeful }
}

// Most calls get no trial. The others consider each rival, starting from a random one. It's
// inline because it's on every call's path, and nearly always returns at once.
pub inline fn propose(learner: Learner, band: Size, allowance: Allowance, edit rng: Rng) -> Trial? {
  proved require band < learner.sizes.bands.size
  claim if result is some(trial) {
    trial.rival < learner.sizes.methods.size
      and trial.holder == learner.holder(band)
      and trial.rival != trial.holder
      and learner.sizes.is_valid_in(band, trial.rival)
      and is_fairly_priced(trial, learner, band)
  }

  if rng.below(learner.settings.trial_every) != 0 { return none }
  holder = learner.holder(band)
  if not learner.has_enough(band, holder) { return none }

  usual = learner.timings[band].by_method[holder].pace
  count = learner.sizes.methods.size
  start = rng.below(count)
  for offset in 0..count {
    rival = (start + offset) % count
    if rival == holder or not learner.sizes.is_valid_in(band, rival) { continue }
    if learner.timings[band].standings[rival].pairing.unpaired >= max_unpaired { continue }

    forecast = forecast_for(learner, band, rival, usual) else continue
    if not rng.chance(chance_of(learner, band, usual, forecast)) { continue }

    expected_overhead = price_of(learner, band, rival, forecast, allowance) else continue
    return Trial { rival, holder, usual, expected_overhead }
  }

  none
}

// Returns a trial's expected overhead, or none if the allowance won't cover that. The forecast may
// discount a rival's only timing, and the worst that its timings in other bands allow, but the
// allowance has to cover them.
fn price_of(
  learner: Learner,
  band: Size,
  rival: MethodIndex,
  forecast: Forecast,
  allowance: Allowance,
) -> Count? {
  proved require learner.sizes.has(band, rival)
  spec usual = learner.timings[band].by_method[learner.holder(band)].pace
  spec base = max(max(forecast.nanos, learner.worst(band, rival).lone else 0) - usual, 1)
  claim if result is some(total) {
    total >= base
      and if learner.is_timed(band, rival) {
        total == base
      } else if is_for_larger(learner, band, rival) {
        covers_nearest_loss(total, base, learner, band, rival)
      } else {
        covers_quadratic_growth(total, learner, band, rival)
      }
  }

  holder = learner.holder(band)
  expected = max(forecast.nanos, learner.worst(band, rival).lone else 0)
  var price = max(expected - learner.timings[band].by_method[holder].pace, 1)

  // A search can visit every band, and would be repeated for good once the allowance is spent.
  if not learner.is_timed(band, rival) and allowance.covers(price) {
    at_worst = if suits_smaller(learner.sizes.methods, holder, rival) {
      nearest_loss(learner, band, rival)
    } else {
      try quadratic_time(learner, band, rival)
    }

    price = max(price, at_worst)
  }

  if allowance.covers(price) { price } else { none }
}

// Returns what a rival takes if its time grows quadratically from the nearest smaller band where it
// was timed. That's 0 if there's no such band, and none if it's too long to count. The holder's
// timings play no part, since there may be few of them, or they may be mostly a setup.
fn quadratic_time(learner: Learner, band: Size, rival: MethodIndex) -> Nanos? {
  proved require learner.sizes.has(band, rival)
  claim if result is some(nanos) { covers_quadratic_growth(nanos, learner, band, rival) }

  bands = learner.sizes.bands
  var longest = 0
  for other in reverse 0..band {
    if learner.worst(other, rival).median() is some(tried) {
      longest = max(longest, try squared_up(tried, bands[other].first, bands[band].last))
    }

    prove longest >= grown_from(learner, other, band, rival)
    if learner.is_timed(other, rival) { break }
  }

  longest
}

// A clock rounds down, so a time of 0 still grows.
fn squared_up(nanos: Nanos, from: InputSize, to: InputSize) -> Nanos? {
  spec base = max(from, 1)
  claim if result is some(grown) { grown >= (nanos + 1) * to * to / (base * base) }

  rounded_up = try nanos.checked_add(1)
  linear = try rounded_up.mul_div(to, max(from, 1), :ceiling)
  grown = try linear.mul_div(to, max(from, 1), :ceiling)
  prove grown * (base * base) >= (nanos + 1) * to * to
  grown
}

// Returns what a rival loses to the holder in the nearest band where it's behind, or 0 if
// there's none. A setup cost is much the same at every size.
fn nearest_loss(learner: Learner, band: Size, rival: MethodIndex) -> Nanos {
  proved require learner.sizes.has(band, rival)
  claim covers_nearest_loss(result, 0, learner, band, rival)

  count = learner.sizes.bands.size
  var loss = 0
  for distance in 0..count {
    invariant is_in_reach(learner, band, rival, distance)
    invariant every at in 0..count {
      (at - band).abs() >= distance or behind_by(learner, at, rival) <= loss
    }

    invariant loss == 0 or any at in 0..count {
      (at - band).abs() < distance and behind_by(learner, at, rival) == loss
    }

    below = if distance <= band { loss_in(learner, band - distance, rival) } else { 0 }
    above = if band + distance < count { loss_in(learner, band + distance, rival) } else { 0 }
    loss = max(loss, max(below, above))
    if below > 0 and not learner.was_given_up(band - distance, rival) { break }
    if above > 0 and not learner.was_given_up(band + distance, rival) { break }
  }

  loss
}

fn loss_in(learner: Learner, band: Size, rival: MethodIndex) -> Nanos {
  proved require learner.sizes.has(band, rival)
  claim result == max(behind_by(learner, band, rival), 0)

  held = learner.timings[band].by_method[learner.holder(band)]
  if held.count() == 0 { return 0 }
  tried = learner.worst(band, rival).median() else return 0
  max(tried - held.median(), 0)
}

// The closer the contest, the likelier the trial, so the runner-up gets the most, and gets them at
// the crossover. A rival that's 10% behind has half the chance of one that's level.
fn chance_of(learner: Learner, band: Size, usual: Nanos, forecast: Forecast) -> F64 {
  proved require band < learner.sizes.bands.size

  level = F64(usual) + 1.0
  closeness = level / (level + 10.0 * F64(max(forecast.nanos - usual, 0)))
  deserves_attention = forecast.is_hopeful
    or is_near_boundary(learner, band, :down)
    or is_near_boundary(learner, band, :up)
  if deserves_attention { closeness } else { closeness / F64(far_rarity) }
}

fn is_near_boundary(learner: Learner, band: Size, direction: Direction) -> Bool {
  proved require band < learner.sizes.bands.size

  holder = learner.holder(band)
  var in_use = 1
  for distance in 1..=near_bands {
    other = Size.of(band + distance * direction.step) else return false
    if other >= learner.sizes.bands.size { return false }
    if learner.holder(other) != holder { return true }
    if learner.has_enough(other, holder) { in_use += 1 }
    if in_use > near_bands_in_use { return false }
  }

  false
}

// Returns none if the rival is likely to take too long to count.
fn forecast_for(learner: Learner, band: Size, rival: MethodIndex, usual: Nanos) -> Forecast? {
  proved require learner.sizes.has(band, rival) and learner.has_enough(band, learner.holder(band))
  claim if result is some(forecast) {
    (least, most) = expected_range(learner, band, rival, usual)
    expected = max(forecast.nanos, learner.worst(band, rival).lone else 0)
    least <= expected
      and if learner.is_timed(band, rival) {
        expected <= most
      } else {
        not is_for_larger(learner, band, rival) or 2 * usual <= expected <= max(most, 2 * usual)
      }
  }

  worst = learner.worst(band, rival)
  is_timed = learner.is_timed(band, rival)
  untimed = if is_timed and worst.lone is none {
    none
  } else {
    untimed_forecast(learner, band, rival, usual)
  }

  var forecast = if is_timed { best_case } else { try untimed }
  if worst.of_several is some(median) {
    forecast = forecast.or_worse(try timed_forecast(learner, band, median, usual))
  }

  // A single slow timing may have been an interruption, so it doesn't put off a second, unless the
  // caller says that one is enough.
  lone = worst.lone else return forecast
  timed = try timed_forecast(learner, band, lone, usual)
  if learner.settings.min_timings > 1 and untimed is some(hoped) and hoped.nanos < timed.nanos {
    // A shorter one could be just too short to be discounted.
    may_be_behind = learner.hides_shorter(band, rival)
      and not is_lead(hoped.nanos, usual, learner.settings.margin_percent)
    return forecast.or_worse(Forecast {
      ..hoped,
      is_hopeful: hoped.is_hopeful and not may_be_behind,
    })
  }

  forecast.or_worse(timed)
}

// The holder's pace may have changed since the two were compared. If it has sped up, the rival may
// have too, and if it has slowed down, the rival may not have. Only a trial can tell.
fn timed_forecast(learner: Learner, band: Size, median: Nanos, usual: Nanos) -> Forecast? {
  proved require band < learner.sizes.bands.size and learner.has_enough(band, learner.holder(band))

  held = learner.timings[band].by_method[learner.holder(band)].median()
  nanos = if usual < held { try median.mul_div(usual, held, :half_even) } else { median }
  Forecast { nanos, is_hopeful: is_lead(nanos, usual, learner.settings.margin_percent) }
}

fn untimed_forecast(learner: Learner, band: Size, rival: MethodIndex, usual: Nanos) -> Forecast? {
  proved require learner.sizes.has(band, rival)

  // At worst, a method for large inputs wastes its time on setting up.
  if suits_smaller(learner.sizes.methods, learner.holder(band), rival) {
    return Forecast { nanos: try usual.checked_mul(2), is_hopeful: true }
  }

  // A method for small inputs may be quadratic, and one try at a large size could take hours. So
  // suppose that it falls behind in proportion to the size, from the nearest smaller band that it
  // holds or was timed in.
  bands = learner.sizes.bands
  var forecast = best_case, smallest_in_use = band
  for other in reverse 0..band {
    holder = learner.holder(other)
    if holder == rival {
      return forecast.or_worse(try falling_behind(1.0, bands[other], bands[band], usual))
    }

    if not learner.sizes.is_valid_in(other, rival) { break }
    if slowdown_in(learner, other, rival) is some(slowdown) {
      forecast = forecast.or_worse(try falling_behind(slowdown, bands[other], bands[band], usual))
      if learner.is_timed(other, rival) { return forecast }
    }

    if learner.has_enough(other, holder) { smallest_in_use = other }
  }

  // If there's none, it's taken to be twice as slow at the smallest size in use.
  guess = try falling_behind(2.0, bands[smallest_in_use], bands[band], usual)
  forecast.or_worse(Forecast { ..guess, is_hopeful: true })
}

// Returns a rival's time in a band as a multiple of the holder's, if both are known.
fn slowdown_in(learner: Learner, band: Size, rival: MethodIndex) -> F64? {
  proved require learner.sizes.has(band, rival)

  held = learner.timings[band].by_method[learner.holder(band)]
  if held.count() == 0 { return none }
  ratio = (F64(try learner.worst(band, rival).median()) + 1.0) / (F64(held.median()) + 1.0)

  // A run that was given up might have won the band, and then the rival would count as level there.
  if learner.was_given_up(band, rival) { max(ratio, 1.0) } else { ratio }
}

fn falling_behind(slowdown: F64, known: Band, band: Band, usual: Nanos) -> Forecast? {
  growth = F64(band.last) / max(F64(known.last), 1.0)
  nanos = F64(usual) * slowdown * growth
  Forecast { nanos: try nanos.ceil().to_int(0, Int.max_value()), is_hopeful: slowdown <= 1.0 }
}

// Whether a trial's usual time and expected overhead follow from the timings.
pub spec fn is_fairly_priced(trial: Trial, learner: Learner, band: Size) -> Bool {
  if not learner.sizes.has(band, trial.rival) { return false }
  held = learner.timings[band].by_method[learner.sizes.bands[band].method]
  if held.count() < learner.settings.min_timings or trial.usual != held.pace { return false }
  if not covers_median(trial, learner.if_finished(band, trial.rival), held.median()) {
    return false
  }

  (shortest, longest) = expected_range(learner, band, trial.rival, trial.usual)
  (least, most) = (max(shortest - trial.usual, 1), max(longest - trial.usual, 1))
  if learner.is_timed(band, trial.rival) { return least <= trial.expected_overhead <= most }
  if not is_for_larger(learner, band, trial.rival) {
    return trial.expected_overhead >= least
      and covers_quadratic_growth(trial.expected_overhead, learner, band, trial.rival)
  }

  // An untimed method for large inputs may lose the usual time, or what it lost nearby.
  trial.expected_overhead >= max(least, trial.usual)
    and covers_nearest_loss(
      trial.expected_overhead,
      max(most, trial.usual),
      learner,
      band,
      trial.rival,
    )
}

// Whether a trial sets aside what the median of these times is behind by. If the holder has sped up
// from its own median, one of several is scaled down with it.
spec fn covers_median(trial: Trial, times: [Nanos], held: Nanos) -> Bool {
  if times.size == 0 { return true }
  median = times.sorted()[(times.size - 1) / 2]
  expected = if times.size > 1 and trial.usual < held {
    median * trial.usual / held
  } else {
    median
  }

  trial.expected_overhead >= expected - trial.usual
}

// Returns the least and the most that a rival's runs in a band lead one to expect of it. If the
// holder has sped up, a median of several is scaled down with it, to within a nanosecond.
spec fn expected_range(
  learner: Learner,
  band: Size,
  rival: MethodIndex,
  usual: Nanos,
) -> (Int, Int) {
  if not learner.sizes.has(band, rival) { return (0, 0) }
  held = learner.timings[band].by_method[learner.sizes.bands[band].method]
  worst = learner.worst(band, rival)
  lone = worst.lone else 0
  median = worst.of_several else return (lone, lone)
  if held.count() == 0 or usual >= held.median() { return (max(lone, median), max(lone, median)) }
  scaled = median * usual / held.median()
  (max(lone, scaled), max(lone, scaled + 1))
}

// Whether a rival is meant for larger inputs than a band's holder.
spec fn is_for_larger(learner: Learner, band: Size, rival: MethodIndex) -> Bool {
  if not learner.sizes.has(band, rival) { return false }
  (methods, holder) = (learner.sizes.methods, learner.sizes.bands[band].method)
  (methods[rival].guess_from, rival) > (methods[holder].guess_from, holder)
}

// Whether a time is at least a rival's median in the nearest smaller band where it was timed, grown
// with the square of the size, whichever sizes in the two bands those are. Size 0 counts as 1. The
// same goes for any band between where it was given up on.
spec fn covers_quadratic_growth(
  nanos: Int,
  learner: Learner,
  band: Size,
  rival: MethodIndex,
) -> Bool {
  if not learner.sizes.has(band, rival) { return false }
  every at in 0..band {
    (any nearer in at + 1..band { learner.is_timed(nearer, rival) })
      or nanos >= grown_from(learner, at, band, rival)
  }
}

spec fn grown_from(learner: Learner, at: Size, band: Size, rival: MethodIndex) -> Int {
  if not learner.sizes.has(at, rival) or not learner.sizes.has(band, rival) { return 0 }
  (from, to) = (max(learner.sizes.bands[at].first, 1), learner.sizes.bands[band].last)
  tried = learner.worst(at, rival).median() else return 0
  (tried + 1) * to * to / (from * from)
}

// Whether a price covers what a rival is behind by, in each band up to the nearest where it's
// behind and wasn't given up on. It may only be above what it would otherwise be if it's one of
// those.
spec fn covers_nearest_loss(
  price: Int,
  otherwise: Int,
  learner: Learner,
  band: Size,
  rival: MethodIndex,
) -> Bool {
  count = learner.sizes.bands.size
  (every at in 0..count {
    not is_in_reach(learner, band, rival, (at - band).abs())
      or behind_by(learner, at, rival) <= price
  })
    and (price <= otherwise or any at in 0..count {
      is_in_reach(learner, band, rival, (at - band).abs())
        and behind_by(learner, at, rival) == price
    })
}

spec fn is_in_reach(learner: Learner, band: Size, rival: MethodIndex, distance: Int) -> Bool {
  every at in 0..learner.sizes.bands.size {
    (at - band).abs() >= distance
      or behind_by(learner, at, rival) <= 0
      or learner.given_up.has((at, rival))
  }
}

// Returns a method's worst median in a band less the holder's, or 0 unless both are known there.
spec fn behind_by(learner: Learner, band: Size, method: MethodIndex) -> Int {
  if not learner.sizes.has(band, method) { return 0 }
  tried = learner.worst(band, method).median() else return 0
  held = learner.timings[band].by_method[learner.sizes.bands[band].method]
  if held.count() > 0 { tried - held.median() } else { 0 }
}
