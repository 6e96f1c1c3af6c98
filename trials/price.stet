// Works out a trial's *price*, which is the expected overhead that the allowance has to cover.
import ../allowance { Allowance }
import ../learner { Learner }
import ../methods { InputSize, MethodIndex, suits_smaller }
import ../timings { Count, Nanos }
import ./forecast { Forecast, is_for_larger }

// Returns none if the allowance won't cover the price. For a rival that's untimed in the band, it
// also has to cover the worst that its timings in other bands allow.
pub fn price_of(
  learner: Learner,
  band: Size,
  rival: MethodIndex,
  usual: Nanos,
  forecast: Forecast,
  allowance: Allowance,
) -> Count? {
  proved require learner.sizes.has(band, rival)
  spec base = max(forecast.cautious - usual, 1)
  claim if result is some(total) {
    total >= base
      and if learner.is_timed(band, rival) {
        total == base
      } else if is_for_larger(learner, band, rival) {
        covers_nearest_loss(total, base, learner, band, rival)
      } else {
        covers_quadratic_growth(total, learner, band, rival)
      }
  }

  var price = max(forecast.cautious - usual, 1)

  // A search can visit every band, and would be repeated for good once the allowance is spent.
  if not learner.is_timed(band, rival) and allowance.covers(price) {
    at_worst = if suits_smaller(learner.sizes.methods, learner.holder(band), rival) {
      nearest_loss(learner, band, rival)
    } else {
      try quadratic_time(learner, band, rival)
    }

    price = max(price, at_worst)
  }

  if allowance.covers(price) { price } else { none }
}

// Returns what a rival takes if its time grows quadratically from the nearest smaller band where it
// was timed. That's 0 if there's no such band, and none if it's too long to count. The holder's
// timings play no part, since there may be few of them, or they may be mostly a setup.
fn quadratic_time(learner: Learner, band: Size, rival: MethodIndex) -> Nanos? {
  proved require learner.sizes.has(band, rival)
  claim if result is some(nanos) { covers_quadratic_growth(nanos, learner, band, rival) }

  bands = learner.sizes.bands
  var longest = 0
  for other in reverse 0..band {
    if learner.worst(other, rival).median() is some(tried) {
      longest = max(longest, try squared_up(tried, bands[other].first, bands[band].last))
    }

    prove longest >= grown_from(learner, other, band, rival)
    if learner.is_timed(other, rival) { break }
  }

  longest
}

// A clock rounds down, so a time of 0 still grows.
fn squared_up(nanos: Nanos, from: InputSize, to: InputSize) -> Nanos? {
  spec base = max(from, 1)
  claim if result is some(grown) { grown >= (nanos + 1) * to * to / (base * base) }

  rounded_up = try nanos.checked_add(1)
  linear = try rounded_up.mul_div(to, max(from, 1), :ceiling)
  grown = try linear.mul_div(to, max(from, 1), :ceiling)
  prove grown * (base * base) >= (nanos + 1) * to * to
  grown
}

// Returns what a rival loses to the holder in the nearest band where it's behind, or 0 if
// there's none. A setup cost is much the same at every size.
fn nearest_loss(learner: Learner, band: Size, rival: MethodIndex) -> Nanos {
  proved require learner.sizes.has(band, rival)
  claim covers_nearest_loss(result, 0, learner, band, rival)

  count = learner.sizes.bands.size
  var loss = 0
  for distance in 0..count {
    invariant is_in_reach(learner, band, rival, distance)
    invariant every at in 0..count {
      (at - band).abs() >= distance or behind_by(learner, at, rival) <= loss
    }

    invariant loss == 0 or any at in 0..count {
      (at - band).abs() < distance and behind_by(learner, at, rival) == loss
    }

    below = if distance <= band { loss_in(learner, band - distance, rival) } else { 0 }
    above = if band + distance < count { loss_in(learner, band + distance, rival) } else { 0 }
    loss = max(loss, max(below, above))
    if below > 0 and not learner.was_given_up(band - distance, rival) { break }
    if above > 0 and not learner.was_given_up(band + distance, rival) { break }
  }

  loss
}

fn loss_in(learner: Learner, band: Size, rival: MethodIndex) -> Nanos {
  proved require learner.sizes.has(band, rival)
  claim result == max(behind_by(learner, band, rival), 0)

  held = learner.timings[band].by_method[learner.holder(band)]
  if held.count() == 0 { return 0 }
  tried = learner.worst(band, rival).median() else return 0
  max(tried - held.median(), 0)
}

// The claims are written in these terms.

// Whether a time is at least a rival's median in the nearest smaller band where it was timed, grown
// with the square of the size, whichever sizes in the two bands those are. Size 0 counts as 1. The
// same goes for any band between where it was given up on.
pub spec fn covers_quadratic_growth(
  nanos: Int,
  learner: Learner,
  band: Size,
  rival: MethodIndex,
) -> Bool {
  if not learner.sizes.has(band, rival) { return false }
  every at in 0..band {
    (any nearer in at + 1..band { learner.is_timed(nearer, rival) })
      or nanos >= grown_from(learner, at, band, rival)
  }
}

spec fn grown_from(learner: Learner, at: Size, band: Size, rival: MethodIndex) -> Int {
  if not learner.sizes.has(at, rival) or not learner.sizes.has(band, rival) { return 0 }
  (from, to) = (max(learner.sizes.bands[at].first, 1), learner.sizes.bands[band].last)
  tried = learner.worst(at, rival).median() else return 0
  (tried + 1) * to * to / (from * from)
}

// Whether a price covers what a rival is behind by, in each band up to the nearest where it's
// behind and wasn't given up on. It may only be above what it would otherwise be if it's one of
// those.
pub spec fn covers_nearest_loss(
  price: Int,
  otherwise: Int,
  learner: Learner,
  band: Size,
  rival: MethodIndex,
) -> Bool {
  count = learner.sizes.bands.size
  (every at in 0..count {
    not is_in_reach(learner, band, rival, (at - band).abs())
      or behind_by(learner, at, rival) <= price
  })
    and (price <= otherwise or any at in 0..count {
      is_in_reach(learner, band, rival, (at - band).abs())
        and behind_by(learner, at, rival) == price
    })
}

spec fn is_in_reach(learner: Learner, band: Size, rival: MethodIndex, distance: Int) -> Bool {
  every at in 0..learner.sizes.bands.size {
    (at - band).abs() >= distance
      or behind_by(learner, at, rival) <= 0
      or learner.given_up.has((at, rival))
  }
}

// Returns a method's worst median in a band less the holder's, or 0 unless both are known there.
spec fn behind_by(learner: Learner, band: Size, method: MethodIndex) -> Int {
  if not learner.sizes.has(band, method) { return 0 }
  tried = learner.worst(band, method).median() else return 0
  held = learner.timings[band].by_method[learner.sizes.bands[band].method]
  if held.count() > 0 { tried - held.median() } else { 0 }
}
