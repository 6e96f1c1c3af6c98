// Works out what to expect of a rival in one band.
import ../learner { Learner }
import ../methods { MethodIndex, suits_smaller }
import ../size_table { Band }
import ../timings { Nanos, is_lead }

pub data Forecast {
  // The time that sets its chance. It may discount a lone timing, as an interruption.
  likely: Nanos,
  // The time that sets its price, which discounts nothing.
  cautious: Nanos,
  // It looks faster, or nothing yet says that it's slower. Such a rival is tried even away from the
  // boundaries, which is how a crossover that nobody guessed is found.
  is_hopeful: Bool,
}

// What one reading of a rival's runs would lead one to expect.
data Estimate { nanos: Nanos, is_hopeful: Bool }

const best_case = Estimate { nanos: 0, is_hopeful: true }

fn Estimate.or_worse(self, other: Estimate) -> Estimate {
  Estimate { nanos: max(@nanos, other.nanos), is_hopeful: @is_hopeful and other.is_hopeful }
}

// Depending on what became of the runs that were given up, a rival could have no timing in the
// band, one, or several. The forecast is the worst of those that are possible, or none if that's
// too long to count.
pub fn forecast_for(learner: Learner, band: Size, rival: MethodIndex, usual: Nanos) -> Forecast? {
  proved require learner.sizes.has(band, rival) and learner.has_enough(band, learner.holder(band))
  claim if result is some(forecast) {
    (least, most) = expected_range(learner, band, rival, usual)
    expected = forecast.cautious
    expected == max(forecast.likely, learner.worst(band, rival).lone else 0)
      and least <= expected
      and if learner.is_timed(band, rival) {
        expected <= most
      } else {
        not is_for_larger(learner, band, rival) or 2 * usual <= expected <= max(most, 2 * usual)
      }
  }

  worst = learner.worst(band, rival)
  is_timed = learner.is_timed(band, rival)

  // This searches other bands, so it's only done where it can matter.
  needs_untimed = not is_timed or worst.lone is not none
  untimed = if needs_untimed { untimed_estimate(learner, band, rival, usual) } else { none }

  if_none = if is_timed { best_case } else { try untimed }
  if_one = if worst.lone is some(lone) {
    try lone_estimate(learner, band, lone, worst.hides_shorter, untimed, usual)
  } else {
    best_case
  }

  if_several = if worst.of_several is some(median) {
    try timed_estimate(learner, band, median, usual)
  } else {
    best_case
  }

  Estimate { nanos, is_hopeful } = if_none.or_worse(if_one).or_worse(if_several)
  Forecast { likely: nanos, cautious: max(nanos, worst.lone else 0), is_hopeful }
}

// A single timing that's slower than was expected without it may have been an interruption. So it
// doesn't put off a second, unless the caller says that one is enough.
fn lone_estimate(
  learner: Learner,
  band: Size,
  lone: Nanos,
  hides_shorter: Bool,
  untimed: Estimate?,
  usual: Nanos,
) -> Estimate? {
  proved require band < learner.sizes.bands.size and learner.has_enough(band, learner.holder(band))

  timed = try timed_estimate(learner, band, lone, usual)
  expected = untimed else return timed
  if timed.nanos <= expected.nanos or learner.settings.min_timings == 1 { return timed }
  if not hides_shorter { return expected }

  // The worst of the runs that it hides is the longest that would have been believed.
  expected.or_worse(believed(learner, expected.nanos, usual))
}

// The holder's pace may have changed since the two were compared. If it has sped up, the rival may
// have too, and if it has slowed down, the rival may not have. Only a trial can tell.
fn timed_estimate(learner: Learner, band: Size, median: Nanos, usual: Nanos) -> Estimate? {
  proved require band < learner.sizes.bands.size and learner.has_enough(band, learner.holder(band))

  held = learner.timings[band].by_method[learner.holder(band)].median()
  nanos = if usual < held { try median.mul_div(usual, held, :half_even) } else { median }
  believed(learner, nanos, usual)
}

// A rival whose time is known is only hopeful if it leads by more than the margin.
fn believed(learner: Learner, nanos: Nanos, usual: Nanos) -> Estimate {
  Estimate { nanos, is_hopeful: is_lead(nanos, usual, learner.settings.margin_percent) }
}

// Goes by what the rival is meant for, and by how it did at smaller sizes.
fn untimed_estimate(learner: Learner, band: Size, rival: MethodIndex, usual: Nanos) -> Estimate? {
  proved require learner.sizes.has(band, rival)

  // At worst, a method for large inputs wastes its time on setting up.
  if suits_smaller(learner.sizes.methods, learner.holder(band), rival) {
    return Estimate { nanos: try usual.checked_mul(2), is_hopeful: true }
  }

  // A method for small inputs may be quadratic, and one try at a large size could take hours. So
  // suppose that it falls behind in proportion to the size, from the nearest smaller band that it
  // holds or was timed in.
  bands = learner.sizes.bands
  var estimate = best_case, smallest_in_use = band
  for other in reverse 0..band {
    holder = learner.holder(other)
    if holder == rival {
      return estimate.or_worse(try falling_behind(1.0, bands[other], bands[band], usual))
    }

    if not learner.sizes.is_valid_in(other, rival) { break }
    if slowdown_in(learner, other, rival) is some(slowdown) {
      estimate = estimate.or_worse(try falling_behind(slowdown, bands[other], bands[band], usual))
      if learner.is_timed(other, rival) { return estimate }
    }

    if learner.has_enough(other, holder) { smallest_in_use = other }
  }

  // If there's none, it's taken to be twice as slow at the smallest size in use.
  guess = try falling_behind(2.0, bands[smallest_in_use], bands[band], usual)
  estimate.or_worse(Estimate { ..guess, is_hopeful: true })
}

// Returns a rival's time in a band as a multiple of the holder's, if both are known.
fn slowdown_in(learner: Learner, band: Size, rival: MethodIndex) -> F64? {
  proved require learner.sizes.has(band, rival)

  held = learner.timings[band].by_method[learner.holder(band)]
  if held.count() == 0 { return none }
  ratio = (F64(try learner.worst(band, rival).median()) + 1.0) / (F64(held.median()) + 1.0)

  // A run that was given up might have won the band, and then the rival would count as level there.
  if learner.was_given_up(band, rival) { max(ratio, 1.0) } else { ratio }
}

fn falling_behind(slowdown: F64, known: Band, band: Band, usual: Nanos) -> Estimate? {
  growth = F64(band.last) / max(F64(known.last), 1.0)
  nanos = F64(usual) * slowdown * growth
  Estimate { nanos: try nanos.ceil().to_int(0, Int.max_value()), is_hopeful: slowdown <= 1.0 }
}

// The claims are written in these terms.

// Returns the least and the most that a rival's runs in a band lead one to expect of it. If the
// holder has sped up, a median of several is scaled down with it, to within a nanosecond.
pub spec fn expected_range(
  learner: Learner,
  band: Size,
  rival: MethodIndex,
  usual: Nanos,
) -> (Int, Int) {
  if not learner.sizes.has(band, rival) { return (0, 0) }
  held = learner.timings[band].by_method[learner.sizes.bands[band].method]
  worst = learner.worst(band, rival)
  lone = worst.lone else 0
  median = worst.of_several else return (lone, lone)
  if held.count() == 0 or usual >= held.median() { return (max(lone, median), max(lone, median)) }
  scaled = median * usual / held.median()
  (max(lone, scaled), max(lone, scaled + 1))
}

// Whether a rival is meant for larger inputs than a band's holder.
pub spec fn is_for_larger(learner: Learner, band: Size, rival: MethodIndex) -> Bool {
  if not learner.sizes.has(band, rival) { return false }
  (methods, holder) = (learner.sizes.methods, learner.sizes.bands[band].method)
  (methods[rival].guess_from, rival) > (methods[holder].guess_from, holder)
}
