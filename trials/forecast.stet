// Works out what to expect of a rival in one band.
import ../learner { Learner }
import ../methods { MethodIndex, suits_smaller }
import ../size_table { Band }
import ../timings { Nanos, is_lead }

// What to expect of a rival in one band.
pub data Forecast {
  nanos: Nanos,
  // It looks faster, or nothing yet says that it's slower. Such a rival is tried even away from the
  // boundaries, which is how a crossover that nobody guessed is found.
  is_hopeful: Bool,
}

const best_case = Forecast { nanos: 0, is_hopeful: true }

fn Forecast.or_worse(self, other: Forecast) -> Forecast {
  Forecast { nanos: max(@nanos, other.nanos), is_hopeful: @is_hopeful and other.is_hopeful }
}

// Returns none if the rival is likely to take too long to count.
pub fn forecast_for(learner: Learner, band: Size, rival: MethodIndex, usual: Nanos) -> Forecast? {
  proved require learner.sizes.has(band, rival) and learner.has_enough(band, learner.holder(band))
  claim if result is some(forecast) {
    (least, most) = expected_range(learner, band, rival, usual)
    expected = max(forecast.nanos, learner.worst(band, rival).lone else 0)
    least <= expected
      and if learner.is_timed(band, rival) {
        expected <= most
      } else {
        not is_for_larger(learner, band, rival) or 2 * usual <= expected <= max(most, 2 * usual)
      }
  }

  worst = learner.worst(band, rival)
  is_timed = learner.is_timed(band, rival)
  untimed = if is_timed and worst.lone is none {
    none
  } else {
    untimed_forecast(learner, band, rival, usual)
  }

  var forecast = if is_timed { best_case } else { try untimed }
  if worst.of_several is some(median) {
    forecast = forecast.or_worse(try timed_forecast(learner, band, median, usual))
  }

  // A single slow timing may have been an interruption, so it doesn't put off a second, unless the
  // caller says that one is enough.
  lone = worst.lone else return forecast
  timed = try timed_forecast(learner, band, lone, usual)
  if learner.settings.min_timings > 1 and untimed is some(hoped) and hoped.nanos < timed.nanos {
    // A shorter one could be just too short to be discounted.
    may_be_behind = learner.hides_shorter(band, rival)
      and not is_lead(hoped.nanos, usual, learner.settings.margin_percent)
    return forecast.or_worse(Forecast {
      ..hoped,
      is_hopeful: hoped.is_hopeful and not may_be_behind,
    })
  }

  forecast.or_worse(timed)
}

// The holder's pace may have changed since the two were compared. If it has sped up, the rival may
// have too, and if it has slowed down, the rival may not have. Only a trial can tell.
fn timed_forecast(learner: Learner, band: Size, median: Nanos, usual: Nanos) -> Forecast? {
  proved require band < learner.sizes.bands.size and learner.has_enough(band, learner.holder(band))

  held = learner.timings[band].by_method[learner.holder(band)].median()
  nanos = if usual < held { try median.mul_div(usual, held, :half_even) } else { median }
  Forecast { nanos, is_hopeful: is_lead(nanos, usual, learner.settings.margin_percent) }
}

fn untimed_forecast(learner: Learner, band: Size, rival: MethodIndex, usual: Nanos) -> Forecast? {
  proved require learner.sizes.has(band, rival)

  // At worst, a method for large inputs wastes its time on setting up.
  if suits_smaller(learner.sizes.methods, learner.holder(band), rival) {
    return Forecast { nanos: try usual.checked_mul(2), is_hopeful: true }
  }

  // A method for small inputs may be quadratic, and one try at a large size could take hours. So
  // suppose that it falls behind in proportion to the size, from the nearest smaller band that it
  // holds or was timed in.
  bands = learner.sizes.bands
  var forecast = best_case, smallest_in_use = band
  for other in reverse 0..band {
    holder = learner.holder(other)
    if holder == rival {
      return forecast.or_worse(try falling_behind(1.0, bands[other], bands[band], usual))
    }

    if not learner.sizes.is_valid_in(other, rival) { break }
    if slowdown_in(learner, other, rival) is some(slowdown) {
      forecast = forecast.or_worse(try falling_behind(slowdown, bands[other], bands[band], usual))
      if learner.is_timed(other, rival) { return forecast }
    }

    if learner.has_enough(other, holder) { smallest_in_use = other }
  }

  // If there's none, it's taken to be twice as slow at the smallest size in use.
  guess = try falling_behind(2.0, bands[smallest_in_use], bands[band], usual)
  forecast.or_worse(Forecast { ..guess, is_hopeful: true })
}

// Returns a rival's time in a band as a multiple of the holder's, if both are known.
fn slowdown_in(learner: Learner, band: Size, rival: MethodIndex) -> F64? {
  proved require learner.sizes.has(band, rival)

  held = learner.timings[band].by_method[learner.holder(band)]
  if held.count() == 0 { return none }
  ratio = (F64(try learner.worst(band, rival).median()) + 1.0) / (F64(held.median()) + 1.0)

  // A run that was given up might have won the band, and then the rival would count as level there.
  if learner.was_given_up(band, rival) { max(ratio, 1.0) } else { ratio }
}

fn falling_behind(slowdown: F64, known: Band, band: Band, usual: Nanos) -> Forecast? {
  growth = F64(band.last) / max(F64(known.last), 1.0)
  nanos = F64(usual) * slowdown * growth
  Forecast { nanos: try nanos.ceil().to_int(0, Int.max_value()), is_hopeful: slowdown <= 1.0 }
}

// The claims are written in these terms.

// Returns the least and the most that a rival's runs in a band lead one to expect of it. If the
// holder has sped up, a median of several is scaled down with it, to within a nanosecond.
pub spec fn expected_range(
  learner: Learner,
  band: Size,
  rival: MethodIndex,
  usual: Nanos,
) -> (Int, Int) {
  if not learner.sizes.has(band, rival) { return (0, 0) }
  held = learner.timings[band].by_method[learner.sizes.bands[band].method]
  worst = learner.worst(band, rival)
  lone = worst.lone else 0
  median = worst.of_several else return (lone, lone)
  if held.count() == 0 or usual >= held.median() { return (max(lone, median), max(lone, median)) }
  scaled = median * usual / held.median()
  (max(lone, scaled), max(lone, scaled + 1))
}

// Whether a rival is meant for larger inputs than a band's holder.
pub spec fn is_for_larger(learner: Learner, band: Size, rival: MethodIndex) -> Bool {
  if not learner.sizes.has(band, rival) { return false }
  (methods, holder) = (learner.sizes.methods, learner.sizes.bands[band].method)
  (methods[rival].guess_from, rival) > (methods[holder].guess_from, holder)
}
