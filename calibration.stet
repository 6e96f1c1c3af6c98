// Decides what a calibration runs next. It climbs through the range by *rungs*, which are the bands
// that hold the first size, the last, and each power of two between.
import ./learner { Learner }
import ./methods { InputSize, MethodIndex, suits_smaller }
import ./size_table { SizeTable, are_in_order }
import ./timings { Count, Nanos, Tally }

// A method is outclassed if its first few runs all took over this many times all of another's.
const early_runs = 3
const outclassed_ratio = 4

// A method that's only slow to set up doesn't grow by more than this from one rung to the next.
const bad_growth = 2

pub type CalibrationError = frozen | first_above_last

pub CalibrationError is Shown {
  fn text(self) -> Text {
    match self {
      :frozen => "a frozen finder can't be calibrated"
      :first_above_last => "the first size is above the last"
    }
  }
}

pub type Ending = finished | out_of_time | stopped

pub data Calibration {
  ending: Ending,
  runs: Int,
  // The last run may take this beyond the budget, and so beyond an Int.
  total_nanos: i128,
  // The last size in the range of the highest settled rung.
  settled_up_to: InputSize?,
}

pub data Run { band: Size, method: MethodIndex, size: InputSize }

// One method's runs in one band.
type Runs {
  count: Size = 0,
  early: List<Nanos> = [],
  fastest: Nanos? = none,
  // The rules are claimed of the times themselves, which the other fields sum up.
  times: ProofOnly<List<Nanos>> = proof_only([]),
}
  claim @count == @times.size and @early == @times[..min(@times.size, early_runs)]
  claim match @fastest {
    some(fastest) => @times.has(fastest) and every nanos in @times { fastest <= nanos }
    none => @times.size == 0
  }

fn Runs.add(edit self, nanos: Nanos) {
  claim @times == old @times + [nanos]

  @times = proof_only(@times + [nanos])
  @count += 1
  if @early.size < early_runs { @early.push(nanos) }
  @fastest = min(@fastest else nanos, nanos)
}

fn Runs.is_outclassed_by(self, other: Runs, learner: Learner) -> Bool {
  claim if is_outclassed(@times, other.times, learner.settings.min_timings) { result }

  needed = min(early_runs, learner.settings.min_timings)
  @early.size >= needed
    and other.early.size >= needed
    and is_over(@early.min(), outclassed_ratio, other.early.max())
}

// Whether there are both times, and the first is more than ratio times the second.
fn is_over(nanos: Nanos?, ratio: Size, other: Nanos?) -> Bool {
  nanos is some(slow) and other is some(fast) and i128(slow) > i128(fast) * ratio
}

// It only knows of its own runs, since the learner's timings may be from another machine.
pub type Calibrator {
  pub readonly first: InputSize,
  pub readonly last: InputSize,
  // The positions of their bands, in order.
  rungs: List<Size>,
  // By band, and then by method.
  runs: List<List<Runs>>,
  latest_band: Size? = none,
}
  claim @first <= @last and @rungs.size > 0

pub fn Calibrator.new(sizes: SizeTable, first: InputSize, last: InputSize) -> Calibrator {
  proved require first <= last
  claim result.first == first and result.last == last and result.fits(sizes)

  var rungs: List<Size> = [sizes.band_of(first)]
  for exponent in 0..63 {
    invariant every rung in rungs { overlaps(sizes, rung, first, last) }

    power = 1 << exponent
    if first < power < last { rungs.push(sizes.band_of(power)) }
  }

  rungs.push(sizes.band_of(last))
  rungs.dedup()
  runs = List.filled(sizes.bands.size, List.filled(sizes.methods.size, Runs {}))
  Calibrator { first, last, rungs, runs }
}

// Returns none once the last rung is settled.
pub fn Calibrator.next_run(self, learner: Learner) -> Run? {
  proved require @fits(learner.sizes)
  claim if result is some(run) { @allows(learner, run) }

  lowest = try @lowest_unsettled(learner)
  rung = @rungs.first_where(rung => rung >= lowest) else panic("the last band is a rung")

  // A band is seen through even if its boundary moves away, since that may have been on old
  // timings. The rung comes next, as a win there can spread over the bands below it.
  if @latest_band is some(band) and band <= rung and @run_in(learner, band) is some(run) {
    return run
  }

  @run_in(learner, rung) else @run_in(learner, lowest)
}

pub fn Calibrator.add(edit self, run: Run, nanos: Nanos) {
  proved require @has(run.band, run.method)
  claim @first == old @first and @last == old @last
  claim every band in 0..@runs.size {
    every method in 0..@runs[band].size {
      had = (old self).times(band, method)
      @times(band, method)
        == if band == run.band and method == run.method { had + [nanos] } else { had }
    }
  }

  claim every enough: Count {
    @runs_left(enough)
      == (old self).runs_left(enough) - Int((old @runs)[run.band][run.method].count < enough)
  }

  @runs[run.band][run.method].add(nanos)
  @latest_band = run.band
}

pub fn Calibrator.settled_up_to(self, learner: Learner) -> InputSize? {
  proved require @fits(learner.sizes)

  unsettled = @lowest_unsettled(learner) else return @last
  rung = try @rungs.last_where(rung => rung < unsettled)
  learner.sizes.bands[rung].last
}

// Returns the lowest band that has to be done, and isn't. The rungs below it are the settled ones.
fn Calibrator.lowest_unsettled(self, learner: Learner) -> Size? {
  proved require @fits(learner.sizes)
  claim if result is some(band) { @is_in_range(learner.sizes, band) }

  proof are_in_order(learner.sizes.bands)
  for band in @rungs[0]..=@rungs[@rungs.size - 1] {
    is_needed = is_beside_boundary(learner.sizes, band) or @rungs.has(band)
    if is_needed and @next_method(learner, band) is not none { return band }
  }

  none
}

fn is_beside_boundary(sizes: SizeTable, band: Size) -> Bool {
  proved require band < sizes.bands.size

  holder = sizes.bands[band].method
  (band > 0 and sizes.bands[band - 1].method != holder)
    or (band + 1 < sizes.bands.size and sizes.bands[band + 1].method != holder)
}

// Returns none if the band is done.
fn Calibrator.run_in(self, learner: Learner, band: Size) -> Run? {
  proved require @fits(learner.sizes) and @is_in_range(learner.sizes, band)
  claim if result is some(run) { @allows(learner, run) }

  method = try @next_method(learner, band)
  first = max(learner.sizes.bands[band].first, @first)
  last = min(learner.sizes.bands[band].last, @last)
  Run { band, method, size: first + (last - first) / 2 }
}

// Returns whose turn it is in a band, or none if the band is done. The holder goes last in each
// round, since the learner may only keep its timing if a rival's is waiting.
fn Calibrator.next_method(self, learner: Learner, band: Size) -> MethodIndex? {
  proved require @fits(learner.sizes) and band < @runs.size
  claim if result is some(method) { @is_due(learner, band, method) }

  (holder, by_method) = (learner.holder(band), @runs[band])
  var next: MethodIndex? = none, fewest: Tally = learner.settings.min_timings
  for method, runs in by_method {
    if runs.count < fewest and @is_contender(learner, band, method) {
      next = method
      fewest = runs.count
    }
  }

  if by_method[holder].count < fewest and @has_contender(learner, band) { holder } else { next }
}

fn Calibrator.has_contender(self, learner: Learner, band: Size) -> Bool {
  proved require @fits(learner.sizes) and band < @runs.size

  for method in 0..learner.sizes.methods.size {
    if @is_contender(learner, band, method) { return true }
  }

  false
}

// A *contender* is a rival that's in a band's contest with its holder.
fn Calibrator.is_contender(self, learner: Learner, band: Size, method: MethodIndex) -> Bool {
  proved require @fits(learner.sizes) and learner.sizes.has(band, method)
  claim if result {
    learner.sizes.is_valid_in(band, method) and @has_scaled_well(learner, band, method)
  }

  by_method = @runs[band]
  if method == learner.holder(band) or not learner.sizes.is_valid_in(band, method) { return false }
  if by_method.any(other => by_method[method].is_outclassed_by(other, learner)) { return false }
  for at in 1..@rungs.size {
    if @rungs[at] < band and @scaled_badly(learner, at, method) { return false }
  }

  true
}

// The rung is given by its position among the rungs, and isn't the first.
fn Calibrator.scaled_badly(self, learner: Learner, at: Size, method: MethodIndex) -> Bool {
  proved require @fits(learner.sizes) and 0 < at < @rungs.size
  proved require method < learner.sizes.methods.size
  claim if @has_scaled_badly(learner, at, method) { result }

  by_method = @runs[@rungs[at]]
  (runs, before) = (by_method[method], @runs[@rungs[at - 1]][method])
  if not is_over(runs.fastest, bad_growth, before.fastest) { return false }
  for other, others_runs in by_method {
    is_for_larger = suits_smaller(learner.sizes.methods, method, other)
    if is_for_larger and runs.is_outclassed_by(others_runs, learner) { return true }
  }

  false
}

// The claims above are written in these terms.

pub spec fn Calibrator.has(self, band: Size, method: MethodIndex) -> Bool {
  band < @runs.size and method < @runs[band].size
}

// Whether it was made for a table with these bands and methods.
pub spec fn Calibrator.fits(self, sizes: SizeTable) -> Bool {
  @runs.size == sizes.bands.size
    and (every by_method in @runs { by_method.size == sizes.methods.size })
    and (every rung in @rungs { @is_in_range(sizes, rung) })
    and if @latest_band is some(band) { @is_in_range(sizes, band) } else { true }
}

spec fn Calibrator.is_in_range(self, sizes: SizeTable, band: Size) -> Bool {
  overlaps(sizes, band, @first, @last)
}

spec fn overlaps(sizes: SizeTable, band: Size, first: InputSize, last: InputSize) -> Bool {
  band < sizes.bands.size and sizes.bands[band].first <= last and first <= sizes.bands[band].last
}

pub spec fn Calibrator.allows(self, learner: Learner, run: Run) -> Bool {
  @is_due(learner, run.band, run.method)
    and @first <= run.size <= @last
    and learner.sizes.bands[run.band].first <= run.size <= learner.sizes.bands[run.band].last
}

spec fn Calibrator.is_due(self, learner: Learner, band: Size, method: MethodIndex) -> Bool {
  @has(band, method)
    and learner.sizes.has(band, method)
    and learner.sizes.is_valid_in(band, method)
    and @runs[band][method].count < learner.settings.min_timings
    and (method == learner.sizes.bands[band].method or @has_scaled_well(learner, band, method))
}

// Whether a method didn't scale badly at any rung below a band.
spec fn Calibrator.has_scaled_well(
  self,
  learner: Learner,
  band: Size,
  method: MethodIndex,
) -> Bool {
  every at in 1..@rungs.size {
    @rungs[at] >= band or not @has_scaled_badly(learner, at, method)
  }
}

spec fn Calibrator.has_scaled_badly(self, learner: Learner, at: Int, method: MethodIndex) -> Bool {
  declared = learner.sizes.methods
  (times, before) = (@times(@rungs[at], method), @times(@rungs[at - 1], method))
  (any earlier in before {
    every nanos in times { nanos > 2 * earlier }
  })
    and any other in 0..declared.size {
      (declared[other].guess_from > declared[method].guess_from
          or (declared[other].guess_from == declared[method].guess_from and other > method))
        and is_outclassed(times, @times(@rungs[at], other), learner.settings.min_timings)
    }
}

spec fn is_outclassed(times: [Nanos], others: [Nanos], min_timings: Count) -> Bool {
  few = min(3, min_timings)
  times.size >= few and others.size >= few and every slow in times[..min(times.size, 3)] {
    every fast in others[..min(others.size, 3)] { slow > 4 * fast }
  }
}

// Returns the times of a method's runs in a band, with the oldest first.
pub spec fn Calibrator.times(self, band: Int, method: Int) -> [Nanos] {
  if 0 <= band < @runs.size and 0 <= method < @runs[band].size {
    @runs[band][method].times
  } else {
    []
  }
}

// The most runs that there could still be.
pub spec fn Calibrator.runs_left(self, enough: Count) -> Int {
  @runs.sum(by_method => by_method.sum(runs => max(enough - runs.count, 0)))
}
