// Learns from live timings which of several interchangeable methods is fastest at each input size.

pub module

// A finder is often shared between tasks, where a panic would end the whole program.
must only panic explicitly

import random
import ./allowance { Allowance, most_hundredths }
import ./calibration { Calibrator }
import ./learner { Learner, Source }
import ./methods as declared
import ./saved { Loaded, SavedTable }
import ./settings
import ./size_table { SizeTable }
import ./timings
import ./trials { Trial }

pub type Percent = settings.Percent

pub type Count = timings.Count

pub type InputSize = declared.InputSize
pub type MethodIndex = declared.MethodIndex
pub type Method = declared.Method
pub type SetupError = declared.SetupError
pub type RestoreError = saved.RestoreError
pub type Stretch = size_table.Stretch
pub type Nanos = timings.Nanos
pub type Settings = settings.Settings
pub type Calibration = calibration.Calibration
pub type CalibrationError = calibration.CalibrationError
pub type Ending = calibration.Ending

// A timing was given for a method that isn't declared valid for its size.
pub data NotValid { method: MethodIndex, size: InputSize }

pub NotValid is Shown {
  fn text(self) -> Text { "method {@method} isn't declared valid for size {@size}" }
}

// Says which method to run for one call. It can't be copied, so it's reported or given up at most
// once.
pub unique type Choice {
  pub readonly method: MethodIndex,
  pub readonly size: InputSize,
  trial: Trial?,
  // The rival whose latest trial this call will check.
  challenger: MethodIndex? = none,
}

pub fn Choice.is_trial(self) -> Bool { @trial is not none }

// The generator has a fixed seed. It's only there to keep trials from falling into step with a
// pattern in the caller's inputs. Its state is exported, or each run of a short-lived program would
// draw the same few numbers.
pub type Finder {
  learner: Learner,
  allowance: Allowance,
  rng: random.Rng,
  pub readonly is_frozen: Bool,
}
  claim declared.has_unique_names(@learner.sizes.methods)
  claim every pub method {
    @methods() == (old self).methods() and @settings() == (old self).settings()
  }
  claim every pub method except [restore, resume] {
    @stretch_count() <= max((old self).stretch_count(), @settings().max_stretches)
  }
  claim every pub method except [report, give_up, record, calibrate, restore, resume] {
    identical(@learner, old @learner)
  }
  claim every pub method except [freeze, thaw, restore, resume] { @is_frozen == old @is_frozen }
  claim every pub method except [thaw, restore, resume] {
    if old @is_frozen { @is_frozen and identical(@learner, old @learner) }
  }

// List the methods from the one for the smallest inputs to the one for the largest. Every size from
// 0 up needs a valid method, so leave at least one max_size out.
pub fn Finder.new(methods: [Method], options: Settings = Settings {}) -> Finder fails SetupError {
  claim if succeeds { result.methods() == methods and result.settings() == options }
  claim if succeeds { result.allowance_left() == options.initial_allowance }
  claim if succeeds { result.learner.is_untimed() }

  declared.check_declarations(methods)
  sizes = SizeTable.new(methods, [], size => declared.first_guess(methods, size)) catch e {
    fail :no_method_for_size(e.size)
  }

  Finder {
    learner: Learner.new(sizes, options),
    allowance: Allowance.new(options.initial_allowance),
    rng: random.new(0),
    is_frozen: false,
  }
}

pub fn Finder.methods(self) -> [Method] { @learner.sizes.methods }

pub fn Finder.settings(self) -> Settings { @learner.settings }

// Returns the method that the table has for a size.
pub fn Finder.best(self, size: InputSize) -> MethodIndex {
  claim @is_declared_valid(result, size)

  @learner.holder(@learner.sizes.band_of(size))
}

// Returns the method to run now, which is the best one unless this call is a trial. Time the run,
// and pass the choice to report, or to give_up if you cancel the run. A choice that's dropped does
// no harm, except that a trial then stays charged with its expected overhead. It's inline so
// that an ordinary choice stays in registers.
pub inline fn Finder.choose(edit self, size: InputSize) -> Choice {
  claim result.size == size and @is_declared_valid(result.method, size)
  claim result.is_trial() == (result.method != @best(size))
  claim identical(@learner, old @learner)
  claim if old @is_frozen { not result.is_trial() }
  claim if result.challenger is some(rival) {
    rival == @learner.challenger(@learner.sizes.band_of(size))
  }

  claim if result.trial is some(trial) {
    @allowance_left() == (old self).allowance_left() - trial.expected_overhead
      and trial.rival == result.method
      and trials.is_fairly_priced(trial, @learner, @learner.sizes.band_of(size))
  } else {
    @allowance == old @allowance
  }

  // Whatever a trial was expected to cost, it needed some allowance, and didn't overdraw it.
  claim if result.is_trial() { (old self).allowance_left() > @allowance_left() >= 0 }

  band = @learner.sizes.band_of(size)
  if not @is_frozen
      and trials.propose(@learner, band, @allowance, edit @rng) is some(trial)
      and @allowance.reserve(trial.expected_overhead) {
    return Choice { method: trial.rival, size, trial }
  }

  challenger = if @is_frozen { none } else { @learner.challenger(band) }
  Choice { method: @learner.holder(band), size, trial: none, challenger }
}

// Learns from the time that a chosen method took. The choice has to be one of this finder's.
pub fn Finder.report(edit self, take choice: Choice, nanos: Nanos) {
  require @is_valid(choice.method, choice.size)
  claim @learned_soundly(old self, choice.size)
  claim @is_frozen or @took_timing(old self, choice.method, choice.size, nanos)
  claim @learner.was_checked(
    old @learner,
    (old @learner).sizes.band_of(choice.size),
    nanos,
    :call(if choice.is_trial() { none } else { choice.challenger }),
  )

  claim @allowance.hundredths - old @allowance.hundredths == match choice.trial {
    some(trial) => 100 * (trial.expected_overhead - max(nanos - trial.usual, 0))
    none => nanos * @settings().allowance_percent
  }

  match choice.trial {
    some(trial) => @allowance.settle(trial.expected_overhead, max(nanos - trial.usual, 0))
    none => @allowance.earn(nanos, @learner.settings.allowance_percent)
  }

  if not @is_frozen {
    source: Source = if choice.trial is some(trial) {
      :trial(trial.holder, trial.usual)
    } else {
      :call(choice.challenger)
    }

    @learner.learn(@learner.sizes.band_of(choice.size), choice.method, nanos, source)
  }
}

// Takes the place of report for a run that was canceled after this long. A trial is charged all of
// that time, since its work still has to be done, and its method is known to take at least that
// long. Any other choice changes nothing.
pub fn Finder.give_up(edit self, take choice: Choice, nanos: Nanos) {
  require @is_valid(choice.method, choice.size)
  claim match choice.trial {
    some(trial) =>
      @allowance.hundredths - old @allowance.hundredths == 100 * (trial.expected_overhead - nanos)
    none => identical(self, old self)
  }

  // A lower bound is no timing, so it can't move a boundary.
  claim @learner.has_same_timings(old @learner)
  claim if choice.is_trial() and not @is_frozen and choice.method != (old self).best(choice.size) {
    @learner.took_given_up(old @learner, @learner.sizes.band_of(choice.size), choice.method, nanos)
  }

  trial = choice.trial else return
  @allowance.settle(trial.expected_overhead, nanos)
  if not @is_frozen {
    @learner.give_up(@learner.sizes.band_of(choice.size), choice.method, nanos)
  }
}

// Returns the nanoseconds of overhead that trials may still have. It's negative after a trial that
// took longer than was left.
pub fn Finder.allowance_left(self) -> i128 { @allowance.nanos_left() }

// Learns from a run that you chose yourself, as in a benchmark. It leaves the allowance alone.
pub fn Finder.record(edit self, method: MethodIndex, size: InputSize, nanos: Nanos) fails NotValid {
  claim fails == not (old self).is_declared_valid(method, size)
  claim if fails { identical(self, old self) }
  claim @learned_soundly(old self, size) and @allowance == old @allowance
  claim if succeeds { @is_frozen or @took_timing(old self, method, size, nanos) }

  if not @is_valid(method, size) { fail NotValid { method, size } }
  if not @is_frozen {
    @learner.learn(@learner.sizes.band_of(size), method, nanos, :recorded)
  }
}

// Learns the table for the sizes from first to last, inclusive, from runs that it chooses itself.
// `run` returns the time that a method took at a size, or none to stop. No run starts once the
// times add up to the budget. What was learned stays, however it ends.
pub fn Finder.calibrate(
  edit self,
  first: InputSize,
  last: InputSize,
  budget: Nanos,
  run: fn(MethodIndex, InputSize) -> Nanos?,
) -> Calibration fails CalibrationError {
  claim terminates
  claim fails == (old @is_frozen or first > last)
  claim if fails { identical(self, old self) and time_run never called }
  claim @allowance == old @allowance
  claim before time_run(method, size, _) {
    first <= size <= last and (old self).is_declared_valid(method, size) and time_spent() < budget
  }

  claim if succeeds {
    result.total_nanos == time_spent()
      and result.runs + Int(result.ending is :stopped) == time_run.calls.size
      and (result.ending is :stopped) == (time_run returned none)
      and (result.ending is not :out_of_time or time_spent() >= budget)
  }

  // Each run that gave a time is recorded as it was, before the next one starts.
  claim before time_run(_, _, _) { Finder.record.calls.size == time_run.calls.size }
  claim before Finder.record(_, method, size, nanos) {
    last time_run(ran, at, _) returned some(took) and (ran, at, took) == (method, size, nanos)
  }

  claim if succeeds { Finder.record.calls.size == result.runs }

  if @is_frozen { fail :frozen }
  if first > last { fail :first_above_last }

  var calibrator = Calibrator.new(@learner.sizes, first, last)
  var ending = Ending.finished, runs: Size = 0, total_nanos: i128 = 0
  while calibrator.next_run(@learner) is some(next) {
    invariant calibrator.fits(@learner.sizes) and total_nanos == time_spent()
    decreases calibrator.runs_left(@settings().min_timings)

    if total_nanos >= budget {
      ending = :out_of_time
      break
    }

    nanos = time_run(next.method, next.size, run) else {
      ending = :stopped
      break
    }

    @record(next.method, next.size, nanos) catch _ { panic("only valid methods are run") }
    calibrator.add(next, nanos)
    runs += 1
    total_nanos += nanos
  }

  Calibration { ending, runs, total_nanos, settled_up_to: calibrator.settled_up_to(@learner) }
}

// Every run goes through this, since a claim can't name the calls of a parameter.
fn time_run(
  method: MethodIndex,
  size: InputSize,
  run: fn(MethodIndex, InputSize) -> Nanos?,
) -> Nanos? {
  run(method, size)
}

fn Finder.is_valid(self, method: MethodIndex, size: InputSize) -> Bool {
  method < @methods().size and @methods()[method].is_valid_from(size, size)
}

// Keeps the table as it is. Until thaw is called there are no trials, and timings are ignored.
pub fn Finder.freeze(edit self) {
  claim @is_frozen and identical(@learner, old @learner)

  @is_frozen = true
}

pub fn Finder.thaw(edit self) {
  claim not @is_frozen and identical(@learner, old @learner)

  @is_frozen = false
}

// Returns the table, in order of size.
pub fn Finder.stretches(self) -> List<Stretch> {
  claim size_table.covers_every_size_once(result)
  claim every stretch in result { size_table.has_valid_method(stretch, @methods()) }
  claim result.size == @stretch_count()
  claim every stretch in result {
    every size: InputSize {
      if stretch.first <= size <= stretch.last { @best(size) == stretch.method }
    }
  }

  claim every i in 1..result.size { result[i].method != result[i - 1].method }

  @learner.sizes.stretches()
}

// Returns the table, its timings, whether it's frozen and the allowance, for restore or resume.
pub fn Finder.to_json(self) -> Text {
  claim saved.holds(result, saved.saved_form(@learner, @is_frozen, @rng, @allowance))

  saved.write(@learner, @is_frozen, @rng, @allowance)
}

// Replaces the table and its timings with saved ones. A frozen table stays frozen, whether that's
// the saved one or this one. The methods, the settings and the allowance stay as they are.
pub fn Finder.restore(edit self, json: [u8]) fails RestoreError {
  claim if fails { identical(self, old self) }
  claim if old @is_frozen { @is_frozen }
  claim @allowance == old @allowance

  // A file is accepted just if it's a saved table that fits, and the table is then the file's.
  claim if succeeds {
    any file: SavedTable { saved.holds(json, file) }
  }

  claim every file: SavedTable {
    if saved.holds(json, file) {
      succeeds == saved.fits(file, @methods()) and if succeeds { @took_table(old self, file) }
    }
  }

  @take_table(saved.read(json, @methods(), @settings(), is_resuming: false))
}

// Does all that restore does, and carries on exactly where the exporter stopped, so its allowance
// or debt replaces this finder's. Call it at the start of the same program's next run.
pub fn Finder.resume(edit self, json: [u8]) fails RestoreError {
  claim if fails { identical(self, old self) }
  claim if old @is_frozen { @is_frozen }
  claim if succeeds {
    any file: SavedTable { saved.holds(json, file) }
  }

  claim every file: SavedTable {
    if saved.holds(json, file) {
      succeeds == saved.fits(file, @methods())
        and if succeeds {
          @took_table(old self, file) and @took_allowance(old self, file)
        }
    }
  }

  loaded = saved.read(json, @methods(), @settings(), is_resuming: true)
  if loaded.allowance is some(hundredths) { @allowance = Allowance.resumed(hundredths) }
  @take_table(loaded)
}

fn Finder.take_table(edit self, take loaded: Loaded) {
  proved require loaded.learner.sizes.methods == @methods()

  @learner = take loaded.learner
  if loaded.rng is some(rng) { @rng = rng }
  if loaded.is_frozen { @is_frozen = true }
}

// Prints the table on one line, as in "0-31 insertion, 32+ merge".
pub Finder is Shown {
  fn text(self) -> Text {
    @stretches()
      .map(stretch => {
        end = if stretch.last == declared.largest_size { "+" } else { "-{stretch.last}" }
        "{stretch.first}{end} {@methods()[stretch.method].name}"
      })
      .join(", ")
  }
}

// The claims above are written in these terms.

pub spec fn Finder.stretch_count(self) -> Int { @learner.sizes.stretch_count }

pub spec fn Finder.is_declared_valid(self, method: Int, size: Int) -> Bool {
  0 <= method < @methods().size
    and @methods()[method].min_size <= size <= @methods()[method].max_size
}

// Whether the table and the timings are a file's, and it's frozen just if either side was.
spec fn Finder.took_table(self, before: Finder, file: SavedTable) -> Bool {
  saved.describes(file.stretches, @learner.sizes)
    and saved.has_timings_of(@learner, file.timings)
    and @is_frozen == (before.is_frozen or file.is_frozen)
}

// Whether the allowance is a file's, or is as it was before if the file has none.
spec fn Finder.took_allowance(self, before: Finder, file: SavedTable) -> Bool {
  match file.allowance {
    some(hundredths) => if -most_hundredths <= hundredths <= most_hundredths {
      @allowance.hundredths == hundredths
    } else {
      true
    }
    none => @allowance == before.allowance
  }
}

// Whether the table is as it was before, or else was changed by enough timings at this size.
pub spec fn Finder.learned_soundly(self, before: Finder, size: InputSize) -> Bool {
  bands = before.learner.sizes.bands
  @learner.sizes.bands == bands
    or @learner.moved_on_evidence(bands, before.learner.sizes.band_of(size))
}

// Whether this timing was kept at most once, for its own method and band, and no other was changed.
// A rival's also counts against the runs of that method that were given up there.
pub spec fn Finder.took_timing(
  self,
  before: Finder,
  method: MethodIndex,
  size: InputSize,
  nanos: Nanos,
) -> Bool {
  band = before.learner.sizes.band_of(size)
  @learner.took_timing(before.learner, band, method, nanos)
    and (@learner.counted_finished(before.learner, band, method, nanos)
      or (method == before.best(size) and identical(@learner.given_up, before.learner.given_up)))
}

// The total of the times that a calibration's runs have given so far.
spec fn time_spent() -> Int {
  time_run.calls.sum(call => if call.result is some(some(nanos)) { nanos } else { 0 })
}
