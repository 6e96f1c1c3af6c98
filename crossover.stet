// Learns from live timings which of several interchangeable methods is fastest at each input size.

pub module

import ./learner { Learner }
import ./methods as declared
import ./settings
import ./size_table { SizeTable }
import ./timings

pub type Percent = settings.Percent

pub type Count = timings.Count

pub type InputSize = declared.InputSize
pub type MethodIndex = declared.MethodIndex
pub type Method = declared.Method
pub type SetupError = declared.SetupError
pub type Stretch = size_table.Stretch
pub type Nanos = timings.Nanos
pub type Settings = settings.Settings

// A timing was given for a method that isn't declared valid for its size.
pub data NotValid { method: MethodIndex, size: InputSize }

pub NotValid is Shown {
  fn text(self) -> Text { "method {@method} isn't declared valid for size {@size}" }
}

pub type Finder { learner: Learner }

// List the methods from the one for the smallest inputs to the one for the largest. Every size from
// 0 up needs a valid method, so leave at least one max_size out.
pub fn Finder.new(methods: [Method], options: Settings = Settings {}) -> Finder fails SetupError {
  claim if succeeds { result.methods() == methods and result.settings() == options }

  declared.check_declarations(methods)
  sizes = SizeTable.new(methods, size => declared.first_guess(methods, size))
  Finder { learner: Learner.new(sizes, options) }
}

pub fn Finder.methods(self) -> [Method] { @learner.sizes.methods }

pub fn Finder.settings(self) -> Settings { @learner.settings }

// Returns the method that the table has for a size.
pub fn Finder.best(self, size: InputSize) -> MethodIndex {
  claim @is_declared_valid(result, size)

  @learner.holder(@learner.sizes.band_of(size))
}

// Learns from a run that you chose yourself, as in a benchmark.
pub fn Finder.record(edit self, method: MethodIndex, size: InputSize, nanos: Nanos) fails NotValid {
  claim fails == not (old self).is_declared_valid(method, size)
  claim if fails { identical(self, old self) }
  claim @learned_soundly(old self, size)

  if method >= @methods().size or not @methods()[method].is_valid_from(size, size) {
    fail NotValid { method, size }
  }

  @learner.learn(@learner.sizes.band_of(size), method, nanos)
}

// Returns the table, in order of size.
pub fn Finder.stretches(self) -> List<Stretch> {
  claim size_table.covers_every_size_once(result)
  claim every stretch in result { size_table.has_valid_method(stretch, @methods()) }
  claim result.size <= @settings().max_stretches

  @learner.sizes.stretches()
}

// Prints the table on one line, as in "0-31 insertion, 32+ merge".
pub Finder is Shown {
  fn text(self) -> Text {
    @stretches()
      .map(stretch => {
        end = if stretch.last == declared.largest_size { "+" } else { "-{stretch.last}" }
        "{stretch.first}{end} {@methods()[stretch.method].name}"
      })
      .join(", ")
  }
}

// The claims above are written in these terms.

pub spec fn Finder.is_declared_valid(self, method: Int, size: Int) -> Bool {
  0 <= method < @methods().size
    and @methods()[method].min_size <= size <= @methods()[method].max_size
}

// Whether the table is as it was before, or else was changed by enough timings at this size.
pub spec fn Finder.learned_soundly(self, before: Finder, size: InputSize) -> Bool {
  bands = before.learner.sizes.bands
  @learner.sizes.bands == bands
    or @learner.moved_on_evidence(bands, before.learner.sizes.band_of(size))
}
