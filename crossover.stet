// Learns from live timings which of several interchangeable methods is fastest at each input size.

pub module

import ./methods as declared
import ./size_table { SizeTable }

pub type InputSize = declared.InputSize
pub type MethodIndex = declared.MethodIndex
pub type Method = declared.Method
pub type SetupError = declared.SetupError
pub type Stretch = size_table.Stretch

pub type Finder { sizes: SizeTable }

// List the methods from the one for the smallest inputs to the one for the largest. Every size from
// 0 up needs a valid method, so leave at least one max_size out.
pub fn Finder.new(methods: [Method]) -> Finder fails SetupError {
  claim if succeeds { result.methods() == methods }

  declared.check_declarations(methods)
  Finder { sizes: SizeTable.new(methods, size => declared.first_guess(methods, size)) }
}

pub fn Finder.methods(self) -> [Method] { @sizes.methods }

// Returns the method that the table has for a size.
pub fn Finder.best(self, size: InputSize) -> MethodIndex {
  claim @is_declared_valid(result, size)

  @sizes.bands[@sizes.band_of(size)].method
}

// Returns the table, in order of size.
pub fn Finder.stretches(self) -> List<Stretch> { @sizes.stretches() }

// Prints the table on one line, as in "0-31 insertion, 32+ merge".
pub Finder is Shown {
  fn text(self) -> Text {
    @stretches()
      .map(stretch => {
        end = if stretch.last == declared.largest_size { "+" } else { "-{stretch.last}" }
        "{stretch.first}{end} {@methods()[stretch.method].name}"
      })
      .join(", ")
  }
}

// The claims above are written in these terms.

pub spec fn Finder.is_declared_valid(self, method: Int, size: Int) -> Bool {
  0 <= method < @methods().size
    and @methods()[method].min_size <= size <= @methods()[method].max_size
}
