// Writes a table and its timings as JSON, and reads them back.
//
// Methods go by name and bands by size, so a file outlives a release that adds or reorders methods,
// or changes its guesses.
import json { Json }
import ./learner { Learner }
import ./methods { InputSize, Method, MethodIndex }
import ./settings { Settings }
import ./size_table { SizeTable }
import ./timings { Nanos }

const current_version = 1

data SavedTable {
  version: Int,
  is_frozen: Bool,
  stretches: List<SavedStretch>,
  timings: List<SavedTimings> = [],
}

SavedTable is Json { is_saved = true }

// It runs up to where the next one starts.
data SavedStretch { from: InputSize, method: Text }

// The timings of the band that starts at this size, with the oldest first.
data SavedTimings { size: InputSize, method: Text, nanos: List<Nanos> }

pub type RestoreError =
  | malformed(Text)
  | unknown_version(Int)
  | unknown_method(Text)
  | not_valid_for_size(InputSize)

pub RestoreError is Shown {
  fn text(self) -> Text {
    match self {
      :malformed(reason) => "the saved table is malformed: {reason}"
      :unknown_version(version) => "the saved table has version {version}, not {current_version}"
      :unknown_method(name) => "the saved table uses {name}, which isn't declared"
      :not_valid_for_size(size) => "the saved table uses a method that isn't valid for size {size}"
    }
  }
}

pub fn write(learner: Learner, is_frozen: Bool) -> Text {
  declared = learner.sizes.methods
  stretches = learner.sizes.stretches().map(stretch => {
    SavedStretch { from: stretch.first, method: declared[stretch.method].name }
  })

  var timings = List<SavedTimings>()
  for index, band in learner.sizes.bands {
    for method, kept in learner.timings[index].by_method {
      if kept.count() == 0 { continue }
      timings.push(SavedTimings {
        size: band.first,
        method: declared[method].name,
        nanos: kept.recent,
      })
    }
  }

  json.encode(SavedTable { version: current_version, is_frozen, stretches, timings })
}

// Returns what was learned, and whether it was frozen.
pub fn read(text: [u8], declared: [Method], settings: Settings) -> (Learner, Bool)
    fails RestoreError {
  claim if succeeds {
    result.0.sizes.methods == declared and result.0.settings == settings
  }

  saved = json.decode<SavedTable>(text) catch e { fail :malformed("{e}") }
  if saved.version != current_version { fail :unknown_version(saved.version) }

  var learner = Learner.new(table_of(saved, declared), settings)
  for timings in saved.timings {
    method = index_of(timings.method, declared)
    band = learner.sizes.band_of(timings.size)
    if not learner.sizes.is_valid_in(band, method) { fail :not_valid_for_size(timings.size) }
    for nanos in timings.nanos { learner.load(band, method, nanos) }
  }

  (learner, saved.is_frozen)
}

fn table_of(saved: SavedTable, declared: [Method]) -> SizeTable fails RestoreError {
  // A saved band's timings would be pooled with its neighbor's if no band started where it did.
  claim if succeeds {
    every timings in saved.timings {
      every band in result.bands { not band.first < timings.size <= band.last }
    }
  }

  starts = saved.stretches.map(stretch => stretch.from)
  if starts.first() != 0 { fail :malformed("the first stretch has to start at 0") }
  for index in 1..starts.size {
    if starts[index] <= starts[index - 1] { fail :malformed("the stretches are out of order") }
  }

  holders = saved.stretches.map(stretch => index_of(stretch.method, declared))
  cuts = starts + saved.timings.map(timings => timings.size)
  SizeTable.new(
    declared,
    cuts,
    size => holders.get(starts.partition_point(start => start <= size) - 1),
  ) catch e {
    fail :not_valid_for_size(e.size)
  }
}

fn index_of(name: Str, declared: [Method]) -> MethodIndex fails RestoreError {
  declared.find_where(method => method.name == name) else fail :unknown_method(name)
}
