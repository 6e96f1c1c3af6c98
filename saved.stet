// Writes a table and its timings as JSON, and reads them back.
//
// Methods go by name and bands by size, so a file outlives a release that adds or reorders methods,
// or changes its guesses.
part older_exports, proofs/saved

import json { Json }
import random { Rng }
import ./allowance { Allowance }
import ./giving_up { LoadedGivenUp }
import ./learner { Learner, Pairing, Standing }
import ./methods { InputSize, Method, MethodIndex, has_unique_names, largest_size }
import ./settings { Settings }
import ./size_table { SizeTable, are_in_order }
import ./timings { Count, Nanos, Tally, latest }

const current_version = 1

pub data SavedTable {
  version: Int,
  is_frozen: Bool,
  stretches: List<SavedStretch>,
  timings: List<SavedTimings> = [],
  // The state of the generator that picks the trials.
  random: (u64, u64, u64, u64)? = none,
  // The allowance, or if it's negative the debt, in hundredths of a nanosecond.
  allowance: i128? = none,
  // Where bands are cut. A cut outlasts the boundary or the guess that made it.
  cuts: List<InputSize> = [],
  // The exporter's. It's left out unless a method was given up on.
  min_timings: Count? = none,
}

SavedTable is Json { is_saved = true }

// It runs up to where the next one starts.
pub data SavedStretch { from: InputSize, method: Text }

// The timings of the band that starts at this size, with the oldest first.
pub data SavedTimings {
  size: InputSize,
  method: Text,
  nanos: List<Nanos>,
  // It's left out if the method's timings are in step with the holder's.
  pairing: SavedPairing? = none,
  // It's left out if it's the median.
  pace: Nanos? = none,
  // It's left out unless the method was given up on here. Then there may be no timings.
  given_up: SavedGivenUp? = none,
}

pub data SavedGivenUp {
  runs: List<Nanos>,
  finished_since: Tally,
  // They're left out if they're just the timings.
  ceilings: List<Nanos>? = none,
  // It's left out if it's false.
  hides_shorter: Bool? = none,
}

// A method's whole Standing. The name is from before it had the last two fields.
pub data SavedPairing {
  unpaired: Size,
  owed: Tally,
  led: Text?,
  challenged: Text? = none,
  trailed: Text? = none,
}

// All that a file of another version is known to have.
data Versioned is Json { version: json.Number }

pub type RestoreError =
  | malformed(Text)
  | unknown_version(Int)
  | unknown_method(Text)
  | not_valid_for_size(InputSize)

pub RestoreError is Shown {
  fn text(self) -> Text {
    match self {
      :malformed(reason) => "the saved table is malformed: {reason}"
      :unknown_version(version) => "the saved table has version {version}, not {current_version}"
      :unknown_method(name) => "the saved table uses {name}, which isn't declared"
      :not_valid_for_size(size) => "the saved table uses a method that isn't valid for size {size}"
    }
  }
}

pub fn write(learner: Learner, is_frozen: Bool, rng: Rng, allowance: Allowance) -> Text {
  claim holds(result, saved_form(learner, is_frozen, rng, allowance))

  json.encode(saved_form(learner, is_frozen, rng, allowance))
}

pub fn saved_form(learner: Learner, is_frozen: Bool, rng: Rng, allowance: Allowance) -> SavedTable {
  claim result.allowance == allowance.hundredths
  claim result.is_frozen == is_frozen and describes(result.stretches, learner.sizes)
  claim if has_unique_names(learner.sizes.methods) { fits(result, learner.sizes.methods) }
  claim if has_unique_names(learner.sizes.methods) { has_timings_of(learner, result.timings) }
  claim every entry in result.timings { is_in_place(entry, learner.sizes) }

  declared = learner.sizes.methods
  stretches = learner.sizes.stretches().map(stretch => {
    SavedStretch { from: stretch.first, method: declared[stretch.method].name }
  })

  proof agrees_by_size(stretches, learner.sizes)
  timings = saved_timings(learner)
  SavedTable {
    version: current_version,
    is_frozen,
    stretches,
    timings,
    random: rng.stand_in(),
    allowance: allowance.hundredths,
    cuts: learner.sizes.cuts(),
    min_timings: if learner.given_up.is_empty() { none } else { learner.settings.min_timings },
  }
}

fn saved_timings(learner: Learner) -> List<SavedTimings> {
  claim every entry in result { is_in_place(entry, learner.sizes) }
  claim if has_unique_names(learner.sizes.methods) { has_timings_of(learner, result) }

  var timings = List<SavedTimings>()
  for index, band in learner.sizes.bands {
    for method, kept in learner.timings[index].by_method {
      // The entries have just the timings of the bands and methods before this one.
      invariant is_written_up_to(learner, timings, index, method)

      given_up = learner.given_up.get((index, method)).map(known => {
        SavedGivenUp {
          runs: known.runs.recent,
          finished_since: known.finished_since,
          ceilings: if known.ceilings == kept.recent.sorted() { none } else { known.ceilings },
          hides_shorter: if known.hides_shorter { true } else { none },
        }
      })

      if kept.count() == 0 and given_up is none { continue }
      entry = SavedTimings {
        size: band.first,
        method: learner.sizes.methods[method].name,
        nanos: kept.recent,
        pairing: saved_pairing(learner.timings[index].standings[method], learner.sizes.methods),
        pace: if kept.count() == 0 or kept.pace == kept.median() { none } else { kept.pace },
        given_up,
      }

      proof writes_one_more(learner, timings, entry, index, method)
      timings.push(entry)
    }
  }

  timings
}

fn saved_pairing(standing: Standing, declared: [Method]) -> SavedPairing? {
  proved require standing.is_among(declared.size)

  if standing == Standing {} { return none }
  SavedPairing {
    unpaired: standing.pairing.unpaired,
    owed: standing.pairing.owed,
    led: standing.pairing.led.map(holder => declared[holder].name),
    challenged: standing.challenged.map(holder => declared[holder].name),
    trailed: standing.trailed.map(holder => declared[holder].name),
  }
}

// What a file has for a finder. The earliest releases saved no generator, and no allowance.
pub data Loaded { learner: Learner, is_frozen: Bool, rng: Rng?, allowance: i128? }

// The paces and the cuts are only used if the finder is to carry on exactly as the exporter would.
pub fn read(text: [u8], declared: [Method], settings: Settings, is_resuming: Bool) -> Loaded
    fails RestoreError {
  claim if succeeds {
    result.learner.sizes.methods == declared and result.learner.settings == settings
  }

  claim if succeeds {
    any saved: SavedTable { holds(text, saved) }
  }

  claim every saved: SavedTable {
    if holds(text, saved) and has_unique_names(declared) {
      succeeds == fits(saved, declared)
        and if succeeds {
          describes(saved.stretches, result.learner.sizes)
            and has_timings_of(result.learner, saved.timings)
            and result.is_frozen == saved.is_frozen
            and result.allowance == saved.allowance
        }
    }
  }

  saved = json.decode<SavedTable>(text) catch e {
    if version_of(text) is some(version) and version != current_version {
      fail :unknown_version(version)
    }

    fail :malformed("{e}")
  }

  rng = if saved.random is some(state) { Rng.from_stand_in(state) } else { none }
  learner = learner_of(saved, declared, settings, is_resuming)
  Loaded { learner, is_frozen: saved.is_frozen, rng, allowance: saved.allowance }
}

// Returns the version of a JSON object, if it's a whole number. That may be written as 2.0, or be
// too large for an Int, and then the nearest one stands for it.
fn version_of(text: [u8]) -> Int? {
  Versioned { version } = json.decode<Versioned>(text) catch _ { return none }
  if version.int() is some(exact) { return exact }
  rounded = try version.float()
  if rounded == rounded.floor() { rounded.to_int_clamped() } else { none }
}

fn learner_of(
  saved: SavedTable,
  declared: [Method],
  settings: Settings,
  is_resuming: Bool,
) -> Learner fails RestoreError {
  claim if has_unique_names(declared) { succeeds == fits(saved, declared) }
  claim if succeeds {
    result.sizes.methods == declared
      and result.settings == settings
      and describes(saved.stretches, result.sizes)
  }

  claim if succeeds and has_unique_names(declared) { has_timings_of(result, saved.timings) }

  if saved.version != current_version { fail :unknown_version(saved.version) }
  var learner = Learner.new(table_of(saved, declared, is_resuming), settings)
  spec sizes = learner.sizes
  exporter = exporter_of(saved)
  for index, timings in saved.timings {
    invariant identical(learner.sizes, sizes) and learner.settings == settings

    // The learner has just the timings of the entries that have been read.
    invariant if has_unique_names(declared) { has_timings_of(learner, saved.timings[..index]) }

    method = index_of(timings.method, declared)
    band = learner.sizes.band_of(timings.size)
    if not learner.sizes.is_valid_in(band, method) { fail :not_valid_for_size(timings.size) }
    pace = if is_resuming { timings.pace } else { none }
    spec before = learner
    learner.load(band, method, timings.nanos, pace, standing_of(timings, declared))
    if timings.given_up is some(given_up) {
      kept = learner.timings[band].by_method[method].recent
      loaded = repaired(given_up, timings.nanos, kept, exporter)
      learner.load_given_up(band, method, loaded)
    }

    proof loads_one_more(before, learner, saved.timings, index, band, method)
  }

  learner
}

fn standing_of(timings: SavedTimings, declared: [Method]) -> Standing {
  saved = timings.pairing else return Standing {}
  led = declared.find_where(method => method.name == saved.led)
  Standing {
    pairing: Pairing { unpaired: saved.unpaired, owed: saved.owed, led },
    challenged: declared.find_where(method => method.name == saved.challenged),
    trailed: declared.find_where(method => method.name == saved.trailed),
  }
}

fn table_of(saved: SavedTable, declared: [Method], is_resuming: Bool) -> SizeTable
    fails RestoreError {
  claim if has_unique_names(declared) { succeeds == stretches_fit(saved.stretches, declared) }
  claim if succeeds {
    result.methods == declared and describes(saved.stretches, result)
  }

  // A saved band's timings would be pooled with its neighbor's if no band started where it did.
  claim if succeeds {
    every timings in saved.timings {
      every band in result.bands { not band.first < timings.size <= band.last }
    }
  }

  starts = saved.stretches.map(stretch => stretch.from)
  if starts.first() != 0 { fail :malformed("the first stretch has to start at 0") }
  for index in 1..starts.size {
    if starts[index] <= starts[index - 1] { fail :malformed("the stretches are out of order") }
  }

  holders = saved.stretches.map(stretch => index_of(stretch.method, declared))
  var cuts = starts + saved.timings.map(timings => timings.size)
  if is_resuming { cuts.extend(saved.cuts) }
  prove is_in_order(saved.stretches)
  sizes = SizeTable.new(
    declared,
    cuts,
    size => holders.get(stretch_at(saved.stretches, size)),
  ) catch e {
    fail :not_valid_for_size(e.size)
  }

  // Each stretch's start was a cut, so no band lies in two of them.
  prove every i in 0..saved.stretches.size {
    every band in sizes.bands { not band.first < saved.stretches[i].from <= band.last }
  }

  proof has_saved_methods(saved.stretches, sizes)
  proof described_stretches_fit(saved.stretches, sizes)
  sizes
}

// Returns the position of the saved stretch that holds a size.
fn stretch_at(stretches: [SavedStretch], size: InputSize) -> Int {
  claim if is_in_order(stretches) {
    0 <= result < stretches.size and stretches[result].from <= size <= last_of(stretches, result)
  }

  stretches.partition_point(stretch => stretch.from <= size) - 1
}

fn index_of(name: Str, declared: [Method]) -> MethodIndex fails RestoreError {
  declared.find_where(method => method.name == name) else fail :unknown_method(name)
}

// The claims above are written in these terms.

// Whether the text is JSON for this saved table.
pub spec fn holds(text: [u8], saved: SavedTable) -> Bool {
  is_utf8(json.unmarked(text)) and json.means(json.unmarked(text), saved)
}

// Whether a saved table can be used with these methods.
pub spec fn fits(saved: SavedTable, declared: [Method]) -> Bool {
  saved.version == current_version
    and stretches_fit(saved.stretches, declared)
    and every entry in saved.timings {
      is_declared_for(declared, entry.method, entry.size, entry.size)
    }
}

spec fn stretches_fit(stretches: [SavedStretch], declared: [Method]) -> Bool {
  is_in_order(stretches) and every i in 0..stretches.size {
    is_declared_for(declared, stretches[i].method, stretches[i].from, last_of(stretches, i))
  }
}

spec fn is_in_order(stretches: [SavedStretch]) -> Bool {
  stretches.size > 0
    and stretches[0].from == 0
    and every i in 1..stretches.size { stretches[i - 1].from < stretches[i].from }
}

spec fn is_declared_for(declared: [Method], name: Text, first: Int, last: Int) -> Bool {
  any method in declared {
    method.name == name and method.min_size <= first and last <= method.max_size
  }
}

// Returns the largest size in a saved stretch.
spec fn last_of(stretches: [SavedStretch], at: Int) -> Int {
  if 0 <= at < stretches.size - 1 { stretches[at + 1].from - 1 } else { largest_size }
}

// Whether the saved stretches name the table's method for every size.
pub spec fn describes(stretches: [SavedStretch], sizes: SizeTable) -> Bool {
  is_in_order(stretches) and every size: InputSize {
    sizes.methods[sizes.bands[sizes.band_of(size)].method].name
      == stretches[stretch_at(stretches, size)].method
  }
}

// Whether each band has the latest of the timings that were saved for it, by method, and no others.
pub spec fn has_timings_of(learner: Learner, entries: [SavedTimings]) -> Bool {
  every band in 0..learner.sizes.bands.size {
    every method in 0..learner.sizes.methods.size {
      saved =
        timings_at(entries, learner.sizes.bands[band].first, learner.sizes.methods[method].name)
      learner.kept(band, method) == latest(saved, learner.settings.min_timings)
    }
  }
}

spec fn timings_at(entries: [SavedTimings], size: Int, name: Text) -> [Nanos] {
  last = entries.last() else return []
  earlier = timings_at(entries[..entries.size - 1], size, name)
  if last.size == size and last.method == name { earlier + last.nanos } else { earlier }
}

// Whether saved timings are under a band's first size, and their method is valid there.
spec fn is_in_place(entry: SavedTimings, sizes: SizeTable) -> Bool {
  is_declared_for(sizes.methods, entry.method, entry.size, entry.size)
    and any band in sizes.bands { band.first == entry.size }
}
