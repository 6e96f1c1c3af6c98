// Why a saved table and a learner have the same method for every size, and the same timings.
part of saved

// Whether each band has the method of every saved stretch that it shares a size with.
spec fn agrees_by_band(stretches: [SavedStretch], sizes: SizeTable) -> Bool {
  is_in_order(stretches) and every i in 0..stretches.size {
    every band in sizes.bands {
      band.last < stretches[i].from
        or last_of(stretches, i) < band.first
        or sizes.methods[band.method].name == stretches[i].method
    }
  }
}

proof fn starts_rise(stretches: [SavedStretch]) {
  require is_in_order(stretches)
  claim every i in 0..stretches.size {
    every j in 0..i { last_of(stretches, j) < stretches[i].from }
  }
}

// If no band crosses into another stretch, it's enough that each has the method of its first size.
proof fn has_saved_methods(stretches: [SavedStretch], sizes: SizeTable) {
  require is_in_order(stretches)
  require every i in 0..stretches.size {
    every band in sizes.bands { not band.first < stretches[i].from <= band.last }
  }

  require every band in sizes.bands {
    sizes.methods[band.method].name == stretches[stretch_at(stretches, band.first)].method
  }

  claim agrees_by_band(stretches, sizes)

  starts_rise(stretches)
}

proof fn agrees_by_size(stretches: [SavedStretch], sizes: SizeTable) {
  require agrees_by_band(stretches, sizes)
  claim describes(stretches, sizes)
}

// A stretch's method is valid at both of its ends, since the bands there have it.
proof fn described_stretches_fit(stretches: [SavedStretch], sizes: SizeTable) {
  require agrees_by_band(stretches, sizes)
  claim if has_unique_names(sizes.methods) { stretches_fit(stretches, sizes.methods) }

  if not has_unique_names(sizes.methods) { return }
  prove every i in 0..stretches.size {
    is_declared_for(sizes.methods, stretches[i].method, stretches[i].from, last_of(stretches, i))
  } by {
    low = sizes.bands[sizes.band_of(stretches[i].from)]
    high = sizes.bands[sizes.band_of(last_of(stretches, i))]
    prove sizes.methods[low.method].name == stretches[i].method
    prove sizes.methods[high.method].name == stretches[i].method
    prove low.method == high.method
  }
}

proof fn loads_one_more(
  before: Learner,
  after: Learner,
  entries: [SavedTimings],
  index: Int,
  band: Size,
  method: MethodIndex,
) {
  require 0 <= index < entries.size and before.sizes.has(band, method)
  require identical(after.sizes, before.sizes) and after.settings == before.settings
  require before.sizes.bands[band].first == entries[index].size
    and before.sizes.methods[method].name == entries[index].method
  require every at in 0..after.timings.size {
    every other in 0..after.sizes.methods.size {
      had = before.kept(at, other)
      after.kept(at, other)
        == if at == band and other == method {
          latest(had + entries[index].nanos, after.settings.min_timings)
        } else {
          had
        }
    }
  }

  claim if has_unique_names(before.sizes.methods) and has_timings_of(before, entries[..index]) {
    has_timings_of(after, entries[..index + 1])
  }

  are_in_order(before.sizes.bands)
  prove entries[..index + 1][..index] == entries[..index]
}

// Whether the entries have the timings from before a method in a band, and none from there on.
spec fn is_written_up_to(
  learner: Learner,
  entries: [SavedTimings],
  band: Int,
  method: Int,
) -> Bool {
  not has_unique_names(learner.sizes.methods) or every at in 0..learner.sizes.bands.size {
    every other in 0..learner.sizes.methods.size {
      is_written = at < band or (at == band and other < method)
      timings_at(entries, learner.sizes.bands[at].first, learner.sizes.methods[other].name)
        == if is_written { learner.kept(at, other) } else { [] }
    }
  }
}

proof fn writes_one_more(
  learner: Learner,
  entries: [SavedTimings],
  entry: SavedTimings,
  band: Size,
  method: MethodIndex,
) {
  require learner.sizes.has(band, method) and is_written_up_to(learner, entries, band, method)
  require entry.size == learner.sizes.bands[band].first
    and entry.method == learner.sizes.methods[method].name
    and entry.nanos == learner.kept(band, method)
  claim is_written_up_to(learner, entries + [entry], band, method + 1)

  are_in_order(learner.sizes.bands)
}
