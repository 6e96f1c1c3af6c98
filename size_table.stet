// Divides all sizes into bands, and gives each band one method that's valid for the whole of it.
import ./methods { InputSize, Method, MethodIndex, largest_size }

// No band is wider than an eighth of its first size, so timings within one are comparable.
const bands_per_doubling = 8

// How many bands there are, if none is cut.
const cell_count = 488

// The sizes from first to last, inclusive, and the method that they use.
pub data Stretch { first: InputSize, last: InputSize, method: MethodIndex }

// A band is a short stretch that's timed as one, and changes method as one.
pub type Band = Stretch

// Gives a method the bands at the positions from first to last, inclusive.
pub data Move { first: Size, last: Size, method: MethodIndex }

pub type SizeTable {
  pub readonly methods: List<Method>,
  pub readonly bands: List<Band>,
  pub readonly stretch_count: Size,
  // For each cell_of a size, the position of a band in that cell.
  likely_bands: [Size; cell_count],
}
  claim @stretch_count == 1 + boundaries_below(@bands, @bands.size)
  claim covers_every_size_once(@bands)
  claim every band in @bands { has_valid_method(band, @methods) }
  claim every band in @bands {
    every method in @methods { is_all_or_nothing(band, method) }
  }

// Whether a method is valid for all of a band's sizes, or else for none of them.
spec fn is_all_or_nothing(band: Band, method: Method) -> Bool {
  not band.first < method.min_size <= band.last and not band.first <= method.max_size < band.last
}

pub spec fn covers_every_size_once(stretches: [Stretch]) -> Bool {
  stretches.size > 0
    and stretches[0].first == 0
    and stretches[stretches.size - 1].last == largest_size
    and (every stretch in stretches { stretch.first <= stretch.last })
    and every i in 1..stretches.size { stretches[i].first == stretches[i - 1].last + 1 }
}

pub spec fn has_valid_method(stretch: Stretch, methods: [Method]) -> Bool {
  stretch.method < methods.size
    and methods[stretch.method].min_size <= stretch.first
    and stretch.last <= methods[stretch.method].max_size
}

// Counts the changes of method among the bands before end.
spec fn boundaries_below(bands: [Band], end: Int) -> Int {
  claim 0 <= result <= max(0, end - 1)

  if end <= 1 or end > bands.size { return 0 }
  boundaries_below(bands, end - 1) + Int(bands[end - 2].method != bands[end - 1].method)
}

// Whether a band has a stretch's method, or else shares no size with it.
pub spec fn agrees_with(band: Band, stretch: Stretch) -> Bool {
  band.last < stretch.first or stretch.last < band.first or band.method == stretch.method
}

// Stretches that each start where the last one ended can't overlap.
pub proof fn are_in_order(stretches: [Stretch]) {
  require covers_every_size_once(stretches)
  claim every i in 0..stretches.size {
    every j in 0..i { stretches[j].last < stretches[i].first }
  }
}

// The smallest size that was given no method, or one that isn't valid for it.
pub data Uncovered { size: InputSize }

// A band starts at each of the cuts, among other places. method_at is asked for the method of each
// band's first size.
pub fn SizeTable.new(
  methods: [Method],
  cuts: [InputSize],
  method_at: fn(InputSize) -> MethodIndex?,
) -> SizeTable fails Uncovered {
  claim if succeeds { result.methods == methods }
  claim if succeeds {
    every band in result.bands {
      method_at(band.first) == band.method
        and every cut in cuts { not band.first < cut <= band.last }
    }
  }

  claim if fails Uncovered { size } { not is_valid_at(methods, method_at(size), size) }

  starts = band_starts(methods, cuts)
  var bands = List<Band>()
  for index, first in starts {
    last = if index + 1 < starts.size { starts[index + 1] - 1 } else { largest_size }
    proof none_is_between(starts, index, last)
    method = method_at(first) else fail Uncovered { size: first }
    declared = methods.get(method) else panic("method_at returns a position in methods")
    if not declared.is_valid_from(first, last) { fail Uncovered { size: first } }
    bands.push(Band { first, last, method })
  }

  var likely_bands: [Size; cell_count] = [0; cell_count]
  for index, band in bands { likely_bands[cell_of(band.first)] = index }

  SizeTable { methods, bands, stretch_count: count_stretches(bands), likely_bands }
}

pub spec fn is_valid_at(methods: [Method], method: MethodIndex?, size: Int) -> Bool {
  method is some(at) and at < methods.size and methods[at].min_size <= size <= methods[at].max_size
}

proof fn none_is_between(starts: [InputSize], index: Int, last: Int) {
  require 0 <= index < starts.size and every i in 1..starts.size { starts[i - 1] < starts[i] }
  require index + 1 == starts.size or last < starts[index + 1]
  claim every start in starts { not starts[index] < start <= last }
}

fn count_stretches(bands: [Band]) -> Size {
  require bands.size > 0
  claim result == 1 + boundaries_below(bands, bands.size)

  var count = 1
  for index in 1..bands.size {
    if bands[index - 1].method != bands[index].method { count += 1 }
  }

  count
}

// Bands grow geometrically, and are also cut wherever a method's validity or guess begins or ends.
fn band_starts(methods: [Method], cuts: [InputSize]) -> List<InputSize> {
  claim result.size > 0 and result[0] == 0
  claim every i in 1..result.size { result[i - 1] < result[i] }
  claim every cut in cuts { result.has(cut) }
  claim every method in methods {
    result.has(method.min_size)
      and (method.max_size == largest_size or result.has(method.max_size + 1))
  }

  var starts: List<InputSize> = [0], start = 0, width = 1
  while start <= largest_size - width {
    start += width
    starts.push(start)
    if start / width == 2 * bands_per_doubling { width *= 2 }
  }

  for method in methods {
    starts.push(method.min_size)
    starts.push(method.guess_from)
    if method.max_size < largest_size { starts.push(method.max_size + 1) }
  }

  starts.extend(cuts)
  starts.sort()
  starts.dedup()
  starts
}

// Returns the sizes at which a band starts only because one was cut there.
pub fn SizeTable.cuts(self) -> List<InputSize> {
  @bands.map(band => band.first).filter(first => first > 0 and cell_of(first - 1) == cell_of(first))
}

// Returns the position of the band that holds a size. It's inline because every call needs it
// twice.
pub inline fn SizeTable.band_of(self, size: InputSize) -> Size {
  claim result < @bands.size and @bands[result].first <= size <= @bands[result].last

  // This is on every call's path, so only a size whose cell has been cut pays for a search.
  likely = @likely_bands[cell_of(size)]
  if @bands.get(likely) is some(band) and band.first <= size <= band.last { return likely }
  @bands.partition_point(band => band.last < size)
}

// Returns the position that a size's band would have if no band were cut. The size's top four bits
// pick one of the bands in its doubling.
fn cell_of(size: InputSize) -> Size {
  claim result < cell_count

  shift = max(size.bit_width() - 4, 0)
  shift * bands_per_doubling + ((size >> shift) & 15)
}

pub spec fn SizeTable.has(self, band: Size, method: MethodIndex) -> Bool {
  band < @bands.size and method < @methods.size
}

pub fn SizeTable.is_valid_in(self, band: Size, method: MethodIndex) -> Bool {
  proved require @has(band, method)

  @methods[method].is_valid_from(@bands[band].first, @bands[band].last)
}

// Whether the move's bands all have one method now, and the new one is valid for them.
pub spec fn SizeTable.allows(self, move: Move) -> Bool {
  move.first <= move.last < @bands.size
    and move.method < @methods.size
    and every i in move.first..=move.last {
      @bands[i].method == @bands[move.first].method and @is_valid_in(i, move.method)
    }
}

pub fn SizeTable.stretch_count_after(self, move: Move) -> Int {
  proved require @allows(move)

  holder = @bands[move.first].method
  var count: Int = @stretch_count
  if move.first > 0 {
    below = @bands[move.first - 1].method
    count += Int(below != move.method) - Int(below != holder)
  }

  if move.last + 1 < @bands.size {
    above = @bands[move.last + 1].method
    count += Int(above != move.method) - Int(above != holder)
  }

  count
}

pub fn SizeTable.apply(edit self, move: Move) {
  proved require @allows(move)
  claim @methods == old @methods and is_moved(old @bands, @bands, move)
  claim @stretch_count == (old self).stretch_count_after(move)

  count = @stretch_count_after(move)
  for index in move.first..move.last + 1 { @bands[index].method = move.method }

  proof only_the_ends_change(old @bands, @bands, move, @bands.size)
  @stretch_count = count
}

// Whether after is before, with the move's bands given to its method.
pub spec fn is_moved(before: [Band], after: [Band], move: Move) -> Bool {
  after.size == before.size and every i in 0..before.size {
    after[i].first == before[i].first
      and after[i].last == before[i].last
      and after[i].method
        == if move.first <= i <= move.last { move.method } else { before[i].method }
  }
}

pub spec fn is_boundary(bands: [Band], at: Int) -> Bool {
  0 < at < bands.size and bands[at - 1].method != bands[at].method
}

// A move can only add or remove a boundary at its two ends.
proof fn only_the_ends_change(before: [Band], after: [Band], move: Move, end: Int) {
  require move.first <= move.last < before.size and 0 <= end <= before.size
  require is_moved(before, after, move)
  require every i in move.first..=move.last { before[i].method == before[move.first].method }

  spec low = Int(is_boundary(after, move.first)) - Int(is_boundary(before, move.first))
  spec high = Int(is_boundary(after, move.last + 1)) - Int(is_boundary(before, move.last + 1))
  claim boundaries_below(after, end) - boundaries_below(before, end)
    == (if move.first < end { low } else { 0 }) + (if move.last + 1 < end { high } else { 0 })

  if end > 0 { only_the_ends_change(before, after, move, end - 1) }
}

// Joins neighboring bands that have the same method.
pub fn SizeTable.stretches(self) -> List<Stretch> {
  claim covers_every_size_once(result) and result.size == @stretch_count
  claim every stretch in result { has_valid_method(stretch, @methods) }
  claim every stretch in result {
    every band in @bands { agrees_with(band, stretch) }
  }

  claim every i in 1..result.size { result[i].method != result[i - 1].method }

  proof are_in_order(@bands)
  var stretches = List<Stretch>(), current = @bands[0]
  for index in 1..@bands.size {
    invariant current.first <= current.last and current.last == @bands[index - 1].last
    invariant stretches.size == boundaries_below(@bands, index)

    // The open stretch has the last band's method, which is valid for all of it.
    invariant has_valid_method(current, @methods) and current.method == @bands[index - 1].method

    // It began because the method changed.
    invariant stretches.size == 0 or stretches[stretches.size - 1].method != current.method

    // A stretch only ever grows over bands that have its method.
    invariant every band in @bands { agrees_with(band, current) }

    band = @bands[index]
    if band.method == current.method {
      current.last = band.last
    } else {
      stretches.push(current)
      current = band
    }
  }

  stretches.push(current)
  stretches
}
