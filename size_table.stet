// Divides all sizes into bands, and gives each band one method that's valid for the whole of it.
import ./methods { InputSize, Method, MethodIndex, SetupError, largest_size }

// No band is wider than an eighth of its first size, so timings within one are comparable.
const bands_per_doubling = 8

// The sizes from first to last, inclusive, and the method that they use.
pub data Stretch { first: InputSize, last: InputSize, method: MethodIndex }

// A band is a short stretch that's timed as one, and changes method as one.
pub type Band = Stretch

pub type SizeTable { pub readonly methods: List<Method>, pub readonly bands: List<Band> }
  claim covers_every_size_once(@bands)
  claim every band in @bands { has_valid_method(band, @methods) }

pub spec fn covers_every_size_once(stretches: [Stretch]) -> Bool {
  stretches.size > 0
    and stretches[0].first == 0
    and stretches[stretches.size - 1].last == largest_size
    and (every stretch in stretches { stretch.first <= stretch.last })
    and every i in 1..stretches.size { stretches[i].first == stretches[i - 1].last + 1 }
}

pub spec fn has_valid_method(stretch: Stretch, methods: [Method]) -> Bool {
  stretch.method < methods.size
    and methods[stretch.method].min_size <= stretch.first
    and stretch.last <= methods[stretch.method].max_size
}

// method_at is asked for the method of each band's first size.
pub fn SizeTable.new(methods: [Method], method_at: fn(InputSize) -> MethodIndex?) -> SizeTable
    fails SetupError {
  claim if succeeds { result.methods == methods }

  starts = band_starts(methods)
  var bands = List<Band>()
  for index, first in starts {
    invariant bands.size == index
    invariant every band in bands { has_valid_method(band, methods) }
    invariant every i in 0..index {
      bands[i].first == starts[i]
        and bands[i].last == if i + 1 < starts.size { starts[i + 1] - 1 } else { largest_size }
    }

    last = if index + 1 < starts.size { starts[index + 1] - 1 } else { largest_size }
    method = method_at(first) else fail :no_method_for_size(first)
    if not methods[method].is_valid_from(first, last) { fail :no_method_for_size(first) }
    bands.push(Band { first, last, method })
  }

  SizeTable { methods, bands }
}

// Bands grow geometrically, and are also cut wherever a method's validity or guess begins or ends.
fn band_starts(methods: [Method]) -> List<InputSize> {
  claim result.size > 0 and result[0] == 0
  claim every i in 1..result.size { result[i - 1] < result[i] }

  var starts: List<InputSize> = [0], start = 0, width = 1
  while start <= largest_size - width {
    start += width
    starts.push(start)
    if start / width == 2 * bands_per_doubling { width *= 2 }
  }

  for method in methods {
    starts.push(method.min_size)
    starts.push(method.guess_from)
    if method.max_size < largest_size { starts.push(method.max_size + 1) }
  }

  starts.sort()
  starts.dedup()
  starts
}

// Returns the position of the band that holds a size.
pub fn SizeTable.band_of(self, size: InputSize) -> Size {
  claim result < @bands.size and @bands[result].first <= size <= @bands[result].last

  @bands.partition_point(band => band.last < size)
}

pub fn SizeTable.is_valid_in(self, band: Size, method: MethodIndex) -> Bool {
  @methods[method].is_valid_from(@bands[band].first, @bands[band].last)
}

// Gives a method the bands from first to last, inclusive.
pub fn SizeTable.hand_over(edit self, first: Size, last: Size, method: MethodIndex) {
  for band in first..=last {
    if not @is_valid_in(band, method) { panic("a band only goes to a method that's valid for it") }
    @bands[band].method = method
  }
}

// Joins neighboring bands that have the same method.
pub fn SizeTable.stretches(self) -> List<Stretch> {
  claim covers_every_size_once(result)
  claim every stretch in result { has_valid_method(stretch, @methods) }

  var stretches = List<Stretch>(), current = @bands[0]
  for index in 1..@bands.size {
    invariant current.first <= current.last and current.last == @bands[index - 1].last
    invariant has_valid_method(current, @methods)
    invariant every stretch in stretches {
      stretch.first <= stretch.last and has_valid_method(stretch, @methods)
    }

    invariant every i in 1..stretches.size { stretches[i].first == stretches[i - 1].last + 1 }
    invariant if stretches.size == 0 {
      current.first == 0
    } else {
      stretches[0].first == 0 and current.first == stretches[stretches.size - 1].last + 1
    }

    band = @bands[index]
    if band.method == current.method {
      current.last = band.last
    } else {
      stretches.push(current)
      current = band
    }
  }

  stretches.push(current)
  stretches
}
