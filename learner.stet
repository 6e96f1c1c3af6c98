// Keeps timings by band, and decides when a band changes method.
//
// A band's *holder* is the method that the table has for it. The other valid methods are its
// *rivals*.
import ./methods { MethodIndex, SetupError, suits_smaller }
import ./settings { Settings }
import ./size_table { Move, SizeTable }
import ./timings { Nanos, Timings }

table Direction | step: Int {
  down          | -1
  up            | 1
}

pub type BandTimings {
  pub readonly by_method: List<Timings>,
  // How many rivals' timings are still waiting for one of the holder's to go with them.
  unpaired: Size,
}

pub type Learner {
  pub readonly settings: Settings,
  pub readonly sizes: SizeTable,
  pub readonly timings: List<BandTimings>,
}
  claim @sizes.stretch_count <= @settings.max_stretches
  claim @timings.size == @sizes.bands.size
  claim every band in @timings { band.by_method.size == @sizes.methods.size }

pub fn Learner.new(take sizes: SizeTable, settings: Settings) -> Learner fails SetupError {
  claim if succeeds {
    result.sizes.methods == sizes.methods and result.settings == settings
  }

  if sizes.stretch_count > settings.max_stretches { fail :too_many_stretches(sizes.stretch_count) }
  untimed = BandTimings {
    by_method: List.filled(sizes.methods.size, Timings.none_yet()),
    unpaired: 0,
  }

  timings = List.filled(sizes.bands.size, untimed)
  Learner { settings, sizes, timings }
}

pub fn Learner.holder(self, band: Size) -> MethodIndex { @sizes.bands[band].method }

pub fn Learner.has_enough(self, band: Size, method: MethodIndex) -> Bool {
  @timings[band].by_method[method].count() >= @settings.min_timings
}

// Takes in one timing, and hands its band to a rival if the timings now show that it's faster.
pub fn Learner.learn(edit self, band: Size, method: MethodIndex, nanos: Nanos) {
  if not @keep_timing(band, method, nanos) { return }
  winner = @winning_rival(band) else return
  move = Move {
    first: @reach(band, winner, :down),
    last: @reach(band, winner, :up),
    method: winner,
  }

  if @has_room_for(move, band) { @sizes.apply(move) }
}

// The more stretches there are, the larger the lead that another one takes. That keeps noise
// between two close methods from using up the room that a clear winner needs.
fn Learner.has_room_for(self, move: Move, band: Size) -> Bool {
  count = @sizes.stretch_count_after(move)
  if count <= @sizes.stretch_count { return true }
  by_method = @timings[band].by_method
  lead_percent = @settings.margin_percent * @sizes.stretch_count
  count <= @settings.max_stretches
    and by_method[move.method].beats(by_method[@holder(band)], lead_percent)
}

// The holder runs far more often than its rivals. If all its timings were kept, a moment of load
// would make a rival's old timings look good. So once it has enough, only one is kept for each of a
// rival's, and both sides' timings come from the same moments. Returns whether this one was kept.
fn Learner.keep_timing(edit self, band: Size, method: MethodIndex, nanos: Nanos) -> Bool {
  is_holder = method == @holder(band)
  has_enough = @has_enough(band, method)
  edit timings = @timings[band]
  if not is_holder {
    if timings.unpaired < @settings.min_timings { timings.unpaired += 1 }
  } else if timings.unpaired > 0 {
    timings.unpaired -= 1
  } else if has_enough {
    return false
  }

  timings.by_method[method].add(nanos, @settings.min_timings)
  true
}

// Returns the fastest of the rivals that beat the holder, counting only those with enough timings.
fn Learner.winning_rival(self, band: Size) -> MethodIndex? {
  claim if result is some(winner) { @has_won(band, winner) }

  holder = @holder(band)
  if not @has_enough(band, holder) { return none }
  by_method = @timings[band].by_method
  var winner: MethodIndex? = none
  for rival, timings in by_method {
    invariant if winner is some(other) { @has_won(band, other) }

    if not @sizes.is_valid_in(band, rival) or not @has_enough(band, rival) { continue }
    if not timings.beats(by_method[holder], @settings.margin_percent) { continue }
    if winner is some(other) and by_method[other].median() <= timings.median() { continue }
    winner = rival
  }

  winner
}

// Returns the farthest band in one direction that goes to a band's winner along with it. That's the
// end of the holder's stretch or else the band itself, so a new boundary is never anywhere but
// where both methods were timed.
fn Learner.reach(self, band: Size, winner: MethodIndex, direction: Direction) -> Size {
  proved require band < @sizes.bands.size
  claim result < @sizes.bands.size
    and if direction is :down { result <= band } else { result >= band }
  claim @can_pass_all(band, result, winner)
  claim result == band or @sizes.bands.get(result + direction.step)?.method != @holder(band)

  holder = @holder(band)
  var end = band
  while @sizes.bands.get(end + direction.step)?.method == holder {
    invariant 0 <= end < @sizes.bands.size
      and if direction is :down { end <= band } else { end >= band }
    invariant @can_pass_all(band, end, winner)
    decreases if direction is :down { end } else { @sizes.bands.size - end }

    end += direction.step
    if not @can_pass(end, winner) { return band }
  }

  // A win says something about the sizes on the side that the winner is meant for.
  if suits_smaller(@sizes.methods, winner, holder) == (direction is :down) { return end }

  // On the other side it only fills a gap between two wins. Otherwise a quadratic method that won
  // at size 10 would be given size 10,000,000.
  beyond = end + direction.step
  has_won_beyond = @sizes.bands.get(beyond)?.method == winner
    and @has_enough(beyond, winner)
    and @has_enough(beyond, holder)
  if has_won_beyond { end } else { band }
}

// Whether a band may go to a method on the strength of another band's timings.
fn Learner.can_pass(self, band: Size, method: MethodIndex) -> Bool {
  by_method = @timings[band].by_method
  @sizes.is_valid_in(band, method)
    and not by_method[@holder(band)].leads(by_method[method], @settings.margin_percent)
}

// Whether a method and the holder both have enough timings in a band, and the method's are faster.
pub spec fn Learner.has_won(self, band: Size, method: MethodIndex) -> Bool {
  band < @timings.size
    and method < @sizes.methods.size
    and @sizes.is_valid_in(band, method)
    and @timings[band].by_method[method].count() >= @settings.min_timings
    and @timings[band].by_method[@holder(band)].count() >= @settings.min_timings
    and @timings[band].by_method[method].median() < @timings[band].by_method[@holder(band)].median()
}

spec fn Learner.can_pass_all(self, band: Size, end: Int, method: MethodIndex) -> Bool {
  every other in min(band, end)..=max(band, end) {
    other == band or (@holder(other) == @holder(band) and @can_pass(other, method))
  }
}
