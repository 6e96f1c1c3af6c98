// Keeps timings by band, and decides when a band changes method.
//
// A band's *holder* is the method that the table has for it. The other valid methods are its
// *rivals*.
import ./giving_up { GivenUp, LoadedGivenUp, Worst, took_lower_bound }
import ./methods { MethodIndex, suits_smaller }
import ./settings { Percent, Settings }
import ./size_table { Band, Move, SizeTable, has_valid_method, is_boundary }
import ./timings { Count, Nanos, Tally, Timings, is_lead, latest, with_latest }

pub table Direction | step: Int {
  down              | -1
  up                | 1
}

// How one method's timings in a band line up with the holder's.
pub data Pairing {
  // How many of them are still waiting for one of the holder's to go with them.
  unpaired: Size = 0,
  // How many new ones it needs, to replace those that were left behind by the holder's.
  owed: Tally = 0,
  // The holder that it was leading when it was left behind. That's excused while this one holds.
  led: MethodIndex? = none,
}

// How one method stands against a band's holder, beyond what their timings show.
pub data Standing {
  pairing: Pairing = Pairing {},
  // The holder whose pace its latest trial beat, until later calls have checked that.
  challenged: MethodIndex? = none,
  // The holder that it has been seen to be behind. Load can hide that from their medians.
  trailed: MethodIndex? = none,
}

pub spec fn Standing.is_among(self, method_count: Size) -> Bool {
  every holder in [@pairing.led, @challenged, @trailed] {
    if holder is some(method) { method < method_count }
  }
}

// Where a timing comes from, and what was so when it was chosen.
pub type Source =
  | recorded
  // The holder, and its pace.
  | trial(MethodIndex, Nanos)
  // The rival that was challenging the holder.
  | call(MethodIndex?)

pub type BandTimings {
  pub readonly by_method: List<Timings>,
  pub readonly standings: List<Standing>,
}
  claim @standings.size == @by_method.size
  claim every standing in @standings { standing.is_among(@by_method.size) }

pub type Learner {
  pub readonly settings: Settings,
  pub readonly sizes: SizeTable,
  pub readonly timings: List<BandTimings>,
  // By band and method.
  pub readonly given_up: Map<(Size, MethodIndex), GivenUp>,
}
  claim @timings.size == @sizes.bands.size
  claim every band in @timings { band.by_method.size == @sizes.methods.size }
  claim every band in @timings {
    every standing in band.standings { standing.pairing.unpaired <= @settings.min_timings }
  }
  claim every band in @timings {
    every kept in band.by_method { kept.recent.size <= @settings.min_timings }
  }
  claim every _, known in @given_up { known.suits(@settings.min_timings) }
  claim every place, known in @given_up {
    known.ceilings.size == 0 or @kept(place.0, place.1).size > 0
  }
  // A timing of a method where it isn't valid would be exported, and then refused by a restore.
  claim every band in 0..@timings.size {
    every method in 0..@sizes.methods.size {
      @timings[band].by_method[method].recent.size == 0
        or has_valid_method(Band { ..@sizes.bands[band], method }, @sizes.methods)
    }
  }
  // So would a run that was given up there.
  claim every band in 0..@timings.size {
    every method in 0..@sizes.methods.size {
      not @given_up.has((band, method))
        or has_valid_method(Band { ..@sizes.bands[band], method }, @sizes.methods)
    }
  }

pub fn Learner.new(take sizes: SizeTable, settings: Settings) -> Learner {
  claim result.sizes.methods == sizes.methods and result.settings == settings
  claim result.sizes.bands == sizes.bands and result.is_untimed()

  untimed = BandTimings {
    by_method: List.filled(sizes.methods.size, Timings.none_yet()),
    standings: List.filled(sizes.methods.size, Standing {}),
  }

  timings = List.filled(sizes.bands.size, untimed)
  Learner { settings, sizes, timings, given_up: Map() }
}

pub fn Learner.holder(self, band: Size) -> MethodIndex {
  proved require band < @sizes.bands.size
  claim result == @sizes.bands[band].method and result < @sizes.methods.size

  @sizes.bands[band].method
}

pub fn Learner.has_enough(self, band: Size, method: MethodIndex) -> Bool {
  proved require @sizes.has(band, method)

  @timings[band].by_method[method].count() >= @settings.min_timings
}

pub fn Learner.is_timed(self, band: Size, method: MethodIndex) -> Bool {
  proved require @sizes.has(band, method)

  @timings[band].by_method[method].count() > 0
}

pub fn Learner.was_given_up(self, band: Size, method: MethodIndex) -> Bool {
  not @given_up.is_empty() and @given_up.has((band, method))
}

pub fn Learner.hides_shorter(self, band: Size, method: MethodIndex) -> Bool {
  @given_up.get((band, method))?.hides_shorter == true
}

// It's inline because a search asks it of every band.
pub inline fn Learner.worst(self, band: Size, method: MethodIndex) -> Worst {
  proved require @sizes.has(band, method)
  spec timings = @timings[band].by_method[method]
  spec median = if timings.count() > 0 { timings.median() } else { -1 }

  // Giving up never makes a method look faster than its timings do.
  claim (result.lone else -1) >= if timings.count() == 1 { median } else { -1 }
  claim (result.of_several else -1) >= if timings.count() > 1 { median } else { -1 }
  claim if not @given_up.has((band, method)) {
    (result.median() else -1) == median
      and (result.lone is not none) == (timings.count() == 1)
      and (result.of_several is not none) == (timings.count() > 1)
  }

  // Nor does it look faster than if every run had finished, or than the runs that are kept do.
  claim result.covers(@if_finished(band, method))
  claim if @given_up.get((band, method)) is some(given_up) { result.covers(given_up.runs.recent) }

  // If none has finished, it's taken to be as slow as the longest that was given up.
  claim if timings.count() == 0 and @given_up.get((band, method)) is some(given_up) {
    given_up.runs.count() == 0 or result.lone == given_up.runs.ranked(given_up.runs.count() - 1)
  }

  var worst = Worst.of(@timings[band].by_method[method])
  if @was_given_up(band, method) {
    worst.allow_for(@given_up[(band, method)], @settings.min_timings)
  }

  worst
}

// Puts back saved timings. It moves nothing, so that the table is just as it was saved.
pub fn Learner.load(
  edit self,
  band: Size,
  method: MethodIndex,
  saved: [Nanos],
  pace: Nanos?,
  standing: Standing,
) {
  proved require @sizes.has(band, method) and @sizes.is_valid_in(band, method)
  proved require standing.is_among(@sizes.methods.size)
  claim @settings == old @settings and identical(@sizes, old @sizes)
  claim every at in 0..@timings.size {
    every other in 0..@sizes.methods.size {
      had = (old self).kept(at, other)
      @kept(at, other)
        == if at == band and other == method {
          latest(had + saved, @settings.min_timings)
        } else {
          had
        }
    }
  }

  enough = @settings.min_timings
  @timings[band].by_method[method].add_all(saved, enough)
  if pace is some(nanos) { @timings[band].by_method[method].resume_pace(nanos) }
  @timings[band].standings[method] = Standing {
    ..standing,
    pairing: standing.pairing.cut_to(enough),
  }
}

// Puts back a method's runs in a band where it was given up on. Its timings are loaded first.
pub fn Learner.load_given_up(edit self, band: Size, method: MethodIndex, loaded: LoadedGivenUp) {
  proved require @sizes.has(band, method) and @sizes.is_valid_in(band, method)
  proved require loaded.runs.size >= @kept(band, method).size
  claim identical(self, Learner { ..old self, given_up: @given_up })

  timings = @timings[band].by_method[method].recent
  given_up = GivenUp.restored(loaded, timings, @settings.min_timings) else return
  @given_up[(band, method)] = given_up
}

// Takes in one timing, and hands its band to a rival if the timings now show that it's faster.
//
// A change of load between a rival's reports and the holder's can tip their medians. So a reported
// win also needs a trial that beat the holder both before and after it. One spell of load can't
// slow both of those and miss the trial, however the calls overlap.
//
// It's inline because it's on every call's path.
pub inline fn Learner.learn(
  edit self,
  band: Size,
  method: MethodIndex,
  nanos: Nanos,
  source: Source,
) {
  proved require @sizes.has(band, method) and @sizes.is_valid_in(band, method)
  claim @settings == old @settings and @sizes.methods == old @sizes.methods
  claim @sizes.stretch_count <= max(old @sizes.stretch_count, @settings.max_stretches)
  claim @sizes.bands == old @sizes.bands or @moved_on_evidence(old @sizes.bands, band)
  claim @took_timing(old self, band, method, nanos)
  claim @counted_finished(old self, band, method, nanos)
    or (method == (old self).holder(band) and identical(@given_up, old @given_up))
  claim source is :recorded or @was_checked(old self, band, nanos, source)

  is_kept = @keep_timing(band, method, nanos)
  if is_kept and not @given_up.is_empty() { @count_finished(band, method, nanos) }

  // Nearly every call ends here.
  if source is :call(none) { return }
  @judge(band, method, nanos, source, is_kept)
}

// Updates a method's standing after a timing, and moves the table if that completes a win.
fn Learner.judge(
  edit self,
  band: Size,
  method: MethodIndex,
  nanos: Nanos,
  source: Source,
  is_kept: Bool,
) {
  proved require @sizes.has(band, method)
  claim @sizes.stretch_count <= max(old @sizes.stretch_count, @settings.max_stretches)
  claim @sizes.bands == old @sizes.bands or @moved_on_evidence(old @sizes.bands, band)
  claim source is :recorded or @was_checked(old self, band, nanos, source)

  holder = @holder(band)
  match source {
    :recorded => {
      @timings[band].note_recorded(method, holder, nanos, @settings.margin_percent)
      if is_kept and @winning_rival(band) is some(winner) { @hand_over(band, winner) }
    }
    :trial(tried_against, usual) =>
      @timings[band].note_trial(method, holder, nanos, tried_against, usual)
    :call(challenger) => if challenger is some(rival)
        and @timings[band].check_challenge(rival, method, holder, nanos) {
      @timings[band].stop_trailing(rival)
      if @winning_rival(band) == rival { @hand_over(band, rival) }
    }
  }
}

// Returns the rival whose latest trial in a band beat the holder's pace, and is yet to be checked.
// It's inline because every call needs it.
pub inline fn Learner.challenger(self, band: Size) -> MethodIndex? {
  proved require band < @sizes.bands.size

  holder = @holder(band)
  @timings[band].standings.find_where(standing => standing.challenged == holder)
}

// Starts a challenge if a rival's trial beat the holder's pace, and otherwise ends the rival's own.
// It replaces any other, or a rival that can't win could block the rest.
fn BandTimings.note_trial(
  edit self,
  method: MethodIndex,
  holder: MethodIndex,
  nanos: Nanos,
  tried_against: MethodIndex,
  usual: Nanos,
) {
  proved require method < @by_method.size and holder < @by_method.size
  claim @has_same_waiting(old self)

  // Only a trial that beat a holder's pace starts a challenge to it.
  claim every rival in 0..@standings.size {
    if @standings[rival].challenged is some(challenged) {
      challenged == (old @standings)[rival].challenged
        or (rival == method and tried_against == challenged and nanos < usual)
    }
  }

  if method != holder and tried_against == holder and nanos < usual {
    for edit standing in @standings { standing.challenged = none }
    @standings[method].challenged = holder
  } else {
    @standings[method].challenged = none
  }
}

// Judges a rival's challenge by a call that was chosen during it. Returns whether it passed. It
// lasts until it fails, or the holder has been timed to match.
fn BandTimings.check_challenge(
  edit self,
  rival: MethodIndex,
  method: MethodIndex,
  holder: MethodIndex,
  nanos: Nanos,
) -> Bool {
  claim @has_same_waiting(old self) and @has_no_new_challenge(old self)
  claim if result {
    method == holder
      and rival < @by_method.size
      and (old @standings)[rival].challenged == holder
      and @by_method[rival].recent.last() is some(tried)
      and tried < nanos
  }

  if method != holder or @standings.get(rival)?.challenged != holder { return false }
  is_faster = @by_method[rival].recent.last() is some(tried) and tried < nanos
  edit standing = @standings[rival]
  if not is_faster or standing.pairing.unpaired == 0 { standing.challenged = none }
  is_faster
}

spec fn BandTimings.has_no_new_challenge(self, before: BandTimings) -> Bool {
  every rival in 0..@standings.size {
    challenged = @standings[rival].challenged
    challenged is none or challenged == before.standings[rival].challenged
  }
}

// A recorded run isn't checked, so to stop trailing it only has to keep up with the holder's
// latest.
fn BandTimings.note_recorded(
  edit self,
  method: MethodIndex,
  holder: MethodIndex,
  nanos: Nanos,
  margin: Percent,
) {
  proved require method < @by_method.size and holder < @by_method.size
  claim @has_same_waiting(old self) and @has_no_new_challenge(old self)

  if @by_method[holder].recent.last() is some(held) and not is_lead(held, nanos, margin) {
    @stop_trailing(method)
  }
}

fn BandTimings.stop_trailing(edit self, method: MethodIndex) {
  proved require method < @by_method.size
  claim @has_same_waiting(old self) and @has_no_new_challenge(old self)

  @standings[method].trailed = none
}

// Takes in that a rival takes at least this long. It moves nothing. A trial's method may have got
// the band while it ran, and a holder's run that's given up teaches nothing.
pub fn Learner.give_up(edit self, band: Size, method: MethodIndex, nanos: Nanos) {
  proved require @sizes.has(band, method) and @sizes.is_valid_in(band, method)
  claim @has_same_timings(old self)
  claim if method == (old self).holder(band) {
    identical(self, old self)
  } else {
    @took_given_up(old self, band, method, nanos)
  }

  if method == @holder(band) { return }
  enough = @settings.min_timings
  if not @given_up.has((band, method)) {
    finished = @timings[band].by_method[method]
    @given_up[(band, method)] =
      GivenUp.new(finished, finished.recent, 0, hides_shorter: false, enough)
  }

  @given_up[(band, method)].add_given_up(nanos, enough)

  // It's weighed against the holder's timings, so those have to keep up with it.
  @timings[band].standings[method].pairing.add_waiting(enough)
}

// Adds a finished run to those that were given up, and forgets them once it has displaced the last.
fn Learner.count_finished(edit self, band: Size, method: MethodIndex, nanos: Nanos) {
  proved require @sizes.has(band, method) and @is_timed(band, method)
  claim identical(self, Learner { ..old self, given_up: @given_up })
  claim @counted_finished(old self, band, method, nanos)

  enough = @settings.min_timings
  edit given_up = @given_up.get((band, method)) else return
  if given_up.finished_since < enough - 1 {
    given_up.add_finished(nanos, @timings[band].by_method[method].recent, enough)
  } else {
    @given_up.swap_remove((band, method))
  }
}

// Gives a band to its winner, along with the bands that the win spreads to.
fn Learner.hand_over(edit self, band: Size, winner: MethodIndex) {
  proved require @sizes.has(band, winner) and @has_won(band, winner)
  proved require @has_room_for(@move_for(band, winner), band)
  claim @sizes.stretch_count <= max(old @sizes.stretch_count, @settings.max_stretches)
  claim @moved_on_evidence(old @sizes.bands, band) and @holder(band) == winner

  @sizes.apply(@move_for(band, winner))
}

// Returns the bands that a win in this one would give to a rival.
fn Learner.move_for(self, band: Size, winner: MethodIndex) -> Move {
  proved require @sizes.has(band, winner)

  Move { first: @reach(band, winner, :down), last: @reach(band, winner, :up), method: winner }
}

// The more stretches there are, the larger the lead that another one takes. That keeps noise
// between two close methods from using up the room that a clear winner needs.
fn Learner.has_room_for(self, move: Move, band: Size) -> Bool {
  proved require band < @sizes.bands.size and @sizes.allows(move)

  count = @sizes.stretch_count_after(move)
  if count <= @sizes.stretch_count { return true }
  by_method = @timings[band].by_method
  lead_percent = @settings.margin_percent * @sizes.stretch_count
  count <= @settings.max_stretches
    and by_method[move.method].beats(by_method[@holder(band)], lead_percent)
}

// The holder runs far more often than its rivals. If all its timings were kept, a moment of load
// would make a rival's old timings look good. So once it has enough, one is only kept to go with a
// rival's, and both sides' timings come from the same moments. Returns whether this one was kept.
fn Learner.keep_timing(edit self, band: Size, method: MethodIndex, nanos: Nanos) -> Bool {
  proved require @sizes.has(band, method) and @sizes.is_valid_in(band, method)
  claim @took_timing(old self, band, method, nanos)

  (holder, enough) = (@holder(band), @settings.min_timings)
  has_enough = @has_enough(band, method)
  edit timings = @timings[band]
  if method != holder {
    timings.standings[method].pairing.add_waiting(enough)
  } else if has_enough and timings.standings.all(standing => standing.pairing.unpaired == 0) {
    timings.by_method[method].nudge(nanos)
    return false
  } else {
    timings.start_trailing(holder, nanos, @settings.margin_percent)
    timings.pair_off(holder, enough)
  }

  timings.update_owed(method, holder, enough)
  edit kept = timings.by_method[method]
  if method == holder and has_enough {
    kept.refresh(nanos, enough)
  } else {
    kept.add(nanos, enough)
  }

  true
}

// Pairs the holder's next timing with one of each method's that's waiting. A rival with none
// waiting is left with older timings than the holder's, which a change of load could turn into a
// lead. So unless it already leads a full set of the holder's, it owes a full set of new ones.
fn BandTimings.pair_off(edit self, holder: MethodIndex, enough: Count) {
  proved require holder < @by_method.size
  claim identical(@by_method, old @by_method)
  claim every method in 0..@standings.size {
    @standings[method].pairing.unpaired == max((old @standings)[method].pairing.unpaired - 1, 0)
  }

  // Old timings only stay comparable by a real lead, and only with the first holder that they led.
  claim every rival in 0..@standings.size {
    (was, now) = ((old @standings)[rival].pairing, @standings[rival].pairing)
    if rival != holder and was.unpaired == 0 and @by_method[rival].count() > 0 {
      now.owed == enough
        or (@by_method[holder].count() >= enough
          and @by_method[rival].median() < @by_method[holder].median()
          and now.led == (was.led else holder))
    }
  }

  held = @by_method[holder]
  for method, timings in @by_method {
    edit pairing = @standings[method].pairing
    if pairing.unpaired > 0 {
      pairing.unpaired -= 1
    } else if method != holder and timings.count() > 0 {
      if held.count() < enough or not timings.leads(held, 0) {
        pairing.owe(enough)
      } else if pairing.led is none {
        pairing.led = holder
      }
    }
  }
}

// Notes each rival that's behind the holder's median, or whose timings are all behind the new one
// that goes with them. The second shows up a rival that was only timed once a spell had ended.
fn BandTimings.start_trailing(edit self, holder: MethodIndex, nanos: Nanos, margin: Percent) {
  proved require holder < @by_method.size
  claim @has_same_waiting(old self)

  for rival, timings in @by_method {
    if rival == holder or timings.count() == 0 { continue }
    edit standing = @standings[rival]
    if @by_method[holder].leads(timings, margin)
        or (standing.pairing.unpaired > 0 and is_lead(nanos, timings.fastest(), margin)) {
      standing.trailed = holder
    }
  }
}

// Counts a new timing of a method against those that it owes.
fn BandTimings.update_owed(edit self, method: MethodIndex, holder: MethodIndex, enough: Count) {
  proved require method < @by_method.size
  claim @has_same_waiting(old self)

  // A lead over an earlier holder says nothing about this one.
  for edit standing in @standings {
    if standing.pairing.led is some(led) and led != holder { standing.pairing.owe(enough) }
  }

  edit pairing = @standings[method].pairing
  if pairing.owed > 0 { pairing.owed -= 1 }
}

fn Pairing.owe(edit self, count: Count) {
  @owed = count
  @led = none
}

// Counts one more of a rival's runs as waiting, up to a full set.
fn Pairing.add_waiting(edit self, enough: Count) {
  if @unpaired < enough { @unpaired += 1 }
}

// A saved pairing may be from a finder with a higher min_timings.
fn Pairing.cut_to(self, enough: Count) -> Pairing {
  Pairing { ..self, unpaired: min(@unpaired, enough), owed: min(@owed, enough) }
}

// Returns the fastest of the rivals that beat the holder, counting only those that are comparable
// and that the table has room for. One that was given up on isn't judged by the runs that finished,
// since those leave out its slowest.
fn Learner.winning_rival(self, band: Size) -> MethodIndex? {
  proved require band < @sizes.bands.size
  claim if result is some(winner) {
    @has_won(band, winner) and @has_room_for(@move_for(band, winner), band)
  }

  holder = @holder(band)
  if not @is_comparable(band, holder) { return none }
  by_method = @timings[band].by_method
  var winner: MethodIndex? = none
  for rival, timings in by_method {
    if not @sizes.is_valid_in(band, rival) or not @is_comparable(band, rival) { continue }
    if not @is_ahead(band, rival) or @given_up.has((band, rival)) { continue }
    if winner is some(other) and by_method[other].median() <= timings.median() { continue }
    if @has_room_for(@move_for(band, rival), band) { winner = rival }
  }

  winner
}

// Whether a method has enough timings in a band, and owes no new ones.
fn Learner.is_comparable(self, band: Size, method: MethodIndex) -> Bool {
  proved require @sizes.has(band, method)

  @has_enough(band, method) and @timings[band].standings[method].pairing.owed == 0
}

// A band between two of the rival's needs no margin, or a tie at a crossover would leave a sliver.
// A bare median can be tipped by one timing, though, so none may be waiting for the holder's, and
// the fastest timings have to agree, since those are from outside a spell of load.
fn Learner.is_ahead(self, band: Size, rival: MethodIndex) -> Bool {
  proved require @sizes.has(band, rival)

  by_method = @timings[band].by_method
  held = by_method[@holder(band)]
  is_sliver =
    @sizes.bands.get(band - 1)?.method == rival and @sizes.bands.get(band + 1)?.method == rival
  if is_sliver and @timings[band].standings[rival].pairing.unpaired == 0 {
    by_method[rival].leads(held, 0) and by_method[rival].fastest() <= held.fastest()
  } else {
    by_method[rival].beats(held, @settings.margin_percent)
  }
}

// Returns the farthest band in one direction that goes to a band's winner along with it. That's the
// end of the holder's stretch or else the band itself, so a new boundary is never anywhere but
// where both methods were timed.
fn Learner.reach(self, band: Size, winner: MethodIndex, direction: Direction) -> Size {
  proved require @sizes.has(band, winner)
  claim result < @sizes.bands.size
    and if direction is :down { result <= band } else { result >= band }
  claim @can_pass_all(band, result, winner)
  claim result == band or @sizes.bands.get(result + direction.step)?.method != @holder(band)

  holder = @holder(band)
  var end = band
  while @sizes.bands.get(end + direction.step)?.method == holder {
    decreases if direction is :down { end } else { @sizes.bands.size - end }

    end += direction.step
    if not @can_pass(end, winner) { return band }
  }

  // A win says something about the sizes on the side that the winner is meant for.
  if suits_smaller(@sizes.methods, winner, holder) == (direction is :down) { return end }

  // On the other side it only fills a gap between two wins. Otherwise a quadratic method that won
  // at size 10 would be given size 10,000,000.
  beyond = end + direction.step
  has_won_beyond = @sizes.bands.get(beyond)?.method == winner
    and @has_enough(beyond, winner)
    and @has_enough(beyond, holder)
  if has_won_beyond { end } else { band }
}

// Whether a band may go to a method on the strength of another band's timings.
fn Learner.can_pass(self, band: Size, method: MethodIndex) -> Bool {
  proved require @sizes.has(band, method)

  by_method = @timings[band].by_method
  @sizes.is_valid_in(band, method)
    and not by_method[@holder(band)].leads(by_method[method], @settings.margin_percent)
    and @timings[band].standings[method].trailed != @holder(band)
    and not @given_up.has((band, method))
}

// Whether the timings are the earlier ones, and as many of each method's are waiting.
spec fn BandTimings.has_same_waiting(self, before: BandTimings) -> Bool {
  identical(@by_method, before.by_method) and every method in 0..@standings.size {
    @standings[method].pairing.unpaired == before.standings[method].pairing.unpaired
  }
}

// Returns a method's timings in a band, with the oldest first.
pub spec fn Learner.kept(self, band: Int, method: Int) -> [Nanos] {
  if 0 <= band < @timings.size and 0 <= method < @timings[band].by_method.size {
    @timings[band].by_method[method].recent
  } else {
    []
  }
}

// Returns the timings that a method would have in a band, if each run that was given up had
// finished.
pub spec fn Learner.if_finished(self, band: Size, method: MethodIndex) -> [Nanos] {
  if @given_up.get((band, method)) is some(known) { known.if_finished } else { @kept(band, method) }
}

pub spec fn Learner.is_untimed(self) -> Bool {
  @given_up.is_empty() and every band in @timings {
    (every standing in band.standings { standing == Standing {} })
      and every timings in band.by_method { timings.recent.size == 0 }
  }
}

// Whether the timings are the earlier ones, with this one kept once or else passed over.
pub spec fn Learner.took_timing(
  self,
  before: Learner,
  band: Size,
  method: MethodIndex,
  nanos: Nanos,
) -> Bool {
  if not before.sizes.has(band, method) or not @sizes.has(band, method) { return false }
  (was, now) = (before.timings[band], @timings[band])
  (had, has) = (was.by_method[method], now.by_method[method])
  enough = before.settings.min_timings
  is_rival = method != before.sizes.bands[band].method

  // No other band or method is touched.
  identical(@timings, before.timings.with_item_at(band, now))
    and identical(now.by_method, was.by_method.with_item_at(method, has))
    // Trials are measured against the holder's pace, so it never moves away from a timing.
    and (is_rival
      or had.recent.size < enough
      or (has.pace - nanos).abs() <= (had.pace - nanos).abs())
    // Each of a rival's timings waits for one of the holder's, up to a full set.
    and (every other in 0..now.standings.size {
      waiting = was.standings[other].pairing.unpaired
      now.standings[other].pairing.unpaired
        == if is_rival { min(waiting + Int(other == method), enough) } else { max(waiting - 1, 0) }
    })
    and if is_rival
        or had.recent.size < enough
        or was.standings.any(other => other.pairing.unpaired > 0) {
          has.recent == had.recent[Int(had.recent.size >= enough)..] + [nanos]
            and (has.pace == has.median()
              or (not is_rival
                and had.recent.size >= enough
                and has.pace == had.pace
                and (had.pace - nanos).abs() < (has.median() - nanos).abs()))
        } else {
          has.recent == had.recent and min(had.pace, nanos) <= has.pace <= max(had.pace, nanos)
        }
}

// Whether the table is as it was, or else this call checked the winner's challenge, and was slower
// than the winner's latest timing.
pub spec fn Learner.was_checked(
  self,
  before: Learner,
  band: Size,
  nanos: Nanos,
  source: Source,
) -> Bool {
  if @sizes.bands == before.sizes.bands { return true }
  if band >= @sizes.bands.size or band >= before.sizes.bands.size { return false }
  winner = @sizes.bands[band].method
  source == :call(winner) and @kept(band, winner).last() is some(tried) and tried < nanos
}

// Whether the settings, the table and every method's timings are the earlier ones.
pub spec fn Learner.has_same_timings(self, before: Learner) -> Bool {
  @settings == before.settings
    and identical(@sizes, before.sizes)
    and every band in 0..@timings.size {
      identical(@timings[band].by_method, before.timings[band].by_method)
    }
}

// Whether a method's runs in a band took this time as a lower bound, and none has finished since.
pub spec fn Learner.took_given_up(
  self,
  before: Learner,
  band: Size,
  method: MethodIndex,
  nanos: Nanos,
) -> Bool {
  if not before.sizes.has(band, method) { return false }
  now = @given_up.get((band, method)) else return false
  had = if before.given_up.get((band, method)) is some(was) {
    was.runs.recent
  } else {
    before.kept(band, method)
  }

  took_lower_bound(had, now.runs.recent, nanos, before.settings.min_timings)
    and now.if_finished
      == with_latest(before.if_finished(band, method), nanos, before.settings.min_timings)
    and now.finished_since == 0
    and @keeps_other_given_up(before, band, method)
}

// Whether a finished run was counted once toward the full set that clears a method in a band.
pub spec fn Learner.counted_finished(
  self,
  before: Learner,
  band: Size,
  method: MethodIndex,
  nanos: Nanos,
) -> Bool {
  was = before.given_up.get((band, method)) else return identical(@given_up, before.given_up)
  (had, enough) = (was.runs.recent, before.settings.min_timings)
  @keeps_other_given_up(before, band, method) and match @given_up.get((band, method)) {
    some(now) => now.finished_since == was.finished_since + 1
      and now.finished_since < enough
      and now.runs.recent == with_latest(had, nanos, enough)
      and now.if_finished == with_latest(was.if_finished, nanos, enough)
    none => was.finished_since + 1 >= enough
  }
}

spec fn Learner.keeps_other_given_up(self, before: Learner, band: Size, method: Size) -> Bool {
  every other: (Size, MethodIndex) {
    other == (band, method) or identical(@given_up.get(other), before.given_up.get(other))
  }
}

// Whether the timings justify the change from the earlier bands to the present ones.
pub spec fn Learner.moved_on_evidence(self, before: [Band], band: Size) -> Bool {
  after = @sizes.bands
  if band >= after.size or before.size != after.size { return false }
  (loser, winner) = (before[band].method, after[band].method)

  // Both methods have enough timings in the band, and the winner's are faster.
  @is_faster_on_enough(band, winner, loser)
    // No band went to a method that was given up on there, and hasn't finished a full set since.
    and (every at in 0..after.size { after[at] == before[at] or not @given_up.has((at, winner)) })
    // Every new boundary is at one of that band's edges.
    and (every at in 0..after.size {
      if is_boundary(after, at) { is_boundary(before, at) or at == band or at == band + 1 }
    })
    // Any other band that changed went the same way, and the loser had no lead there.
    and every at in 0..after.size {
      by_method = @timings[at].by_method
      after[at] == before[at]
        or (before[at].method == loser
          and after[at] == Band { ..before[at], method: winner }
          and not by_method[loser].leads(by_method[winner], @settings.margin_percent))
    }
}

spec fn Learner.is_faster_on_enough(self, band: Size, winner: Size, loser: Size) -> Bool {
  if band >= @timings.size { return false }
  by_method = @timings[band].by_method
  winner < by_method.size
    and loser < by_method.size
    and by_method[winner].count() >= @settings.min_timings
    and by_method[loser].count() >= @settings.min_timings
    and by_method[winner].median() < by_method[loser].median()
}

spec fn Learner.has_won(self, band: Size, method: MethodIndex) -> Bool {
  @is_faster_on_enough(band, method, @holder(band))
    and @sizes.is_valid_in(band, method)
    and not @given_up.has((band, method))
}

spec fn Learner.can_pass_all(self, band: Size, end: Int, method: MethodIndex) -> Bool {
  every other in min(band, end)..=max(band, end) {
    other == band or (@holder(other) == @holder(band) and @can_pass(other, method))
  }
}
