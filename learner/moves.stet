// Decides which rival has won a band, and which other bands go with it.
part of learner

pub table Direction | step: Int {
  down              | -1
  up                | 1
}

// Returns the fastest of the rivals that beat the holder, counting only those that are comparable
// and that the table has room for. One that was given up on isn't judged by the runs that finished,
// since those leave out its slowest.
fn Learner.winning_rival(self, band: Size) -> MethodIndex? {
  proved require band < @sizes.bands.size
  claim if result is some(winner) {
    @has_won(band, winner) and @has_room_for(@move_for(band, winner), band)
  }

  holder = @holder(band)
  if not @is_comparable(band, holder) { return none }
  by_method = @timings[band].by_method
  var winner: MethodIndex? = none
  for rival, timings in by_method {
    if not @sizes.is_valid_in(band, rival) or not @is_comparable(band, rival) { continue }
    if not @is_ahead(band, rival) or @given_up.has((band, rival)) { continue }
    if winner is some(other) and by_method[other].median() <= timings.median() { continue }
    if @has_room_for(@move_for(band, rival), band) { winner = rival }
  }

  winner
}

// A band between two of the rival's needs no margin, or a tie at a crossover would leave a sliver.
// A bare median can be tipped by one timing, though, so none may be waiting for the holder's, and
// the fastest timings have to agree, since those are from outside a spell of load.
fn Learner.is_ahead(self, band: Size, rival: MethodIndex) -> Bool {
  proved require @sizes.has(band, rival)

  by_method = @timings[band].by_method
  held = by_method[@holder(band)]
  is_sliver =
    @sizes.bands.get(band - 1)?.method == rival and @sizes.bands.get(band + 1)?.method == rival
  if is_sliver and @timings[band].standings[rival].pairing.unpaired == 0 {
    by_method[rival].leads(held, 0) and by_method[rival].fastest() <= held.fastest()
  } else {
    by_method[rival].beats(held, @settings.margin_percent)
  }
}

// The more stretches there are, the larger the lead that another one takes. That keeps noise
// between two close methods from using up the room that a clear winner needs.
fn Learner.has_room_for(self, move: Move, band: Size) -> Bool {
  proved require band < @sizes.bands.size and @sizes.allows(move)

  count = @sizes.stretch_count_after(move)
  if count <= @sizes.stretch_count { return true }
  by_method = @timings[band].by_method
  lead_percent = @settings.margin_percent * @sizes.stretch_count
  count <= @settings.max_stretches
    and by_method[move.method].beats(by_method[@holder(band)], lead_percent)
}

// Gives a band to its winner, along with the bands that the win spreads to.
fn Learner.hand_over(edit self, band: Size, winner: MethodIndex) {
  proved require @sizes.has(band, winner) and @has_won(band, winner)
  proved require @has_room_for(@move_for(band, winner), band)
  claim @sizes.stretch_count <= max(old @sizes.stretch_count, @settings.max_stretches)
  claim @moved_on_evidence(old @sizes.bands, band) and @holder(band) == winner

  @sizes.apply(@move_for(band, winner))
}

// Returns the bands that a win in this one would give to a rival.
fn Learner.move_for(self, band: Size, winner: MethodIndex) -> Move {
  proved require @sizes.has(band, winner)

  Move { first: @reach(band, winner, :down), last: @reach(band, winner, :up), method: winner }
}

// Returns the farthest band in one direction that goes to a band's winner along with it. That's the
// end of the holder's stretch or else the band itself, so a new boundary is never anywhere but
// where both methods were timed.
fn Learner.reach(self, band: Size, winner: MethodIndex, direction: Direction) -> Size {
  proved require @sizes.has(band, winner)
  claim result < @sizes.bands.size
    and if direction is :down { result <= band } else { result >= band }
  claim @can_pass_all(band, result, winner)
  claim result == band or @sizes.bands.get(result + direction.step)?.method != @holder(band)

  holder = @holder(band)
  var end = band
  while @sizes.bands.get(end + direction.step)?.method == holder {
    decreases if direction is :down { end } else { @sizes.bands.size - end }

    end += direction.step
    if not @can_pass(end, winner) { return band }
  }

  // A win says something about the sizes on the side that the winner is meant for.
  if suits_smaller(@sizes.methods, winner, holder) == (direction is :down) { return end }

  // On the other side it only fills a gap between two wins. Otherwise a quadratic method that won
  // at size 10 would be given size 10,000,000.
  beyond = end + direction.step
  has_won_beyond = @sizes.bands.get(beyond)?.method == winner
    and @has_enough(beyond, winner)
    and @has_enough(beyond, holder)
  if has_won_beyond { end } else { band }
}

// Whether a band may go to a method on the strength of another band's timings.
fn Learner.can_pass(self, band: Size, method: MethodIndex) -> Bool {
  proved require @sizes.has(band, method)

  by_method = @timings[band].by_method
  @sizes.is_valid_in(band, method)
    and not by_method[@holder(band)].leads(by_method[method], @settings.margin_percent)
    and @timings[band].standings[method].trailed != @holder(band)
    and not @given_up.has((band, method))
}

// The claims are written in these terms.

// Whether the timings justify the change from the earlier bands to the present ones.
pub spec fn Learner.moved_on_evidence(self, before: [Band], band: Size) -> Bool {
  after = @sizes.bands
  if band >= after.size or before.size != after.size { return false }
  (loser, winner) = (before[band].method, after[band].method)

  // Both methods have enough timings in the band, and the winner's are faster.
  @is_faster_on_enough(band, winner, loser)
    // No band went to a method that was given up on there, and hasn't finished a full set since.
    and (every at in 0..after.size { after[at] == before[at] or not @given_up.has((at, winner)) })
    // Every new boundary is at one of that band's edges.
    and (every at in 0..after.size {
      if is_boundary(after, at) { is_boundary(before, at) or at == band or at == band + 1 }
    })
    // Any other band that changed went the same way, and the loser had no lead there.
    and every at in 0..after.size {
      by_method = @timings[at].by_method
      after[at] == before[at]
        or (before[at].method == loser
          and after[at] == Band { ..before[at], method: winner }
          and not by_method[loser].leads(by_method[winner], @settings.margin_percent))
    }
}

spec fn Learner.is_faster_on_enough(self, band: Size, winner: Size, loser: Size) -> Bool {
  if band >= @timings.size { return false }
  by_method = @timings[band].by_method
  winner < by_method.size
    and loser < by_method.size
    and by_method[winner].count() >= @settings.min_timings
    and by_method[loser].count() >= @settings.min_timings
    and by_method[winner].median() < by_method[loser].median()
}

spec fn Learner.has_won(self, band: Size, method: MethodIndex) -> Bool {
  @is_faster_on_enough(band, method, @holder(band))
    and @sizes.is_valid_in(band, method)
    and not @given_up.has((band, method))
}

spec fn Learner.can_pass_all(self, band: Size, end: Int, method: MethodIndex) -> Bool {
  every other in min(band, end)..=max(band, end) {
    other == band or (@holder(other) == @holder(band) and @can_pass(other, method))
  }
}
