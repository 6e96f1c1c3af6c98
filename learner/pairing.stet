// Pairs each of a rival's timings with one of the holder's.
//
// The holder runs far more often than its rivals. If all its timings were kept, a moment of load
// would make a rival's old timings look good. So once it has enough, one is only kept to go with a
// rival's, and both sides' timings come from the same moments.
part of learner

// How one method's timings in a band line up with the holder's.
pub data Pairing {
  // How many of them are still waiting for one of the holder's to go with them.
  unpaired: Size = 0,
  // How many new ones it needs, to replace those that were left behind by the holder's.
  owed: Tally = 0,
  // The holder that it was leading when it was left behind. That's excused while this one holds.
  led: MethodIndex? = none,
}

// Counts one more of a rival's runs as waiting, up to a full set.
fn Pairing.add_waiting(edit self, enough: Count) {
  if @unpaired < enough { @unpaired += 1 }
}

fn Pairing.owe(edit self, count: Count) {
  @owed = count
  @led = none
}

// A saved pairing may be from a finder with a higher min_timings.
fn Pairing.cut_to(self, enough: Count) -> Pairing {
  Pairing { ..self, unpaired: min(@unpaired, enough), owed: min(@owed, enough) }
}

// Keeps a timing, unless it's the holder's and isn't needed. Returns whether it was kept.
fn Learner.keep_timing(edit self, band: Size, method: MethodIndex, nanos: Nanos) -> Bool {
  proved require @sizes.has(band, method) and @sizes.is_valid_in(band, method)
  claim @took_timing(old self, band, method, nanos)

  (holder, enough) = (@holder(band), @settings.min_timings)
  has_enough = @has_enough(band, method)
  edit timings = @timings[band]
  if method != holder {
    timings.standings[method].pairing.add_waiting(enough)
  } else if has_enough and timings.standings.all(standing => standing.pairing.unpaired == 0) {
    timings.by_method[method].nudge(nanos)
    return false
  } else {
    timings.start_trailing(holder, nanos, @settings.margin_percent)
    timings.pair_off(holder, enough)
  }

  timings.update_owed(method, holder, enough)
  edit kept = timings.by_method[method]
  if method == holder and has_enough {
    kept.refresh(nanos, enough)
  } else {
    kept.add(nanos, enough)
  }

  true
}

// Pairs the holder's next timing with one of each method's that's waiting. A rival with none
// waiting is left with older timings than the holder's, which a change of load could turn into a
// lead. So unless it already leads a full set of the holder's, it owes a full set of new ones.
fn BandTimings.pair_off(edit self, holder: MethodIndex, enough: Count) {
  proved require holder < @by_method.size
  claim identical(@by_method, old @by_method)
  claim every method in 0..@standings.size {
    @standings[method].pairing.unpaired == max((old @standings)[method].pairing.unpaired - 1, 0)
  }

  // Old timings only stay comparable by a real lead, and only with the first holder that they led.
  claim every rival in 0..@standings.size {
    (was, now) = ((old @standings)[rival].pairing, @standings[rival].pairing)
    if rival != holder and was.unpaired == 0 and @by_method[rival].count() > 0 {
      now.owed == enough
        or (@by_method[holder].count() >= enough
          and @by_method[rival].median() < @by_method[holder].median()
          and now.led == (was.led else holder))
    }
  }

  held = @by_method[holder]
  for method, timings in @by_method {
    edit pairing = @standings[method].pairing
    if pairing.unpaired > 0 {
      pairing.unpaired -= 1
    } else if method != holder and timings.count() > 0 {
      if held.count() < enough or not timings.leads(held, 0) {
        pairing.owe(enough)
      } else if pairing.led is none {
        pairing.led = holder
      }
    }
  }
}

// Counts a new timing of a method against those that it owes.
fn BandTimings.update_owed(edit self, method: MethodIndex, holder: MethodIndex, enough: Count) {
  proved require method < @by_method.size
  claim @has_same_waiting(old self)

  // A lead over an earlier holder says nothing about this one.
  for edit standing in @standings {
    if standing.pairing.led is some(led) and led != holder { standing.pairing.owe(enough) }
  }

  edit pairing = @standings[method].pairing
  if pairing.owed > 0 { pairing.owed -= 1 }
}

// Whether a method has enough timings in a band, and owes no new ones.
fn Learner.is_comparable(self, band: Size, method: MethodIndex) -> Bool {
  proved require @sizes.has(band, method)

  @has_enough(band, method) and @timings[band].standings[method].pairing.owed == 0
}

// The claims are written in these terms.

// Whether the timings are the earlier ones, and as many of each method's are waiting.
spec fn BandTimings.has_same_waiting(self, before: BandTimings) -> Bool {
  identical(@by_method, before.by_method) and every method in 0..@standings.size {
    @standings[method].pairing.unpaired == before.standings[method].pairing.unpaired
  }
}

// Whether the timings are the earlier ones, with this one kept once or else passed over.
pub spec fn Learner.took_timing(
  self,
  before: Learner,
  band: Size,
  method: MethodIndex,
  nanos: Nanos,
) -> Bool {
  if not before.sizes.has(band, method) or not @sizes.has(band, method) { return false }
  (was, now) = (before.timings[band], @timings[band])
  (had, has) = (was.by_method[method], now.by_method[method])
  enough = before.settings.min_timings
  is_rival = method != before.sizes.bands[band].method

  // No other band or method is touched.
  identical(@timings, before.timings.with_item_at(band, now))
    and identical(now.by_method, was.by_method.with_item_at(method, has))
    // Trials are measured against the holder's pace, so it never moves away from a timing.
    and (is_rival
      or had.recent.size < enough
      or (has.pace - nanos).abs() <= (had.pace - nanos).abs())
    // Each of a rival's timings waits for one of the holder's, up to a full set.
    and (every other in 0..now.standings.size {
      waiting = was.standings[other].pairing.unpaired
      now.standings[other].pairing.unpaired
        == if is_rival { min(waiting + Int(other == method), enough) } else { max(waiting - 1, 0) }
    })
    and if is_rival
        or had.recent.size < enough
        or was.standings.any(other => other.pairing.unpaired > 0) {
          has.recent == with_latest(had.recent, nanos, enough)
            and (has.pace == has.median()
              or (not is_rival
                and had.recent.size >= enough
                and has.pace == had.pace
                and (had.pace - nanos).abs() < (has.median() - nanos).abs()))
        } else {
          has.recent == had.recent and min(had.pace, nanos) <= has.pace <= max(had.pace, nanos)
        }
}
