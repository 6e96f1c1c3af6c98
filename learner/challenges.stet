// Checks a win by reports. A trial that beats the holder's pace starts a *challenge*, and the rival
// passes it if that trial also beats a call that's chosen afterward.
//
// A change of load between a rival's reports and the holder's can tip their medians. But one spell
// of load can't slow the holder both before and after a trial and miss the trial, however the calls
// overlap.
part of learner

// Returns the rival whose latest trial in a band beat the holder's pace, and is yet to be checked.
// It's inline because every call needs it.
pub inline fn Learner.challenger(self, band: Size) -> MethodIndex? {
  proved require band < @sizes.bands.size

  holder = @holder(band)
  @timings[band].standings.find_where(standing => standing.challenged == holder)
}

// Starts a challenge if a rival's trial beat the holder's pace, and otherwise ends the rival's own.
// It replaces any other, or a rival that can't win could block the rest.
fn BandTimings.note_trial(
  edit self,
  method: MethodIndex,
  holder: MethodIndex,
  nanos: Nanos,
  tried_against: MethodIndex,
  usual: Nanos,
) {
  proved require method < @by_method.size and holder < @by_method.size
  claim @has_same_waiting(old self)

  // Only a trial that beat a holder's pace starts a challenge to it.
  claim every rival in 0..@standings.size {
    if @standings[rival].challenged is some(challenged) {
      challenged == (old @standings)[rival].challenged
        or (rival == method and tried_against == challenged and nanos < usual)
    }
  }

  if method != holder and tried_against == holder and nanos < usual {
    for edit standing in @standings { standing.challenged = none }
    @standings[method].challenged = holder
  } else {
    @standings[method].challenged = none
  }
}

// Judges a rival's challenge by a call that was chosen during it. Returns whether it passed. It
// lasts until it fails, or the holder has been timed to match.
fn BandTimings.check_challenge(
  edit self,
  rival: MethodIndex,
  method: MethodIndex,
  holder: MethodIndex,
  nanos: Nanos,
) -> Bool {
  claim @has_same_waiting(old self) and @has_no_new_challenge(old self)
  claim if result {
    method == holder
      and rival < @by_method.size
      and (old @standings)[rival].challenged == holder
      and @by_method[rival].recent.last() is some(tried)
      and tried < nanos
  }

  if method != holder or @standings.get(rival)?.challenged != holder { return false }
  is_faster = @by_method[rival].recent.last() is some(tried) and tried < nanos
  edit standing = @standings[rival]
  if not is_faster or standing.pairing.unpaired == 0 { standing.challenged = none }
  is_faster
}

// The claims are written in these terms.

spec fn BandTimings.has_no_new_challenge(self, before: BandTimings) -> Bool {
  every rival in 0..@standings.size {
    challenged = @standings[rival].challenged
    challenged is none or challenged == before.standings[rival].challenged
  }
}

// Whether the table is as it was, or else this call checked the winner's challenge, and was slower
// than the winner's latest timing.
pub spec fn Learner.was_checked(
  self,
  before: Learner,
  band: Size,
  nanos: Nanos,
  source: Source,
) -> Bool {
  if @sizes.bands == before.sizes.bands { return true }
  if band >= @sizes.bands.size or band >= before.sizes.bands.size { return false }
  winner = @sizes.bands[band].method
  source == :call(winner) and @kept(band, winner).last() is some(tried) and tried < nanos
}
