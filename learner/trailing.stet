// Remembers that a rival was seen to be behind the holder, since load can later hide that from
// their medians. While it's *trailing* in a band, its wins elsewhere don't spread over that band.
part of learner

// Notes each rival that's behind the holder's median, or whose timings are all behind the new one
// that goes with them. The second shows up a rival that was only timed once a spell had ended.
fn BandTimings.start_trailing(edit self, holder: MethodIndex, nanos: Nanos, margin: Percent) {
  proved require holder < @by_method.size
  claim @has_same_waiting(old self)

  for rival, timings in @by_method {
    if rival == holder or timings.count() == 0 { continue }
    edit standing = @standings[rival]
    if @by_method[holder].leads(timings, margin)
        or (standing.pairing.unpaired > 0 and is_lead(nanos, timings.fastest(), margin)) {
      standing.trailed = holder
    }
  }
}

// A recorded run isn't checked, so to stop trailing it only has to keep up with the holder's
// latest.
fn BandTimings.note_recorded(
  edit self,
  method: MethodIndex,
  holder: MethodIndex,
  nanos: Nanos,
  margin: Percent,
) {
  proved require method < @by_method.size and holder < @by_method.size
  claim @has_same_waiting(old self) and @has_no_new_challenge(old self)

  if @by_method[holder].recent.last() is some(held) and not is_lead(held, nanos, margin) {
    @stop_trailing(method)
  }
}

fn BandTimings.stop_trailing(edit self, method: MethodIndex) {
  proved require method < @by_method.size
  claim @has_same_waiting(old self) and @has_no_new_challenge(old self)

  @standings[method].trailed = none
}
