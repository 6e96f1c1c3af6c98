// The latest timings of one method in one band, and how two methods' timings compare.

pub type Nanos = Int where it >= 0
pub type Count = Int where it >= 1

// A number of timings. It can be as large as min_timings, which a Size can't.
pub type Tally = Int where it >= 0

pub type Timings {
  // Both lists hold the same timings. This one has the oldest first.
  pub readonly recent: List<Nanos> = [],
  sorted: List<Nanos> = [],
  // What the method takes at present: the median, nudged by later timings that weren't kept.
  pub readonly pace: Nanos = 0,
} where recent.size == sorted.size
  claim @sorted.is_sorted() and is_permutation(@recent, @sorted)

proof fn is_the_sorted_order(timings: Timings) { claim timings.sorted == timings.recent.sorted() }

pub fn Timings.none_yet() -> Timings { Timings {} }

pub fn Timings.count(self) -> Size { @recent.size }

// Adds a timing, and forgets the oldest if there are already as many as the limit.
pub fn Timings.add(edit self, nanos: Nanos, limit: Count) {
  claim @recent == with_latest(old @recent, nanos, limit)
  claim @pace == @median()

  if @recent.size >= limit {
    oldest = @recent.remove(0)
    _ = @sorted.remove(@sorted.find(oldest) else panic("both lists hold the same timings"))
  }

  @recent.push(nanos)
  @sorted.insert(@sorted.partition_point(other => other < nanos), nanos)
  @pace = @median()
}

// Adds one of the holder's timings. The median lags behind a change that the pace may already have
// followed, so it only replaces the pace if it's nearer to this timing.
pub fn Timings.refresh(edit self, nanos: Nanos, limit: Count) {
  claim @recent == with_latest(old @recent, nanos, limit)
  claim @pace == @median() or @pace == old @pace
  claim (@pace - nanos).abs() == min((@median() - nanos).abs(), (old @pace - nanos).abs())

  pace = @pace
  @add(nanos, limit)
  if (pace - nanos).abs() < (@pace - nanos).abs() { @pace = pace }
}

pub fn Timings.add_all(edit self, all: [Nanos], limit: Count) {
  proved require @recent.size <= limit
  claim @recent == latest(old @recent + all, limit)

  for nanos in all { @add(nanos, limit) }
}

// Moves the pace toward a timing, by about 3% at most, so that an outlier hardly shows.
pub fn Timings.nudge(edit self, nanos: Nanos) {
  claim @recent == old @recent
  claim min(old @pace, nanos) <= @pace <= max(old @pace, nanos)
  claim (@pace - old @pace).abs() == min((nanos - old @pace).abs(), old @pace / 32 + 1)

  step = min((nanos - @pace).abs(), @pace / 32 + 1)
  if nanos > @pace { @pace += step } else { @pace -= step }
}

pub fn Timings.resume_pace(edit self, pace: Nanos) {
  claim @recent == old @recent and @pace == pace

  @pace = pace
}

// Of two middle timings, this is the lower, since interruptions only ever add time.
pub fn Timings.median(self) -> Nanos {
  require @count() > 0
  claim result == median_of(@recent)

  proof is_the_sorted_order(self)
  @sorted[(@sorted.size - 1) / 2]
}

// Returns the time that has this many shorter ones before it, in order of length.
pub fn Timings.ranked(self, rank: Size) -> Nanos {
  require rank < @count()
  claim result == @recent.sorted()[rank]

  proof is_the_sorted_order(self)
  @sorted[rank]
}

pub fn Timings.fastest(self) -> Nanos {
  require @count() > 0

  @ranked(0)
}

// Whether the slower time is more than lead_percent above the faster.
pub fn is_lead(faster: Nanos, slower: Nanos, lead_percent: Size) -> Bool {
  claim result == (100 * (slower - faster) > lead_percent * faster)

  i128(faster) * (100 + lead_percent) < i128(slower) * 100
}

// Whether both have timings, and the other median is more than lead_percent above this one.
pub fn Timings.leads(self, other: Timings, lead_percent: Size) -> Bool {
  claim result
    == (@recent.size > 0
      and other.recent.size > 0
      and 100 * (other.median() - @median()) > lead_percent * @median())

  @count() > 0 and other.count() > 0 and is_lead(@median(), other.median(), lead_percent)
}

// Whether there's such a lead, and it also stands clear of the scatter: each median has to be
// outside the middle half of the other's timings.
pub fn Timings.beats(self, other: Timings, lead_percent: Size) -> Bool {
  claim if result {
    @count() > 0 and other.count() > 0 and @median() < other.median()
  }

  claim result
    == (@leads(other, lead_percent)
      and @recent.sorted()[@count() - 1 - @count() / 4] < other.median()
      and @median() < other.recent.sorted()[other.count() / 4])

  proof is_the_sorted_order(self)
  proof is_the_sorted_order(other)
  if not @leads(other, lead_percent) { return false }
  upper_quartile = @sorted[@count() - 1 - @count() / 4]
  lower_quartile = other.sorted[other.count() / 4]
  upper_quartile < other.median() and @median() < lower_quartile
}

// The claims are written in these terms.

pub spec fn latest(all: [Nanos], limit: Count) -> [Nanos] { all[max(all.size - limit, 0)..] }

// Returns the times with a new one, and without the oldest if there's no room.
pub spec fn with_latest(times: [Nanos], nanos: Nanos, limit: Count) -> [Nanos] {
  times[Int(times.size >= limit)..] + [nanos]
}

// Returns the middle time in order of length, or the lower of two.
pub spec fn median_of(times: [Nanos]) -> Nanos {
  require times.size > 0

  times.sorted()[(times.size - 1) / 2]
}
