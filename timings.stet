// The latest timings of one method in one band, and how two methods' timings compare.
part proofs/timings

pub type Nanos = Int where it >= 0
pub type Count = Int where it >= 1

pub type Timings {
  // Both lists hold the same timings. This one has the oldest first.
  pub readonly recent: List<Nanos> = [],
  sorted: List<Nanos> = [],
  // What the method takes at present: the median, nudged by later timings that weren't kept.
  pub readonly pace: Nanos = 0,
} where recent.size == sorted.size
  claim @sorted.is_sorted() and is_permutation(@recent, @sorted)

proof fn is_the_sorted_order(timings: Timings) { claim timings.sorted == timings.recent.sorted() }

pub fn Timings.none_yet() -> Timings { Timings {} }

pub fn Timings.count(self) -> Size { @recent.size }

// Adds a timing, and forgets the oldest if there are already as many as the limit.
pub fn Timings.add(edit self, nanos: Nanos, limit: Count) {
  claim @recent == (old @recent)[Int(old @recent.size >= limit)..] + [nanos]
  claim @pace == @median()

  if @recent.size >= limit {
    oldest = @recent.remove(0)
    _ = @sorted.remove(@sorted.find(oldest) else panic("both lists hold the same timings"))
  }

  @recent.push(nanos)
  @sorted.insert(@sorted.partition_point(other => other < nanos), nanos)
  @pace = @median()
}

// Adds one of the holder's timings. The median lags behind a change that the pace may already have
// followed, so it only replaces the pace if it's nearer to this timing.
pub fn Timings.refresh(edit self, nanos: Nanos, limit: Count) {
  claim @recent == (old @recent)[Int(old @recent.size >= limit)..] + [nanos]
  claim @pace == @median() or @pace == old @pace
  claim (@pace - nanos).abs() == min((@median() - nanos).abs(), (old @pace - nanos).abs())

  pace = @pace
  @add(nanos, limit)
  if (pace - nanos).abs() < (@pace - nanos).abs() { @pace = pace }
}

pub fn Timings.add_all(edit self, all: [Nanos], limit: Count) {
  proved require @recent.size <= limit
  claim @recent == latest(old @recent + all, limit)

  for index, nanos in all {
    invariant @recent == latest(old @recent + all[..index], limit)

    @add(nanos, limit)
  }
}

// Adds a time that's only a lower bound, so it mustn't push out a longer one. It takes the place of
// the latest that's shorter, which does the same in turn, and only the shortest can be forgotten.
pub fn Timings.add_at_least(edit self, nanos: Nanos, limit: Count) {
  proved require @recent.size <= limit
  claim is_raised(old @recent, @recent, nanos, limit)

  var times = copy @recent, shortest: Nanos = nanos
  for at in reverse 0..times.size {
    invariant times.size == @recent.size and shortest == shortest_of(@recent, at, nanos)
    invariant every i in 0..times.size {
      times[i]
        == if i < at { @recent[i] } else { max(@recent[i], shortest_of(@recent, i + 1, nanos)) }
    }

    if times[at] < shortest { swap(edit times[at], edit shortest) }
  }

  self = Timings.none_yet()
  @add(shortest, limit)
  @add_all(times, limit)
}

// Whether each time is raised to the shortest of the later ones and a new one, if it's below that.
// If there's room, the shortest of them all becomes the oldest.
pub spec fn is_raised(before: [Nanos], after: [Nanos], nanos: Nanos, limit: Count) -> Bool {
  added = Int(before.size < limit)
  after.size == before.size + added
    and (added == 0 or after[0] == shortest_of(before, 0, nanos))
    and every at in 0..before.size {
      after[at + added] == max(before[at], shortest_of(before, at + 1, nanos))
    }
}

spec fn shortest_of(times: [Nanos], from: Int, nanos: Nanos) -> Nanos {
  decreases times.size - from

  if from < 0 or from >= times.size {
    nanos
  } else {
    min(times[from], shortest_of(times, from + 1, nanos))
  }
}

pub spec fn latest(all: [Nanos], limit: Count) -> [Nanos] { all[max(all.size - limit, 0)..] }

// Moves the pace toward a timing, by about 3% at most, so that an outlier hardly shows.
pub fn Timings.nudge(edit self, nanos: Nanos) {
  claim @recent == old @recent
  claim min(old @pace, nanos) <= @pace <= max(old @pace, nanos)
  claim (@pace - old @pace).abs() == min((nanos - old @pace).abs(), old @pace / 32 + 1)

  step = min((nanos - @pace).abs(), @pace / 32 + 1)
  if nanos > @pace { @pace += step } else { @pace -= step }
}

pub fn Timings.resume_pace(edit self, pace: Nanos) {
  claim @recent == old @recent and @pace == pace

  @pace = pace
}

// Of two middle timings, this is the lower, since interruptions only ever add time.
pub fn Timings.median(self) -> Nanos {
  require @count() > 0
  claim result == @recent.sorted()[(@recent.size - 1) / 2]

  proof is_the_sorted_order(self)
  @sorted[(@sorted.size - 1) / 2]
}

// Returns the time that has this many shorter ones before it, in order of length.
pub fn Timings.ranked(self, rank: Size) -> Nanos {
  require rank < @count()
  claim result == @recent.sorted()[rank]

  proof is_the_sorted_order(self)
  @sorted[rank]
}

pub fn Timings.fastest(self) -> Nanos {
  require @count() > 0

  @ranked(0)
}

// Whether the slower time is more than lead_percent above the faster.
pub fn is_lead(faster: Nanos, slower: Nanos, lead_percent: Size) -> Bool {
  claim result == (100 * (slower - faster) > lead_percent * faster)

  i128(faster) * (100 + lead_percent) < i128(slower) * 100
}

// Whether both have timings, and the other median is more than lead_percent above this one.
pub fn Timings.leads(self, other: Timings, lead_percent: Size) -> Bool {
  claim result
    == (@recent.size > 0
      and other.recent.size > 0
      and 100 * (other.median() - @median()) > lead_percent * @median())

  @count() > 0 and other.count() > 0 and is_lead(@median(), other.median(), lead_percent)
}

// Whether there's such a lead, and it also stands clear of the scatter: each median has to be
// outside the middle half of the other's timings.
pub fn Timings.beats(self, other: Timings, lead_percent: Size) -> Bool {
  claim if result {
    @count() > 0 and other.count() > 0 and @median() < other.median()
  }

  claim result
    == (@leads(other, lead_percent)
      and @recent.sorted()[@count() - 1 - @count() / 4] < other.median()
      and @median() < other.recent.sorted()[other.count() / 4])

  proof is_the_sorted_order(self)
  proof is_the_sorted_order(other)
  if not @leads(other, lead_percent) { return false }
  upper_quartile = @sorted[@count() - 1 - @count() / 4]
  lower_quartile = other.sorted[other.count() / 4]
  upper_quartile < other.median() and @median() < lower_quartile
}
