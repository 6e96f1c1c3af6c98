// Why one set of times has no lower a median than another. It goes by how many are below each bar.
part of giving_up

spec fn count_below(times: [Nanos], bar: Int) -> Int { times.count(nanos => nanos < bar) }

// Whether the shortest time is no shorter than the other's, and so on for each that it has.
spec fn is_no_shorter(times: [Nanos], other: [Nanos]) -> Bool {
  every bar: Int { count_below(times, bar) <= count_below(other, bar) }
}

proof fn counts_in_order(sorted: [Nanos], bar: Int) {
  require sorted.is_sorted()
  claim every rank in 0..sorted.size { (sorted[rank] < bar) == (rank < count_below(sorted, bar)) }
  decreases sorted.size

  if sorted.size > 0 { counts_in_order(sorted[..sorted.size - 1], bar) }
}

proof fn ranks_no_shorter(times: [Nanos], other: [Nanos], rank: Int) {
  require times.is_sorted() and is_no_shorter(times, other) and 0 <= rank < times.size <= other.size
  claim times[rank] >= other.sorted()[rank]

  bar = other.sorted()[rank]
  counts_in_order(times, bar)
  counts_in_order(other.sorted(), bar)
}

proof fn no_shorter_by_rank(times: [Nanos], other: [Nanos]) {
  require times.is_sorted() and times.size <= other.size
  require every rank in 0..times.size { times[rank] >= other.sorted()[rank] }
  claim is_no_shorter(times, other)

  prove every bar: Int { count_below(times, bar) <= count_below(other, bar) } by {
    counts_in_order(times, bar)
    counts_in_order(other.sorted(), bar)
  }
}

// From any position on, a lower bound is added and the shortest time is dropped.
proof fn counts_with_lower_bound(
  before: [Nanos],
  after: [Nanos],
  nanos: Nanos,
  limit: Count,
  from: Int,
  bar: Int,
) {
  require took_lower_bound(before, after, nanos, limit) and 0 <= from <= before.size

  spec with_new = count_below(before[from..], bar) + Int(nanos < bar)
  claim (shortest_of(before, from, nanos) < bar) == (with_new > 0)
  claim count_below(after[from + Int(before.size < limit)..], bar) == max(with_new - 1, 0)

  decreases before.size - from

  if from < before.size {
    counts_with_lower_bound(before, after, nanos, limit, from + 1, bar)
  }
}

// If there's room, nothing is dropped.
proof fn counts_with_room(before: [Nanos], after: [Nanos], nanos: Nanos, limit: Count) {
  require took_lower_bound(before, after, nanos, limit)
  claim before.size >= limit or every bar: Int {
    count_below(after, bar) == count_below(before, bar) + Int(nanos < bar)
  }

  if before.size >= limit { return }
  prove every bar: Int {
    count_below(after, bar) == count_below(before, bar) + Int(nanos < bar)
  } by {
    counts_with_lower_bound(before, after, nanos, limit, 0, bar)
  }
}

// Whether there are as many of each, and the latest are no shorter, however many are taken.
spec fn outlasts(times: [Nanos], other: [Nanos]) -> Bool {
  times.size == other.size
    and every from in 0..times.size { is_no_shorter(times[from..], other[from..]) }
}

proof fn counts_with_latest(times: [Nanos], nanos: Nanos, limit: Count, from: Int, bar: Int) {
  require 0 <= from < with_latest(times, nanos, limit).size

  spec earlier = times[from + Int(times.size >= limit)..]
  claim count_below(with_latest(times, nanos, limit)[from..], bar)
    == count_below(earlier, bar) + Int(nanos < bar)
}

proof fn outlasts_with_latest(times: [Nanos], other: [Nanos], nanos: Nanos, limit: Count) {
  require outlasts(times, other)

  spec after = with_latest(times, nanos, limit)
  spec other_after = with_latest(other, nanos, limit)
  claim outlasts(after, other_after)

  prove every from in 0..after.size { is_no_shorter(after[from..], other_after[from..]) } by {
    prove every bar: Int {
      count_below(after[from..], bar) <= count_below(other_after[from..], bar)
    } by {
      counts_with_latest(times, nanos, limit, from, bar)
      counts_with_latest(other, nanos, limit, from, bar)
    }
  }
}

// Taking a time as a lower bound is at least as bad as taking it as the latest timing.
proof fn outlasts_with_lower_bound(
  times: [Nanos],
  after: [Nanos],
  other: [Nanos],
  nanos: Nanos,
  limit: Count,
) {
  require outlasts(times, other) and took_lower_bound(times, after, nanos, limit)

  spec other_after = with_latest(other, nanos, limit)
  claim outlasts(after, other_after)

  prove every from in 0..after.size { is_no_shorter(after[from..], other_after[from..]) } by {
    was = from + Int(times.size >= limit)
    prove is_no_shorter(times[was..], other[was..])
    prove every bar: Int {
      count_below(after[from..], bar) <= count_below(other_after[from..], bar)
    } by {
      counts_with_lower_bound(times, after, nanos, limit, max(was - 1, 0), bar)
      prove count_below(after[from..], bar) <= count_below(times[was..], bar) + Int(nanos < bar)
      counts_with_latest(other, nanos, limit, from, bar)
    }
  }
}

proof fn has_no_lower_median(times: [Nanos], other: [Nanos]) {
  require outlasts(times, other)
  claim times.size == 0 or median_of(times) >= median_of(other)

  if times.size == 0 { return }
  ranks_no_shorter(times.sorted(), other, (times.size - 1) / 2)
}
