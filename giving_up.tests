import ./timings { timings_of }

test "a lower bound pushes out only the shortest time" (all: List<Nanos>, nanos: Nanos) {
  var runs = timings_of(all, 9)
  had = copy runs.recent
  add_lower_bound(edit runs, nanos, 9)
  expect runs.recent.sorted() == (had + [nanos]).sorted().last_items(9)
}

// These are the examples in giving_up.stet's comments.

test "a lower bound takes the place of the latest time that's shorter" {
  var runs = timings_of([3, 1, 9, 2, 7], 5)
  add_lower_bound(edit runs, 4, 5)
  expect runs.recent == [3, 2, 9, 4, 7]
}

fn given_up_at(times: [Nanos], finished: Timings, enough: Count) -> GivenUp {
  var given_up = GivenUp.new(finished, finished.recent, 0, hides_shorter: false, enough)
  for nanos in times { given_up.add_given_up(nanos, enough) }
  given_up
}

test "the worst median leaves out the shorter runs that were given up" {
  finished = timings_of([1100, 1200], 9)
  var worst = Worst.of(finished)
  worst.allow_for(given_up_at([500, 2000, 5000, 9000], finished, 9), 9)
  expect worst.lone is none and worst.of_several == 2000
}

test "once min_timings is raised, a run is the ceiling of a timing that it would have pushed out" {
  before = given_up_at([1500, 5000], timings_of([1100], 1), 1)
  expect before.runs.recent == [5000] and before.ceilings == [1100]
  after = GivenUp.new(before.runs, before.ceilings, 0, before.hides_shorter, 9)
  expect after.ceilings == [5000] and after.hides_shorter
}
